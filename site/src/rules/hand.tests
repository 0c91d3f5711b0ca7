test "a lifted hand goes straight to the pointer, but stays on the wall" {
  var hand = Hand {}
  hand.aim_at(Point(140.0, 20.0))
  expect hand.position == Point(100.0, 20.0) and hand.press() is none
}

test "a pressing hand drags after the pointer" {
  var hand = Hand { holder: :space }
  hand.aim_at(Point(90.0, 50.0))
  hand.tick()
  expect hand.position == Point(51.5, 50.0)
}

test "the blade swings across the stroke, and doesn't spin when the stroke turns back" {
  var hand = Hand { tool: :scraper, holder: :space }
  hand.aim_at(Point(90.0, 50.0))
  for _ in 0..10 { hand.tick() }
  hand.aim_at(Point(10.0, 50.0))
  for _ in 0..10 {
    hand.tick()
    expect hand.press() is some(blade) and blade.across.x.is_near(0.0, 0.01)
  }
}

expect Hand { tool: :pin, holder: :space }.press() is none
expect Hand { tool: :sponge, holder: :space }.press() is none
