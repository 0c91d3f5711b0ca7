import test_tabs { css }
import ./helpers { enter, open_game, wall, window_sizes }
import ./rules/rooms { Room }

with test_tabs

test "turning the sound off is remembered" {
  tab = open_game()
  tab.click("Sound on")
  tab.reload()
  expect tab.is_visible("Sound off")
  tab.press("m")
  expect tab.is_visible("Sound on")
}

test "the whole wall fits in the window, and is square" {
  set_time_limit(120s)
  tab = open_game()
  for (width, height) in [
    (320, 568), (390, 800), (667, 375), (844, 390), (820, 1180), (1366, 650),
  ] {
    tab.resize(width, height)
    box = tab.bounding_box(wall())
    expect not tab.overflows_horizontally(css("html"))
    expect box.width.is_near(box.height, 1.0) and box.y + box.height <= F64(height)
  }
}

test "in a window of any size, nothing is cut off and the wall is big enough to play on" {
  set_time_limit(120s)
  tab = open_game()
  for (width, height) in window_sizes() {
    tab.resize(width, height)
    expect not tab.overflows_horizontally(css("html, button"))
    box = tab.bounding_box(wall())
    expect box.width.is_near(box.height, 1.0) and 190.0 <= box.height <= F64(height)
  }
}

test "a laptop's short window shows every control" {
  tab = open_game()
  tab.resize(1280, 640)
  footer = tab.bounding_box(css("footer"))
  expect footer.y + footer.height <= 640.0
}

// These are the shortest windows that needed no scrolling when there were seven rooms.
test "the whole page fits without scrolling, in every room" {
  set_time_limit(180s)
  tab = open_game()
  for room in Room.all {
    enter(tab, room.title)
    for (width, height) in [(1280, 598), (1280, 721), (390, 972), (640, 1222)] {
      tab.resize(width, height)
      expect tab.bounding_box(css("main")).height <= F64(height) + 0.5
    }
  }
}

test "the footer's buttons share one row, and a slow time makes the rooms no taller" {
  set_time_limit(120s)
  tab = open_game()
  tab.resize(320, 568)
  rooms_height = tab.bounding_box(css(".rooms")).height
  tab.store(:local, "scores", `{"by_room":{"pantry":{"seconds":129,"stars":3}}}`)
  expect tab.is_visible("129 s") and tab.bounding_box(css(".rooms")).height == rooms_height
  for (width, height) in [(320, 568), (351, 800), (352, 800), (390, 800), (1280, 598)] {
    tab.resize(width, height)
    expect tab.bounding_box("Rehang").y == tab.bounding_box("How to play").y
  }
}

test "the page survives being used at random" {
  set_time_limit(180s)
  open_game().run_random_steps(25)
}
