import test_tabs { BrowserTab, css, wait }
import ../helpers { brightness, drag, enter, open_game, pick, pixels, point, wall }
import ../rules/grid { side, spot_count, steps }
import ../rules/hanging
import ../rules/rooms { Room }

with test_tabs

test "a pinhole shows where the pin went in" {
  tab = open_game()
  pick(tab, "Pin")
  (x, y) = (pixels(tab, 161) / 2.0, pixels(tab, 41) / 2.0)
  expect tab.color_at(wall(), x, y).r > 150
  tab.point_at(wall(), x, y)
  tab.pointer_down()
  tab.pointer_up()
  point(tab, 10, 10)
  wait(200ms)
  expect tab.color_at(wall(), x, y).r < 60
}

test "forcing a blister makes the tool glow red" {
  tab = open_game()
  pick(tab, "Scraper")
  point(tab, 4, 38)
  point(tab, 10, 38)
  tab.pointer_down()
  wait(100ms)
  calm = tab.color_at(wall(), pixels(tab, 14), pixels(tab, 30))
  point(tab, 40, 38)
  wait(200ms)
  forced = tab.color_at(wall(), pixels(tab, 36), pixels(tab, 30))

  // Both places are on green stripes, just beside the blade.
  expect calm.r < calm.g and forced.r > forced.g + 30
}

test "a crease stays on the paper after its blister has gone" {
  set_time_limit(120s)
  tab = open_game()
  pick(tab, "Scraper")
  flat = List.filled_by(30, step => brightness(tab, 52 + step, 36))
  drag(tab, (10, 38), (70, 38), 4)
  drag(tab, (34, 38), (98, 38), 24)
  wait(2s)
  darkened = List
    .filled_by(30, step => brightness(tab, 52 + step, 36) < flat[step] - 20)
    .count(is_darker => is_darker)

  // A blister's shadow would be far wider than this.
  expect 1 <= darkened <= 3
}

// The middle of each spot that's two steps off the paper, whether it's wood or plaster.
fn just_off_the_paper(room: Room) -> List<Point> {
  paper = hanging.hang(room, 0).sheet.paper
  var points = List<Point>()
  for spot in 2 * side..spot_count - 2 * side {
    is_clear = not paper.covers(spot) and not steps.any(step => paper.covers(spot + step))
    if is_clear and steps.any(step => paper.covers(spot + 2 * step)) {
      points.push(center_of(spot))
    }
  }

  points
}

fn reds_at(tab: BrowserTab, points: [Point]) -> List<Int> {
  scale = pixels(tab, 1)
  points.map(at => tab.color_at(wall(), at.x * scale, at.y * scale).r)
}

// A blister's shadow may fall past the paper, but a crease has a bright face too.
test "forcing a blister against the woodwork or a switch marks nothing but the paper" {
  set_time_limit(180s)
  (room, from, to, moves) = each(
    (Room.library, (38, 37), (4, 4), 6),
    (Room.library, (92, 56), (30, 63), 5),
    (Room.hallway, (61, 20), (-2, 38), 5),
  )

  tab = open_game()
  enter(tab, room.title)
  pick(tab, "Scraper")
  points = just_off_the_paper(room)
  before = reds_at(tab, points)
  drag(tab, from, to, moves)
  tab.hover(css("h1"))
  wait(2.5s)
  expect tab.is_visible(css("#paste .creased"))
  for index, red in reds_at(tab, points) { expect red <= before[index] + 5 }
}
