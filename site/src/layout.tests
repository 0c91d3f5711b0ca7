// How style.css arranges the page in each window, and what's in view once a sheet has been hung.
import test_tabs { BrowserTab, css, open_blank_tab, wait }
import ./helpers { enter, finish_with_two_pins, open_game, paste_gauge, wall }
import ./rules/rooms { Room }

with test_tabs

// From a small phone or a zoomed-in laptop to a desktop, with both sides of the styles'
// breakpoints.
fn window_sizes() -> List<(Int, Int)> {
  widths = [320, 390, 568, 607, 608, 640, 844, 1280]
  widths.flat_map(width => [256, 320, 360, 568, 720, 721, 1000].map(height => (width, height)))
}

test "the whole wall fits in the window, and is square" {
  set_time_limit(120s)
  tab = open_game()
  for (width, height) in [
    (320, 568), (390, 800), (667, 375), (844, 390), (820, 1180), (1366, 650),
  ] {
    tab.resize(width, height)
    box = tab.bounding_box(wall())
    expect not tab.overflows_horizontally(css("html"))
    expect box.width.is_near(box.height, 1.0) and box.y + box.height <= F64(height)
  }
}

test "in a window of any size, nothing is cut off and the wall is big enough to play on" {
  set_time_limit(120s)
  tab = open_game()
  for (width, height) in window_sizes() {
    tab.resize(width, height)
    expect not tab.overflows_horizontally(css("html, button"))
    box = tab.bounding_box(wall())
    expect box.width.is_near(box.height, 1.0) and 190.0 <= box.height <= F64(height)
  }
}

// The stage cuts off whatever lies outside it.
test "the whole verdict shows, in a window of any size" {
  set_time_limit(120s)
  tab = open_game()
  finish_with_two_pins(tab)
  for (width, height) in window_sizes() {
    tab.resize(width, height)
    (card, stage) = (tab.bounding_box(css(".verdict")), tab.bounding_box(css(".stage")))
    expect card.y >= stage.y and card.y + card.height <= stage.y + stage.height + 0.5
    expect card.x >= stage.x and card.x + card.width <= stage.x + stage.width + 0.5
  }
}

test "each kind of window has its size of wall, its order of gauges and its place for the verdict" {
  set_time_limit(120s)
  tab = open_game()
  finish_with_two_pins(tab)
  for (width, height, across, is_air_first, is_verdict_over) in [
    (1280, 800, 760.0, true, true),
    (1280, 640, 600.0, true, true),
    (844, 340, 300.0, false, true),
    (768, 950, 672.0, false, true),
    (375, 553, 297.0, false, false),
  ] {
    tab.resize(width, height)
    (canvas, card) = (tab.bounding_box(wall()), tab.bounding_box(css(".verdict")))
    expect canvas.width == across
    expect (tab.bounding_box(css("#air")).y < tab.bounding_box(css("#paste")).y) == is_air_first
    expect if is_verdict_over { card.overlaps(canvas) } else { card.y >= canvas.y + canvas.height }
  }
}

test "a laptop's short window shows every control" {
  tab = open_game()
  tab.resize(1280, 640)
  footer = tab.bounding_box(css("footer"))
  expect footer.y + footer.height <= 640.0
}

// Two laptops, a phone and a tablet, each with little height to spare.
test "the whole page fits without scrolling, in every room" {
  set_time_limit(180s)
  tab = open_game()
  for room in Room.all {
    enter(tab, room.title)
    for (width, height) in [(1280, 598), (1280, 721), (390, 972), (640, 1222)] {
      tab.resize(width, height)
      expect tab.bounding_box(css("main")).height <= F64(height) + 0.5
    }
  }
}

test "the footer's buttons share one row, and a three-digit time fits on a room's button" {
  set_time_limit(120s)
  tab = open_game()
  tab.resize(320, 568)
  rooms_height = tab.bounding_box(css(".rooms")).height
  tab.store(:local, "scores", `{"by_room":{"pantry":{"seconds":129,"stars":3}}}`)
  expect tab.is_visible("129 s") and tab.bounding_box(css(".rooms")).height == rooms_height
  for (width, height) in [(320, 568), (351, 800), (352, 800), (390, 800), (1280, 598)] {
    tab.resize(width, height)
    expect tab.bounding_box("Rehang").y == tab.bounding_box("How to play").y
  }
}

// Of all that a player needs to see, what isn't wholly inside the window.
fn out_of_view(tab: BrowserTab, width: Int, height: Int) -> List<Str> {
  [".advice", "#wall", ".toolbox button", "#paste p"].filter(
    part => tab.bounding_boxes(css(part)).any(
      box => min(box.x, box.y) < 0.0
        or box.x + box.width > F64(width)
        or box.y + box.height > F64(height)
    )
  )
}

fn scroll_to_the_bottom(tab: BrowserTab) {
  tab.scroll_by(css(".toolbox"), 0.0, 2000.0)
  wait(100ms)
  expect tab.bounding_box(css("h1")).y < 0.0
}

fn open_in_window(width: Int, height: Int) -> BrowserTab {
  tab = open_blank_tab()
  tab.resize(width, height)
  tab.visit("/")
  tab.set_frame_rate(10)
  tab
}

test "on a small phone, picking a room brings the wall back into view" {
  tab = open_game()
  tab.resize(320, 568)
  enter(tab, "Attic")
  expect tab.bounding_box(wall()).y >= 0.0 and tab.is_focused(wall())
}

test "a phone shows the advice, the wall, the tools and the clock, at first and in the gallery" {
  set_time_limit(120s)
  (width, height) = each((375, 553), (844, 340))
  tab = open_in_window(width, height)
  expect out_of_view(tab, width, height) == [] and paste_gauge(tab) == "Wet paste, 60 s left"
  scroll_to_the_bottom(tab)
  enter(tab, "Gallery")
  expect out_of_view(tab, width, height) == [] and paste_gauge(tab) == "Wet paste, 45 s left"
}

// Each has the wall's full width there, of which it may give up a fifth to keep the clock in view.
const small_windows = [
  (390, 664, 366.0), (375, 553, 351.0), (360, 640, 336.0), (320, 568, 296.0), (768, 950, 672.0),
  (844, 340, 300.0), (667, 331, 255.0),
]

test "in each small window, all that's needed is in view however a sheet comes to be hung" {
  set_time_limit(180s)
  (width, height, full_wall) = small_windows[each(0..small_windows.size)]
  tab = open_in_window(width, height)
  expect out_of_view(tab, width, height) == []
  for room in Room.all {
    scroll_to_the_bottom(tab)
    enter(tab, room.title)
    expect out_of_view(tab, width, height) == []
    expect tab.bounding_box(wall()).width >= 0.8 * full_wall
  }

  for way in 0..3 {
    scroll_to_the_bottom(tab)
    match way {
      0 => tab.click("Rehang")
      1 => tab.press("r")
      else => tab.reload()
    }

    wait(300ms)
    expect out_of_view(tab, width, height) == []
  }
}

test "on a phone, the verdict's buttons bring it all back into view too" {
  set_time_limit(120s)
  (width, height, button) = each((375, 553, "Next: Nursery"), (667, 331, "Hang it again"))
  tab = open_game()
  finish_with_two_pins(tab)
  tab.resize(width, height)
  scroll_to_the_bottom(tab)
  tab.click(button)
  expect out_of_view(tab, width, height) == []
}

test "a window that's too short for the advice as well shows the whole wall" {
  tab = open_game()
  tab.resize(568, 320)
  enter(tab, "Attic")
  box = tab.bounding_box(wall())
  expect box.y >= 0.0 and box.y + box.height <= 320.5 and box.width == 296.0
}
