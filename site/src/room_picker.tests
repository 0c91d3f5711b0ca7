import test_tabs { BrowserTab, css, open_blank_tab, wait }
import ./helpers {
  enter, finish_with_two_pins, open_game, open_with_scores, paste_gauge, pixels, wall,
}
import ./rules/rooms { Room }

with test_tabs

test "another room has its own paper, blisters and pins" {
  tab = open_game()
  enter(tab, "Library")
  expect tab.texts(css(".rooms [aria-pressed=true] b")) == ["Library"]
  expect tab.name_of(wall()) == "Wallpaper with 5 blisters" and tab.is_visible("Pin 1 left")
  paper = tab.color_at(wall(), pixels(tab, 48), pixels(tab, 14))
  wood = tab.color_at(wall(), pixels(tab, 48), pixels(tab, 93))
  expect paper.g > paper.r + 15 and wood.r > wood.g + 25
}

test "on a small phone, picking a room brings the wall back into view" {
  tab = open_game()
  tab.resize(320, 568)
  enter(tab, "Attic")
  expect tab.bounding_box(wall()).y >= 0.0 and tab.is_focused(wall())
}

// Of all that a player needs to see, what isn't wholly inside the window.
fn out_of_view(tab: BrowserTab, width: Int, height: Int) -> List<Str> {
  [".advice", "#wall", ".toolbox button", "#paste p"].filter(
    part => tab.bounding_boxes(css(part)).any(
      box => min(box.x, box.y) < 0.0
        or box.x + box.width > F64(width)
        or box.y + box.height > F64(height)
    )
  )
}

fn scroll_to_the_bottom(tab: BrowserTab) {
  tab.scroll_by(css(".toolbox"), 0.0, 2000.0)
  wait(100ms)
  expect tab.bounding_box(css("h1")).y < 0.0
}

test "a phone shows the advice, the wall, the tools and the clock, at first and in the gallery" {
  set_time_limit(120s)
  (width, height) = each((375, 553), (844, 340))
  tab = open_blank_tab()
  tab.resize(width, height)
  tab.visit("/")
  tab.set_frame_rate(10)
  expect out_of_view(tab, width, height) == [] and paste_gauge(tab) == "Wet paste, 60 s left"
  scroll_to_the_bottom(tab)
  enter(tab, "Gallery")
  expect out_of_view(tab, width, height) == [] and paste_gauge(tab) == "Wet paste, 45 s left"
}

// Each has the wall's width from before it made room for the clock, of which it may lose a fifth.
const small_windows = [
  (390, 664, 366.0), (375, 553, 351.0), (360, 640, 336.0), (320, 568, 296.0), (768, 950, 672.0),
  (844, 340, 300.0), (667, 331, 255.0),
]

test "in each small window, all that's needed is in view however a sheet comes to be hung" {
  set_time_limit(180s)
  (width, height, full_wall) = small_windows[each(0..small_windows.size)]
  tab = open_blank_tab()
  tab.resize(width, height)
  tab.visit("/")
  tab.set_frame_rate(10)
  expect out_of_view(tab, width, height) == []
  for room in Room.all {
    scroll_to_the_bottom(tab)
    enter(tab, room.title)
    expect out_of_view(tab, width, height) == []
    expect tab.bounding_box(wall()).width >= 0.8 * full_wall
  }

  for way in 0..3 {
    scroll_to_the_bottom(tab)
    match way {
      0 => tab.click("Rehang")
      1 => tab.press("r")
      else => tab.reload()
    }

    wait(300ms)
    expect out_of_view(tab, width, height) == []
  }
}

test "on a phone, the verdict's buttons bring it all back into view too" {
  set_time_limit(120s)
  (width, height, button) = each((375, 553, "Next: Nursery"), (667, 331, "Hang it again"))
  tab = open_game()
  finish_with_two_pins(tab)
  tab.resize(width, height)
  scroll_to_the_bottom(tab)
  tab.click(button)
  expect out_of_view(tab, width, height) == []
}

test "a double click on a room doesn't start its clock, though the wall scrolls under the pointer" {
  (pause, seconds) = each((200ms, 60), (600ms, 59))
  tab = open_game()
  tab.resize(568, 320)
  tab.click(css(".rooms button", showing: "Nursery"))
  wait(pause)
  tab.pointer_down()
  wait(1.2s)
  expect paste_gauge(tab) == "Wet paste, {seconds} s left"
}

test "a window that's too short for the advice as well shows the whole wall" {
  tab = open_game()
  tab.resize(568, 320)
  enter(tab, "Attic")
  box = tab.bounding_box(wall())
  expect box.y >= 0.0 and box.y + box.height <= 320.5 and box.width == 296.0
}

test "a room's button shows the stars and the time of a score that was saved before the old wing" {
  saved = `{"by_room":{"box_room":{"seconds":8,"stars":3},"attic":{"seconds":12345,"stars":1}}}`
  tab = open_with_scores(saved)
  buttons = tab.texts(css(".rooms button"))
  expect (buttons[0], buttons[6], buttons[7])
    == ("Box room ★★★ 8 s", "Attic ★☆☆ 12345 s", "Porch ☆☆☆")
  tab.resize(320, 568)
  expect not tab.overflows_horizontally(css("html, button"))
}
