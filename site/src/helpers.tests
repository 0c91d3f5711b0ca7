// Steps and questions that the page tests share. Places on the wall are given in spots, from 0 to
// 100, unless they're said to be in pixels.
import test_tabs { BrowserTab, css, open_blank_tab, open_tab, wait }

pub fn wall() -> Text { css("#wall") }

pub fn open_game() -> BrowserTab {
  tab = open_tab("/")
  tab.set_frame_rate(10)
  wait(300ms)
  tab
}

pub fn open_with_scores(saved: Str) -> BrowserTab {
  tab = open_blank_tab()
  tab.store(:local, "scores", saved)
  tab.visit("/")
  tab.set_frame_rate(10)
  tab
}

pub fn pixels(tab: BrowserTab, spots: Int) -> F64 {
  F64(spots) * tab.bounding_box(wall()).width / 100.0
}

pub fn point(tab: BrowserTab, x: Int, y: Int) {
  tab.point_at(wall(), pixels(tab, x), pixels(tab, y))
}

pub fn pick(tab: BrowserTab, tool: Str) { tab.click(css(".toolbox button", showing: tool)) }

pub fn poke(tab: BrowserTab, x: Int, y: Int) {
  point(tab, x, y)
  tab.pointer_down()
  wait(100ms)
  tab.pointer_up()
}

// Drags in a straight line, taking a tenth of a second for each move.
pub fn drag(tab: BrowserTab, from: (Int, Int), to: (Int, Int), moves: Int) {
  point(tab, from.0, from.1)
  tab.pointer_down()
  for move in 1..=moves {
    point(tab, from.0 + (to.0 - from.0) * move / moves, from.1 + (to.1 - from.1) * move / moves)
    wait(100ms)
  }

  tab.pointer_up()
}

// Smooths the box room's sheet. The last air leaves about 1.5 s into the pause.
pub fn finish_with_two_pins(tab: BrowserTab, pause: Duration = 2.5s) {
  pick(tab, "Pin")
  poke(tab, 36, 38)
  poke(tab, 38, 73)
  pick(tab, "Scraper")
  point(tab, 48, 60)
  drag(tab, (54, 60), (96, 60), 14)
  wait(pause)
}

pub fn enter(tab: BrowserTab, room: Str) {
  tab.click(css(".rooms button", showing: room))
  wait(300ms)
}

// What a press can be made with.
pub type Way = mouse | finger | other_finger | space

// The place is in pixels from the corner of the element that `within` selects.
pub fn hold(tab: BrowserTab, way: Way, x: F64, y: F64, within: Str = "#wall") {
  if way is :mouse | :space { tab.point_at(css(within), x, y) }
  match way {
    :mouse => tab.pointer_down()
    :finger | :other_finger => tab.finger_down(css(within), x, y, finger: Int(way))
    :space => tab.key_down("space")
  }
}

pub fn let_go(tab: BrowserTab, way: Way) {
  match way {
    :mouse => tab.pointer_up()
    :finger | :other_finger => tab.finger_up(finger: Int(way))
    :space => tab.key_up("space")
  }
}

// The place is in pixels from the wall's corner.
pub fn jab(tab: BrowserTab, way: Way, x: F64, y: F64) {
  hold(tab, way, x, y)
  let_go(tab, way)
}

fn text_of(tab: BrowserTab, selector: Str) -> Text { tab.texts(css(selector)).join(" ") }

pub fn paste_gauge(tab: BrowserTab) -> Text { text_of(tab, "#paste p") }

pub fn air_trapped(tab: BrowserTab) -> Text { text_of(tab, "#air strong") }

pub fn air_out(tab: BrowserTab) -> Text { text_of(tab, "#air small") }

pub fn tool_in_hand(tab: BrowserTab) -> Text { text_of(tab, ".toolbox [aria-pressed=true] b") }

// How full the bar of "#air" or "#paste" is, from 0 to 1.
pub fn share_of_bar(tab: BrowserTab, gauge: Str) -> F64 {
  tab.bounding_box(css("{gauge} i")).width / tab.bounding_box(css("{gauge} .bar")).width
}

pub fn is_slow_paste_on(tab: BrowserTab) -> Bool {
  tab.attribute("Slow paste", "aria-checked") == "true"
}

pub fn brightness(tab: BrowserTab, x: Int, y: Int) -> Int {
  color = tab.color_at(wall(), pixels(tab, x), pixels(tab, y))
  (color.r + color.g + color.b) / 3
}

pub fn with_the_porchs_sponge() -> BrowserTab {
  tab = open_game()
  enter(tab, "Porch")
  pick(tab, "Sponge")
  point(tab, 65, 24)
  tab
}

// Gives the tab, a tool that can run out, and how many uses it has.
// The attic has five pins, and the study three dabs. Frames are slow to draw and aren't needed.
pub fn open_for_counting() -> (BrowserTab, Str, Int) {
  (room, tool, allowance) = each(("Attic", "Pin", 5), ("Study", "Sponge", 3))
  tab = open_game()
  tab.set_frame_rate(1)
  enter(tab, room)
  (tab, tool, allowance)
}

pub fn start_afresh(tab: BrowserTab, tool: Str) {
  wait(600ms)
  tab.press("r")
  pick(tab, tool)
}

// The page hears that a hidden tab has lost the focus, and never hears what's let go meanwhile.
pub fn look_away(tab: BrowserTab) {
  tab.hide()
  tab.show()
}
