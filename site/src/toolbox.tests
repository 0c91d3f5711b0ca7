import test_tabs { BrowserTab, css, wait }
import ./helpers { drag, enter, open_game, pick, poke }

with test_tabs

fn tool_in_hand(tab: BrowserTab) -> Text {
  tab.texts(css(".toolbox [aria-pressed=true] b")).join(" ")
}

test "each press of the sponge on paper is one dab, and the last hands back the thumb" {
  set_time_limit(120s)
  tab = open_game()
  enter(tab, "Porch")
  pick(tab, "Sponge")
  poke(tab, 3, 50)
  poke(tab, 97, 50)
  wait(1.2s)
  expect tab.is_visible("Sponge 2 left") and tab.texts(css("#paste p")) == ["Wet paste, 60 s left"]

  // A thumb or a scraper that went this way would push the small blister out.
  drag(tab, (72, 26), (96, 26), 12)
  expect tab.is_visible("Sponge 1 left") and tab.texts(css("#paste p")) == ["Wet paste, 59 s left"]
  expect tab.texts(css("#air small")) == ["Out by edges 0 · by pinholes 0"]

  poke(tab, 30, 20)
  expect tab.is_disabled("Sponge 0 left") and tool_in_hand(tab) == "Thumb"
  tab.click("Rehang")
  expect not tab.is_disabled("Sponge 2 left")
}

test "key 4 picks up the sponge, and holding Space down makes only one dab" {
  tab = open_game()
  enter(tab, "Porch")
  tab.press("4")
  tab.key_down("up")
  tab.key_down("space")
  wait(300ms)
  tab.key_repeat("space")
  expect tab.is_visible("Sponge 1 left") and tool_in_hand(tab) == "Sponge"
}

test "the sponge can't be carried into a room that has no dabs, or picked up there" {
  tab = open_game()
  enter(tab, "Porch")
  pick(tab, "Sponge")
  enter(tab, "Box room")
  tab.press("4")
  expect tab.is_disabled("Sponge 0 left") and tool_in_hand(tab) == "Thumb"
}
