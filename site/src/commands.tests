import test_tabs { wait }
import ./helpers { is_slow_paste_on, open_game, paste_gauge, poke, tool_in_hand }

with test_tabs

test "no shortcut works behind the help" {
  tab = open_game()
  poke(tab, 80, 20)
  wait(2.2s)
  tab.click("How to play")
  expect paste_gauge(tab) == "Wet paste, 58 s left"
  for key in ["2", "s", "r", "m"] { tab.press(key) }
  wait(5s)
  tab.click("Back to the wall")
  expect paste_gauge(tab) == "Wet paste, 58 s left" and tool_in_hand(tab) == "Thumb"
  expect not is_slow_paste_on(tab) and tab.is_visible("Sound on")
}

test "a shortcut that's held down works only once" {
  tab = open_game()
  tab.key_down("s")
  tab.key_repeat("s")
  tab.key_up("s")
  expect paste_gauge(tab) == "Wet paste, 120 s left"
}
