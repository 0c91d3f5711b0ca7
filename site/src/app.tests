import test_tabs
import ./helpers { open_game }

with test_tabs

test "turning the sound off is remembered" {
  tab = open_game()
  tab.click("Sound on")
  tab.reload()
  expect tab.is_visible("Sound off")
  tab.press("m")
  expect tab.is_visible("Sound on")
}

test "the page survives being used at random" {
  set_time_limit(180s)
  open_game().run_random_steps(25)
}
