import test_tabs { wait }
import ./helpers { brightness, drag, open_game, pick, wall }

with test_tabs

test "a blister is lit from the left, and its shadow goes when it's scraped out" {
  set_time_limit(120s)
  tab = open_game()
  (lit, shaded) = (brightness(tab, 64, 59), brightness(tab, 75, 61))
  pick(tab, "Scraper")
  drag(tab, (54, 60), (96, 60), 21)
  wait(1s)
  expect tab.name_of(wall()) == "Wallpaper with 2 blisters"
  expect brightness(tab, 64, 59) < lit - 15 and brightness(tab, 75, 61) > shaded + 25
}
