import test_tabs { css, role, wait }

import ../player { open_game, way }

with test_tabs

test "the robot can be led, and made to forget, by the keyboard alone" {
  tab = open_game()
  tab.press_in(way(2), "enter")
  wait(3s)
  for key in ["tab", "enter", "7"] { tab.press(key) }
  expect tab.is_visible("Memory: Her name")
  tab.press("escape")
  tab.press("8")
  expect tab.is_visible("Which way down?")
  for key in ["1", "tab", "enter"] { tab.press(key) }
  expect tab.texts(css(".slot")).first() == "My name"
}

test "the help keeps the keys to itself while it's open" {
  tab = open_game()
  tab.press("?")
  expect tab.is_visible(role(:dialog))
  tab.press("m")
  tab.click("Close")
  tab.press("m")
  expect tab.attribute("See the whole crater", "aria-pressed") == "true"
}
