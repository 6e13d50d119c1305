import test_tabs { css, wait }

import ../player { erase, open_game, walk_and_keep }

with test_tabs

test "a name is gone at once, while its sentence is still fading" {
  tab = open_game()
  walk_and_keep(tab, 2)
  expect tab.has_text(css("main"), "Ilse")
  erase(tab, "Her name")
  expect tab.texts(css(".afterimage"))
    == ["The voice has a name, and it is someone. I have a friend below."]
  always(() => not tab.has_text(css("main"), "Ilse"), () => wait(3100ms))
  expect tab.count(css(".afterimage")) == 0 and tab.count(css(".gap")) == 1
}

test "a belief that comes back while it's fading stays" {
  tab = open_game()
  walk_and_keep(tab, 2)
  erase(tab, "Her name")
  walk_and_keep(tab, 2)
  wait(4s)
  expect tab.is_visible("I have a friend below.") and tab.count(css(".gap, .afterimage")) == 0
}
