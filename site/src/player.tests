// The things that a player does, for the page's tests to share.
import json { Json }
import test_tabs { BrowserTab, css, open_tab, wait }

import ./rules/journey { Move }

pub fn open_game() -> BrowserTab {
  tab = open_tab("/")
  tab.set_frame_rate(2)
  tab
}

data SavedDescent { moves: List<Move>, is_cold: Bool }
SavedDescent is Json

// Skips to where these moves lead, as if another tab had played them.
pub fn resume(tab: BrowserTab, moves: List<Move>, is_cold: Bool = false) {
  tab.store(:local, "descent", json.encode(SavedDescent { moves, is_cold }))
}

// Ways are counted from 1, from the top of the list.
pub fn way(number: Int) -> Text { css(".choice:nth-of-type({number})") }

pub fn walk(tab: BrowserTab, number: Int) {
  tab.click(way(number))
  wait(2500ms)
}

pub fn walk_and_keep(tab: BrowserTab, number: Int) {
  walk(tab, number)
  tab.click("Keep it")
}

pub fn walk_and_pass(tab: BrowserTab, number: Int) {
  walk(tab, number)
  tab.click("Let it pass")
}

pub fn erase(tab: BrowserTab, title: Str) {
  tab.click(css(".slot", text: title))
  tab.click(css(".erase"))
}

pub fn walk_and_trade(tab: BrowserTab, number: Int, title: Str) {
  walk(tab, number)
  erase(tab, title)
}

// It arrives with a voice, both names, the cell, the window, the promise, the frost and the lamp.
pub fn carry_the_cell_down(tab: BrowserTab) {
  walk_and_keep(tab, 2)
  walk_and_keep(tab, 1)
  walk_and_trade(tab, 1, "The fall")
  walk_and_trade(tab, 3, "Work order")
  walk_and_trade(tab, 1, "Sunrise")
  walk_and_trade(tab, 2, "The map")
  walk_and_trade(tab, 2, "Knocking")
  walk_and_trade(tab, 2, "A drawing")
  walk(tab, 1)
}
