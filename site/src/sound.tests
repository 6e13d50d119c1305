import test_tabs

import ./player { open_game }
import ./rules/journey { replay }

test "a trade sinks the old note and rings the new, and a walk is silent" {
  offered = replay([:go(:mast)])
  expect tune(Journey(), offered) == []
  expect tune(offered, replay([:go(:mast), :erase(:map)]))
    == [Note { memory: :map, sinks: true }, Note { memory: :call, sinks: false }]
}

test "the sound stays off after a reload" with test_tabs {
  tab = open_game()
  expect tab.attribute("Sound", "aria-pressed") == "true"
  tab.click("Sound")
  tab.reload()
  expect tab.attribute("Sound", "aria-pressed") == "false"
}
