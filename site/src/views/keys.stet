// The keyboard's shortcuts.
import widgets/shortcuts { Command }

import ../game
import ../rules/mind { capacity }
import ./decision
import ./landscape
import ./toolbar

pub type Shortcut = open_slot(Int) | put_back | overview | help

const commands: List<Command<Shortcut>> = List.filled_by(capacity, slot => Command {
  id: Shortcut.open_slot(slot),
  label: "Open memory {slot + 1}",
  keys: "{slot + 1}",
})
  + [
    Command { id: Shortcut.put_back, label: "Put the memory back", keys: "escape" },
    Command { id: Shortcut.overview, label: "See the whole crater", keys: "m" },
    Command { id: Shortcut.help, label: "How to play", keys: "?" },
  ]

var listener = shortcuts.Listener()

pub fn press(event: KeyEvent) {
  shortcut = @listener.press(event, commands) else return
  match shortcut {
    :open_slot(slot) => if game.mind.memories.get(slot) is some(memory) { decision.open(memory) }
    :put_back => game.deselect()
    :overview => landscape.toggle_overview()
    :help => toolbar.open_help()
  }
}
