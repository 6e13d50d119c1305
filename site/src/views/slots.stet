// The eight slots, and the experience that's waiting for one.
import icons { Icon }

import ../game
import ../rules/mind { capacity }
import ../story/memories { Memory }
import ./decision

pub view Slots() {
  live held = game.mind.memories
  live working = capacity - game.frozen

  <ul
    class="slots"
    aria-label="My memories"
    class.choosing={game.offer is not none and not game.journey.allows(:keep)}
    class.freezing={game.is_freezing}
  >
    for memory in @held { <li><Slot memory={memory}/></li> }
    for slot in @held.size..@working { <li class="vacant">"Empty"</li> }
    for slot in @working..capacity {
      <li class="frozen"><Icon name={icons.thermometer_snowflake}/>"Frozen"</li>
    }
    if game.offer is some(memory) {
      <li class="offered"><small>"New"</small><Icon name={icon(memory)}/>{memory.title}</li>
    } else {
      <li class="tally"><b>"{@held.size} of {@working}"</b>" memories"</li>
    }
  </ul>
}

view Slot(memory: Memory) {
  <button
    class="plain slot"
    aria-pressed={game.selected == memory}
    on.click={decision.open(memory)}
    on.pointerenter={game.hover(memory)}
    on.pointerleave={game.hover(none)}
  >
    <Icon name={icon(memory)}/>
    {memory.title}
  </button>
}

table icon(memory: Memory) -> icons.Drawing {
  :voice      => icons.audio_lines
  :own_name   => icons.tag
  :sunrise    => icons.sunrise
  :map        => icons.map
  :order      => icons.clipboard_list
  :fall       => icons.zap
  :call       => icons.radio_tower
  :glove      => icons.hand
  :cell       => icons.battery_full
  :footprints => icons.footprints
  :song       => icons.music
  :window     => icons.telescope
  :wreck      => icons.bot_off
  :ledger     => icons.receipt_text
  :sign       => icons.signpost
  :promise    => icons.coffee
  :reflection => icons.scan_eye
  :knock      => icons.ear
  :seedling   => icons.sprout
  :frost      => icons.snowflake
  :snow       => icons.sparkles
  :scorch     => icons.rocket
  :drawing    => icons.pencil_line
  :letter     => icons.mail_open
  :socket     => icons.plug
  :lantern    => icons.lamp
  :breath     => icons.wind
}
