// The state of the game. A descent is saved as its moves and whether it's cold, and all the rest is
// found by playing them again. So even a save that was written by hand can't break a rule.
import json { Json }
import storage

import ./rules/forecast as forecasts { Forecast }
import ./rules/journey as rules { Move }
import ./scene/motion { walking_time }
import ./sound
import ./story/endings { Ending }
import ./story/memories { Memory }

data Save {
  moves: List<Move> = [],
  endings: List<Ending> = [],
  is_cold: Bool = false,
  cold_endings: List<Ending> = [],
}

Save is Json

live save = storage.slot("descent", Save {}, on.outside_change: settle())

var picked: Memory? = none
var hovered: Memory? = none

pub live journey = rules.replay(@save.value.moves, is_cold: @save.value.is_cold)
pub live mind = @journey.mind
pub live has_begun = not @save.value.moves.is_empty()
pub live endings_found = Ending.all.filter(ending => @save.value.endings.has(ending))
pub live found_in_cold = @endings_found.filter(ending => @save.value.cold_endings.has(ending))

pub live is_walking = walk.running

// The robot doesn't meet an experience until it gets there.
pub live offer = if @is_walking { none } else { @journey.offer }

// Nor does it meet the cold until then.
pub live is_freezing = not @is_walking and @journey.is_freezing()

pub live frozen = if @is_walking { @journey.frozen_earlier() } else { @journey.frozen() }

// The offer comes first, and then the cold has to be paid.
pub live owes_memory = @is_freezing and @offer is none

// The memory that the player has opened, to read it or to erase it.
pub live selected = if @picked is some(memory) and @mind.holds(memory) { @picked } else { none }

// What would follow from erasing the memory that's open, or else the one under the pointer.
pub live forecast = match (@selected, @hovered) {
  _ if @is_walking => Forecast {}
  (some(memory), _) | (_, some(memory)) => forecasts.of(@journey, :erase(memory))
  else => Forecast {}
}

pub fn play(move: Move) {
  if @is_walking or not @journey.allows(move) { return }
  before = copy @journey
  if not save_descent(@save.value.moves + [move], @journey.is_cold) { return }
  sound.accompany(before, @journey)
  if move is :go(_) { walk() }
}

pub fn start_over() { _ = save_descent([], @journey.is_cold) }

// Below the rim, this would change what the moves so far had done.
pub fn set_cold(is_cold: Bool) {
  if @journey.place == :rim { _ = save_descent(copy @save.value.moves, is_cold) }
}

// A tab can miss another's moves, and its player then chose by a game that's no longer there. In
// that case this only catches up, and returns false.
fn save_descent(moves: List<Move>, is_cold: Bool) -> Bool {
  seen = copy @save.value
  is_saved = @save.change(it => {
    if it.moves != seen.moves or it.is_cold != seen.is_cold { return false }
    it.moves = copy moves
    it.is_cold = is_cold
    if moves.last() is some(:finish(ending)) {
      if not it.endings.has(ending) { it.endings.push(ending) }
      if is_cold and not it.cold_endings.has(ending) { it.cold_endings.push(ending) }
    }

    true
  })

  settle()
  is_saved
}

action walk() {
  restart if running

  await sleep(walking_time)
}

// Drops whatever was half done, since it was about a game that has now changed.
fn settle() {
  walk.stop()
  @picked = none
  @hovered = none
}

pub fn toggle(memory: Memory) {
  if @is_walking { return }
  @picked = if @selected == memory { none } else { memory }
}

pub fn deselect() { @picked = none }

pub fn hover(memory: Memory?) { @hovered = memory }
