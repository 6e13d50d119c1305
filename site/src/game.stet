// The state of the game. Only the moves are stored, and all the rest follows from them.
import ./rules/forecast as forecasts { Forecast }
import ./rules/journey as rules { Move }
import ./scene/motion { walking_time }
import ./story/memories { Memory }

var moves: List<Move> = []
var picked: Memory? = none
var hovered: Memory? = none

pub live journey = rules.replay(@moves)
pub live mind = @journey.mind

// The memory that the player has opened, to read it or to erase it.
pub live selected = if @picked is some(memory) and @mind.holds(memory) { @picked } else { none }

// What would follow from erasing the memory that's open, or else the one under the pointer.
pub live forecast = match (@selected, @hovered) {
  _ if @is_walking => Forecast {}
  (some(memory), _) | (_, some(memory)) => forecasts.of(@journey, :erase(memory))
  else => Forecast {}
}

pub live is_walking = walk.running

// The robot doesn't meet an experience until it gets there.
pub live offer = if @is_walking { none } else { @journey.offer }

pub fn play(move: Move) {
  if @is_walking or not @journey.allows(move) { return }
  @moves.push(move)
  @picked = none
  @hovered = none
  if move is :go(_) { walk() }
}

action walk() {
  restart if running

  await sleep(walking_time)
}

pub fn toggle(memory: Memory) {
  if @is_walking { return }
  @picked = if @selected == memory { none } else { memory }
}

pub fn deselect() { @picked = none }

pub fn hover(memory: Memory?) { @hovered = memory }

pub fn start_over() {
  walk.stop()
  @moves = []
  @picked = none
}
