// Whole descents, played at random.
import random

import ../story/beliefs { reasons }
import ../story/endings { Ending, epilogue }
import ../story/motives { Motive }
import ../story/names { Name }
import ../story/places { Place }
import ./explanation
import ./journey { Journey, Move }
import ./narration
import ./voice

fn choose_move(journey: Journey, edit rng: random.Rng) -> Move? {
  var moves: List<Move> = [:keep, :let_pass]
  moves += journey.ways_down().map(place => Move.go(place))
  moves += Ending.all.map(ending => Move.finish(ending))
  if journey.is_freezing() or (journey.offer is not none and not journey.allows(:keep)) {
    moves += journey.mind.memories.map(memory => Move.erase(memory))
  }

  rng.choice(moves.filter(move => journey.allows(move)))
}

// A state of the game, with the moves that lead to it.
pub data Position { journey: Journey, moves: List<Move> }

// Every position of one descent, from the rim to its ending.
pub fn positions(seed: Int, is_cold: Bool = false) -> List<Position> {
  var rng = random.new(seed), now = Position { journey: Journey(is_cold: is_cold), moves: [] }
  var all: List<Position> = [now]
  while choose_move(now.journey, edit rng) is some(move) {
    _ = now.journey.play(move)
    now.moves.push(move)
    all.push(now)
  }

  all
}

pub fn wander(seed: Int, is_cold: Bool = false) -> List<Journey> {
  positions(seed, is_cold: is_cold).map(position => position.journey)
}

test "a descent visits ten places, ends, and then allows nothing" (seed: Int, is_cold: Bool) {
  last = wander(seed, is_cold: is_cold).last() else panic("a descent has a first state")
  expect last.route().map(place => place.ledge) == [0, 1, 2, 3, 4, 5, 6, 7, 8, 9]
  expect last.ending is not none
  expect not last.mind.memories.any(memory => last.allows(:erase(memory)))
}

test "every place, reason, motive and ending can be reached by play" {
  set_time_limit(120s)
  var places = Set.of(Place.all), endings = Set.of(Ending.all), motives = Set.of(Motive.all)
  var unused = copy reasons
  for seed in 0..3000 {
    for journey in wander(seed) {
      places.swap_remove(journey.place)
      unused.retain(reason => not journey.mind.argument.has(reason))
      if journey.ending is some(ending) {
        endings.swap_remove(ending)
        motives.swap_remove(explanation.motive_of(journey.mind))
      }
    }
  }

  expect places.keys() == [] and endings.keys() == [] and motives.keys() == [] and unused == []
}

test "every ending can be reached in the cold" {
  set_time_limit(120s)
  var endings = Set.of(Ending.all)
  for seed in 0..1000 {
    if wander(seed, is_cold: true).last()?.ending is some(ending) { endings.swap_remove(ending) }
  }

  expect endings.keys() == []
}

fn everything_said(journey: Journey) -> List<Text> {
  told = explanation.explain(journey)
  var said: List<Text> = [narration.scene(journey), told.greeting, told.answer, told.evidence]
  for passage in narration.account(journey) {
    if passage.conclusion is some(both) { said += [both.because, both.statement] }
  }

  if journey.ending is some(ending) {
    said.push(narration.tell(journey.mind, epilogue(ending, journey.is_cold)))
  }

  said
}

// The proofs cover the names in the table. This looks for one that the story has and the table
// lacks.
test "every proper noun in the narration is a name that the robot knows" (seed: Int) {
  for journey in wander(seed) {
    known = Name.all.filter(name => voice.knows(journey.mind, name))
    words = everything_said(journey).flat_map(text => text.split(' ').list().map(word => "{word}"))
    for index in 1..words.size {
      if words[index].bytes is ['A'..='Z', 'a'..='z', ..] and not words[index - 1].has('.') {
        expect known.any(name => words[index].starts_with(name.spelling))
      }
    }
  }
}
