import random

const until_full: [Move; _] = [:go(:cairn), :keep, :go(:pod), :keep, :go(:overlook)]

test "with eight memories, the next is kept only by erasing one" {
  var journey = replay(until_full)
  expect not journey.play(:keep) and journey.offer == :window
  expect journey.play(:erase(:fall)) and journey.offer is none
  expect journey.mind.memories
    == [:voice, :own_name, :sunrise, :map, :order, :glove, :cell, :window]
}

test "an offer supports nothing, and has to be answered before the robot moves on" {
  var journey = replay([:go(:cairn)])
  expect not journey.mind.believes(:friend) and not journey.play(:go(:tracks))
  expect journey.play(:let_pass) and not journey.play(:keep)
  expect journey.play(:go(:tracks)) and journey.route() == [:rim, :cairn, :tracks]
}

test "a way closes when its belief falls" {
  var journey = replay([:go(:cairn), :keep])
  expect journey.allows(:go(:bench))
  expect journey.play(:erase(:voice))
  expect journey.ways_down().filter(place => journey.allows(:go(place))) == [:pod, :tracks]
}

test "the robot can't skip a ledge, stay on one or climb back" {
  journey = replay([:go(:cairn), :keep])
  expect not journey.allows(:go(each(Place.overlook, Place.mast, Place.cairn, Place.rim)))
}

test "each memory is had at the start or found in one place" {
  memory = each(Memory.all)
  found = Place.all.count(place => place.memory == memory)
  expect found == if first_memories.has(memory) { 0 } else { 1 }
}

const to_the_mirror: List<Move> =
  until_full[..] + [:erase(:fall), :go(:tent), :erase(:order), :go(:ice)]

test "a freezing slot waits out the offer, and holds the robot until a memory is erased" {
  var journey = replay(to_the_mirror, is_cold: true)
  expect journey.is_freezing() and not journey.allows(:keep)
  expect journey.play(each(Move.let_pass, Move.erase(:sunrise)))
  expect journey.is_freezing() and journey.frozen() == 0 and not journey.play(:go(:panels))
  expect journey.play(:erase(:map))
  expect (journey.frozen(), journey.given_up) == (1, 1) and journey.allows(:go(:panels))

  // One memory is all that it asks for.
  expect journey.play(:erase(:voice))
  expect (journey.frozen(), journey.given_up) == (1, 1)
}

test "the last free slot freezes on arrival, before the offer can have it" {
  moves = until_full[..] + [:let_pass, :go(:tent), :let_pass, :erase(:fall), :go(:ice)]
  journey = replay(moves, is_cold: true)
  expect journey.frozen() == 1 and not journey.is_freezing() and not journey.allows(:keep)
  expect replay(moves).frozen() == 0 and replay(moves).allows(:keep)
}

// A plain model of the slots, which follows README.md's rules for the cold a move at a time. The
// game instead works out what's frozen from the place and the memories.
type Row { held: Int = 6, frozen: Int = 0, is_freezing: Bool = false, given_up: Int = 0 }

fn Row.has_free_slot(self) -> Bool { @held + @frozen < 8 }

fn Row.follow(edit self, move: Move, has_offer: Bool, is_cold: Bool) {
  match move {
    :go(place)
      if is_cold and (place.depth() is 1150 | 1610 or place == :door) => if @has_free_slot() {
        @frozen += 1
      } else {
        @is_freezing = true
      }
    :keep => @held += 1
    :erase(_) if not has_offer => {
      @held -= 1
      if @is_freezing {
        @is_freezing = false
        @frozen += 1
        @given_up += 1
      }
    }
    else => {}
  }
}

test "the slots freeze as a plain model's do" (seed: Int, is_cold: Bool) {
  var rng = random.new(seed), journey = Journey(is_cold: is_cold), row = Row {}
  while journey.ending is none {
    has_offer = journey.offer is not none
    onward = journey.ways_down().map(place => Move.go(place))
      + Ending.all.map(ending => Move.finish(ending))
    expect journey.allows(:keep) == (has_offer and row.has_free_slot())
    expect onward.any(move => journey.allows(move)) == not (has_offer or row.is_freezing)

    // Erasures are kept rare, so that the robot is often full.
    var moves = (onward + [:keep, :keep, :keep, :let_pass]).filter(move => journey.allows(move))
    if rng.choice(journey.mind.memories) is some(memory)
        and (moves.is_empty() or rng.below(3) == 0) {
      moves.push(:erase(memory))
    }

    move = rng.choice(moves) else panic("there's always some way to go on")
    expect journey.play(move)
    row.follow(move, has_offer, is_cold)
    expect row == Row {
      held: journey.mind.memories.size,
      frozen: journey.frozen(),
      is_freezing: journey.is_freezing(),
      given_up: journey.given_up,
    }
  }
}
