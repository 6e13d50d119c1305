// One descent: where the robot has been, what it holds, and which moves it may make.
import ../story/beliefs { Belief }
import ../story/endings { Ending }
import ../story/memories { Memory, first_memories }
import ../story/places { Place }
import ./mind { Mind, capacity }

pub type Move = go(Place) | keep | let_pass | erase(Memory) | finish(Ending)

// `offer` is the experience in front of the robot. It isn't a memory yet, and supports nothing.
// `told` has each belief that has ever stood, in order, so that the narration can show its gap.
// `given_up` counts the memories that were erased to let a slot freeze.
pub type Journey {
  pub readonly mind: Mind,
  pub readonly place: Place,
  pub readonly behind: List<Place>,
  pub readonly offer: Memory?,
  pub readonly told: List<Belief>,
  pub readonly ending: Ending?,
  pub readonly is_cold: Bool,
  pub readonly given_up: Int,
}
  claim every step in @mind.argument { @told.has(step.belief) }
  claim has_no_repeat(@told)
  claim @offer is none or @offer == @place.memory
  // What's on offer, or still to be found, is new. So a trade can't leave a slot free.
  claim every place: Place {
    if place.memory is some(memory) and (place.ledge > @place.ledge or @offer == memory) {
      not @mind.memories.has(memory)
    }
  }
  // The robot left the last stop with no more than it had room for, and ends the game that way too.
  claim @mind.memories.size <= room_on(@place.ledge - 1, @is_cold)
  claim @ending is none or @mind.memories.size <= room_on(@place.ledge, @is_cold)
  // The cold takes no more than one memory for each slot that has frozen.
  claim 0 <= @given_up <= 8 - max(room_on(@place.ledge, @is_cold), @mind.memories.size)

// The depths are written out, so that a change to `freezing_ledges` can't loosen the rule.
spec fn room_on(ledge: Int, is_cold: Bool) -> Int {
  if not is_cold { return 8 }
  if ledge >= Place.door.ledge { return 5 }
  if ledge * 230 >= 1610 { 6 } else if ledge * 230 >= 1150 { 7 } else { 8 }
}

spec fn has_no_repeat(told: [Belief]) -> Bool {
  every later in 0..told.size {
    every earlier in 0..later { told[earlier] != told[later] }
  }
}

pub fn Journey.new(is_cold: Bool = false) -> Journey {
  mind = Mind(first_memories)
  told = mind.argument.map(step => step.belief)
  Journey { mind, place: :rim, behind: [], offer: none, told, ending: none, is_cold, given_up: 0 }
}

// A move that isn't allowed is skipped, so no list of moves can break a rule.
pub fn replay(moves: [Move], is_cold: Bool = false) -> Journey {
  var journey = Journey(is_cold: is_cold)
  for move in moves { _ = journey.play(move) }
  journey
}

pub fn Journey.route(self) -> List<Place> { @behind + [@place] }

pub fn Journey.ways_down(self) -> List<Place> {
  claim every place: Place { result.has(place) == (place.ledge == @place.ledge + 1) }

  Place.all.filter(place => place.ledge == @place.ledge + 1)
}

// In a cold descent, one slot freezes on each of these.
const freezing_ledges = [5, 7, 9]

// How many slots the cold has taken by the time that the robot leaves a ledge.
fn Journey.slots_lost_by(self, ledge: Int) -> Int {
  claim result == 8 - room_on(ledge, @is_cold)

  if @is_cold { freezing_ledges.count(freezing => freezing <= ledge) } else { 0 }
}

// How many memories the robot can take on from here.
fn Journey.room(self) -> Int { capacity - @slots_lost_by(@place.ledge) }

// A slot that's free freezes at once, but one with a memory in it has to wait for an erasure.
pub fn Journey.is_freezing(self) -> Bool {
  claim result == (@mind.memories.size > room_on(@place.ledge, @is_cold))

  @mind.memories.size > @room()
}

pub fn Journey.frozen(self) -> Int {
  // No memory is ever in a frozen slot.
  claim 0 <= result <= 8 - @mind.memories.size
  claim 8 - result == max(room_on(@place.ledge, @is_cold), @mind.memories.size)

  @slots_lost_by(@place.ledge) - if @is_freezing() { 1 } else { 0 }
}

// The slots that froze before this stop.
pub fn Journey.frozen_earlier(self) -> Int {
  claim result == 8 - room_on(@place.ledge - 1, @is_cold)

  @slots_lost_by(@place.ledge - 1)
}

pub fn is_open(mind: Mind, gate: Belief?) -> Bool {
  belief = gate else return true
  mind.believes(belief)
}

pub fn Journey.allows(self, move: Move) -> Bool {
  // A choice is open exactly while its belief stands and the memories fit, so it can't close
  // without cause either.
  spec room = room_on(@place.ledge, @is_cold)
  claim result
    == (@ending is none and match move {
      :go(place) => @offer is none
        and @mind.memories.size <= room
        and place.ledge == @place.ledge + 1
        and if place.gate is some(belief) { @mind.believes(belief) }
      :keep => @offer is not none and @mind.memories.size < room
      :let_pass => @offer is not none
      :erase(memory) => @mind.memories.has(memory)
      :finish(ending) => @place == :door
        and @mind.memories.size <= room
        and if ending.gate is some(belief) { @mind.believes(belief) }
    })

  if @ending is not none { return false }
  match move {
    :go(place) => @offer is none
      and not @is_freezing()
      and place.ledge == @place.ledge + 1
      and is_open(@mind, place.gate)
    :keep => @offer is not none and @mind.memories.size < @room()
    :let_pass => @offer is not none
    :erase(memory) => @mind.holds(memory)
    :finish(ending) => @place == :door and not @is_freezing() and is_open(@mind, ending.gate)
  }
}

// Returns false if the move isn't allowed. Erasing a memory gives its slot to the offer, if any.
pub fn Journey.play(edit self, move: Move) -> Bool {
  claim result == old @allows(move)
  claim if not result { identical(self, old self) }

  // The robot loses a memory only when the player erases that one, and gains only what's offered.
  claim every memory in old @mind.memories { @mind.holds(memory) or move == :erase(memory) }
  claim every memory in @mind.memories { (old @mind).holds(memory) or old @offer == memory }

  // What's erased is gone, and the offer is kept in its place.
  claim if result and move is :erase(memory) { not @mind.holds(memory) or old @offer == memory }
  claim if result and move is :keep | :erase(_) and old @offer is some(memory) {
    @mind.holds(memory)
  }

  // An experience that's let pass isn't kept, and each offer is answered only once.
  claim if move is :let_pass | :go(_) | :finish(_) { identical(@mind, old @mind) }
  claim if result and move is :keep | :let_pass | :erase(_) { @offer is none }

  // A walk arrives at the chosen place, and finds what's there. No other move takes a step.
  claim if result and move is :go(place) {
    @place == place and @offer == place.memory and @behind == old @behind + [old @place]
  } else {
    @place == old @place and @behind == old @behind
  }

  // It goes down a ledge at a time, and never by a way whose belief has fallen.
  claim if @place != old @place {
    @place.ledge == old @place.ledge + 1
      and if @place.gate is some(belief) { (old @mind).believes(belief) }
  }

  // The same goes for an ending, which is final.
  claim if @ending != old @ending {
    old @ending is none
      and @place == :door
      and if @ending?.gate is some(belief) { @mind.believes(belief) }
  }

  // The ending is the one that the player chose.
  claim if result and move is :finish(ending) { @ending == ending } else { @ending == old @ending }

  // The account keeps each gap, and has none for a belief that never stood.
  claim every belief: Belief {
    @told.has(belief) == ((old @told).has(belief) or @mind.believes(belief))
  }

  // No sentence or gap changes its place.
  claim @told.size >= old @told.size
    and every at in 0..old @told.size { @told[at] == (old @told)[at] }

  // A frozen slot never comes back, and no move changes the weather.
  claim @frozen() >= old @frozen() and @is_cold == old @is_cold

  // The robot never leaves a stop, or ends the game, with more than it has room for there.
  claim if result and move is :go(_) | :finish(_) {
    @mind.memories.size <= room_on(old @place.ledge, @is_cold)
  }

  // A freezing slot is paid for by one erasure, once the offer has been answered, and by nothing
  // else. Only that erasure is counted.
  spec pays = old @is_freezing() and old @offer is none and result and move is :erase(_)
  claim if old @is_freezing() { @is_freezing() == not pays }
  claim @given_up == old @given_up + if pays { 1 } else { 0 }

  // A slot starts to freeze only on arrival.
  claim if @is_freezing() and not old @is_freezing() { move is :go(_) }

  if not @allows(move) { return false }
  match move {
    :go(place) => {
      @behind.push(@place)
      @place = place
      @offer = place.memory
    }
    :keep => @keep_offer()
    :let_pass => @offer = none
    :erase(memory) => {
      if @offer is none and @is_freezing() { @given_up += 1 }
      @mind.erase(memory)
      @keep_offer()
    }
    :finish(ending) => @ending = ending
  }

  true
}

fn Journey.keep_offer(edit self) {
  proved require if @offer is not none {
    @ending is none
      and @mind.memories.size < min(room_on(@place.ledge - 1, @is_cold), 8 - @given_up)
  }

  memory = @offer.take() else return
  _ = @mind.keep(memory)
  @told = with_new_beliefs(@told, @mind)
}

fn with_new_beliefs(told: [Belief], mind: Mind) -> List<Belief> {
  claim if has_no_repeat(told) { has_no_repeat(result) }
  claim every belief: Belief {
    result.has(belief) == (told.has(belief) or mind.believes(belief))
  }

  told + mind.argument.map(step => step.belief).filter(belief => not told.has(belief))
}

// Whatever the robot forgets, there's still a way down, and something to do at the bottom. If a
// freezing slot holds it back, it has a memory to give.
pub proof fn is_never_stranded(journey: Journey) {
  require journey.ending is none
  claim journey.allows(:let_pass)
    or (any place: Place { journey.allows(:go(place)) })
    or (any ending: Ending { journey.allows(:finish(ending)) })
    or (journey.is_freezing() and any memory: Memory { journey.allows(:erase(memory)) })
}
