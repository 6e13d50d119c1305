// The stops that are hardest to fit in a small window, picked from random descents.
import ../routes { to_the_door, until_reaching, with_call_and_tracks }
import ../rules/explanation
import ../rules/forecast
import ../rules/journey { Journey, Move, replay }
import ../rules/labels
import ../rules/playthroughs { Position, positions }
import ../story/memories { Memory }
import ../story/motives { Motive }
import ../story/places { Place }

pub fn position_after(moves: List<Move>, is_cold: Bool = false) -> Position {
  Position { journey: replay(moves, is_cold: is_cold), moves }
}

pub fn drawn_positions(descents: Size, is_cold: Bool = false) -> List<Position> {
  List.filled_by(descents, seed => seed).flat_map(seed => positions(seed, is_cold: is_cold))
}

// Each place's offers, as they came up in play.
pub fn offers_by_place() -> List<List<Position>> {
  drawn = drawn_positions(200).filter(at => at.journey.offer is not none)
  Place.all
    .filter(place => place.memory is not none)
    .map(place => drawn.filter(at => at.journey.place == place))
}

// Roughly how much room the decision needs.
fn wordiness(journey: Journey) -> Int {
  if journey.offer is not none { return forecast.prospects(journey).size }
  journey.ways_down().sum(place => labels.title(journey, place).size)
}

// Place by place, the one of these with the wordiest offer, and then the one with the wordiest
// ways.
fn wordiest(stops: [Position]) -> List<Position> {
  Place.all.flat_map(
    place => [true, false].filter_map(
      has_offer => stops
        .filter(at => at.journey.place == place and (at.journey.offer is not none) == has_offer)
        .max_by(at => wordiness(at.journey))
    )
  )
}

pub fn wordiest_above_the_door() -> List<Position> {
  stops = wordiest(drawn_positions(200).filter(at => at.journey.place != :door))

  // The rim has only its ways, and the other 21 places each have an offer too.
  expect stops.size == 43
  stops
}

pub fn wordiest_while_freezing() -> List<Position> {
  stops = wordiest(drawn_positions(200, is_cold: true).filter(at => at.journey.is_freezing()))

  // Five of the places have an offer, and the door has none.
  expect stops.size == 11
  stops
}

// Roughly how much room the warning needs.
fn warning_length(journey: Journey, memory: Memory) -> Int {
  ahead = forecast.of(journey, :erase(memory))
  lists = [
    ahead.lost.size,
    ahead.gained.size,
    ahead.lost_names.size,
    ahead.closed_ways.size,
    ahead.closed_endings.size,
  ]
  lists.sum() + 2 * lists.count(size => size > 0)
}

// The stop, and the memory to open there.
pub fn longest_warning(stops: [Position]) -> (Position, Memory) {
  choices = stops.flat_map(at => at.journey.mind.memories.map(held => (at, held)))
  choices.max_by(((at, held)) => warning_length(at.journey, held))
    else panic("some descent stops here")
}

// The rim and a freezing slot's offer have the tallest decisions. The third stop is drawn.
pub fn stops_to_try(size: (Int, Int)) -> List<Position> {
  descent = positions(size.0 + size.1, is_cold: size.0 % 2 == 0)
  tallest = [[], until_reaching(:pipeline, with_call_and_tracks)]
  tallest.map(moves => position_after(moves, is_cold: true)) + [descent[size.1 % descent.size]]
}

// For each of the robot's answers, the first of these stops where it gives that one.
pub fn one_for_each_answer(stops: [Position]) -> List<Position> {
  Motive.all.map(
    motive => stops.first_where(at => explanation.motive_of(at.journey.mind) == motive)
      else panic("some descent has this motive")
  )
}

// The arrivals that put the answer's end furthest down, warm and cold, and the one with most deeds.
pub fn hardest_arrivals() -> List<Position> {
  arrivals = (drawn_positions(300) + drawn_positions(300, is_cold: true)).filter(
    at => at.journey.allows(:finish(:stillness))
  )

  longest = [false, true].filter_map(
    is_cold => arrivals.filter(at => at.journey.is_cold == is_cold).max_by(at => {
      said = explanation.explain(at.journey)
      said.greeting.size + said.answer.size
    })
  )

  longest + [position_after(to_the_door)]
}
