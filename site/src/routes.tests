// Routes down the crater, for the tests to share, and ways to stop partway along one.
import ./rules/journey { Move }
import ./story/places { Place }

// The moves that bring the robot to a place. Whatever it finds there is still on offer.
pub fn until_reaching(place: Place, route: [Move]) -> List<Move> {
  arrival = route.find(:go(place)) else panic("this route doesn't go to {place.name}")
  route[..arrival + 1]
}

// The same, with all that the route then does there. Its next move is the walk to the ledge below.
pub fn until_leaving(place: Place, route: [Move]) -> List<Move> {
  var moves = until_reaching(place, route)
  while route.get(moves.size) is some(move) and move is not :go(_) { moves.push(move) }
  moves
}

// It arrives with a voice, both names, the cell, the window, its face, the frost and the lamp.
pub const to_the_door: List<Move> = [
  :go(:cairn), :keep, :go(:pod), :keep, :go(:overlook), :erase(:fall), :go(:tent), :erase(:order),
  :go(:ice), :erase(:sunrise), :go(:panels), :erase(:map), :go(:crates), :let_pass, :go(:lamp),
  :erase(:promise), :go(:door),
]

// It arrives in the cold with a voice, her name, the cell, the window, its face and the frost, and
// a slot is freezing.
pub const to_the_cold_door: List<Move> = [
  :go(:cairn), :keep, :go(:pod), :keep, :go(:overlook), :erase(:fall), :go(:tent), :erase(:order),
  :go(:ice), :erase(:sunrise), :erase(:map), :go(:panels), :erase(:promise), :go(:crates),
  :let_pass, :erase(:own_name), :go(:lamp), :let_pass, :go(:door),
]

// It takes only ways that need no belief, and lets every offer pass.
pub const the_plain_way: List<Move> = [
  :go(:mast), :let_pass, :go(:tracks), :let_pass, :go(:overlook), :let_pass, :go(:signpost),
  :let_pass, :go(:pipeline), :let_pass, :go(:panels), :let_pass, :go(:crates), :let_pass,
  :go(:lamp), :let_pass, :go(:door),
]

// The next three end at the water line, where the first slot freezes, and let its offer pass. Each
// is named for what it keeps on the way, which fills the robot in the first two.
pub const with_call_and_tracks: List<Move> = [
  :go(:mast), :keep, :go(:tracks), :keep, :go(:overlook), :let_pass, :go(:signpost), :let_pass,
  :go(:pipeline), :let_pass,
]

pub const with_call_and_wreck: List<Move> = [
  :go(:mast), :keep, :go(:tracks), :let_pass, :go(:gully), :keep, :go(:signpost), :let_pass,
  :go(:pipeline), :let_pass,
]

pub const with_the_wreck: List<Move> = [
  :go(:mast), :let_pass, :go(:tracks), :let_pass, :go(:gully), :keep, :go(:signpost), :let_pass,
  :go(:pipeline), :let_pass,
]

// It ends at the stores, where the planet, the friend and the crater crowd a small picture's sky.
pub const to_crowded_labels: List<Move> = [
  :go(:mast), :let_pass, :go(:tracks), :keep, :go(:gully), :keep, :go(:signpost), :let_pass,
  :go(:pipeline), :let_pass, :go(:geyser), :erase(:order), :go(:crates), :let_pass,
]

test "a route can be cut on reaching a place, or on leaving it" {
  expect until_reaching(:cairn, to_the_door) == [:go(:cairn)]
  expect until_leaving(:cairn, to_the_door) == [:go(:cairn), :keep]
  expect until_leaving(:ice, to_the_cold_door)
    == until_reaching(:ice, to_the_cold_door) + [:erase(:sunrise), :erase(:map)]
  expect until_leaving(:pipeline, with_the_wreck) == with_the_wreck
}
