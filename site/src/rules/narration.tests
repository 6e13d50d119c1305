import ../routes { to_the_cold_door }
import ../story/endings { Ending, epilogue }
import ../story/names { Name }
import ./journey { Move, replay }
import ./playthroughs { wander }

fn sentences(moves: [Move]) -> List<Text> {
  account(replay(moves))
    .map(passage => passage.conclusion.map(said => "{said.because} {said.statement}") else "(gap)")
}

test "a conclusion joins the end of the account, and leaves a gap where it stood" {
  expect sentences([:go(:cairn), :keep, :erase(:map)]) == [
    "(gap)",
    "(gap)",
    "I have a name, and I have been teased. I am somebody.",
    "The voice has a name, and it is Ilse. I have a friend below.",
  ]
}

test "a conclusion that finds other support is told with its new reason" {
  told = sentences([:go(:cairn), :keep, :go(:tracks), :keep, :erase(:glove)])
  expect told.last() == "The one who laughed also slowed down for me. I have a friend below."
}

test "a conclusion can outlive the name in it" {
  moves: List<Move> = [:go(:cairn), :keep, :go(:tracks), :keep, :go(:overlook)]
  expect sentences(moves + [:erase(:fall)])
    .has("A lamp is burning, and I know whose. Ilse is alive.")
  expect sentences(moves + [:erase(:glove)])
    .has("A lamp is burning, and I know whose. Someone is alive.")
}

test "the scene changes under the robot when it forgets why it came there" {
  moves: List<Move> = [:go(:cairn), :keep, :go(:bench), :let_pass]
  expect scene(replay(moves)).ends_with("a tune comes loose. Ilse sat on the left.")
  expect scene(replay(moves + [:erase(:voice)])).ends_with("I wonder who the seat is for.")
}

fn offered(moves: [Move]) -> Text {
  found = experience(replay(moves)) else panic("something is on offer")
  expect not found.is_kept
  found.recollection
}

test "an offer is told whole, but for a name that the robot has no memory of" {
  expect offered([:go(:cairn)])
    == "Four letters, stitched in red on the cuff of a glove: [name unread]."

  to_the_flats: List<Move> = [:go(:mast), :keep, :go(:tracks), :keep]
  expect offered(to_the_flats + [:go(:gully)])
    == "A robot like me, called [name unread]. It stopped while it was facing downhill."

  above = to_the_flats + [:go(:gully), :let_pass]
  expect offered(above + [:erase(:map), :go(:signpost)])
    == "The sign said [name unread], 2 km. Under that, in paint: “Wipe your treads.”"
  expect offered(above + [:go(:dish)])
    == "A line in the accounts of Corvane: “Base, one. Rescue, not economical.”"

  below = above + [:go(:tent), :erase(:fall), :go(:pipeline), :let_pass, :go(:panels), :let_pass]
  expect offered(below + [:go(:rover)])
    == "“I sent you up to the sun so you would last, Tuppence. Stay there. Love, [name unread].”"
  expect offered(below + [:erase(:own_name), :go(:rover)])
    == "“I sent you up to the sun so you would last, [name unread]. Stay there. Love, [name unread].”"
}

test "an offer has its memory's own words, and no others in place of a name" (
  seed: Int,
  is_cold: Bool,
) {
  for journey in wander(seed, is_cold: is_cold) {
    memory = journey.offer else continue
    var words: Text = recollection(memory)
    for name in Name.all.filter(name => not knows(journey.mind, name)) {
      words = words.replace(name.spelling, "[name unread]")
    }

    expect experience(journey) == Experience { recollection: words, is_kept: false }
  }
}

test "an epilogue is told from what's left" {
  expect tell(Mind([:voice, :glove, :promise]), epilogue(:warmth, false)).ends_with(
    "it is the voice. “Ilse,” I say, and she sits down in the snow and laughs. I apologize about the tea."
  )
  expect tell(Mind([]), epilogue(:warmth, false)).ends_with(
    "I would like to keep it. I ask what she is called. Her face does something. Then she tells me."
  )
}

test "the cold changes no epilogue but the one that counts the slots" {
  changed = Ending.all.filter(ending => epilogue(ending, true) != epilogue(ending, false))
  expect changed == [:company]
  expect tell(Mind([]), epilogue(:company, true)).ends_with("starting with her name.")
}

test "a stop's narration tells of its own frozen slot, and only once it has frozen" {
  moves = to_the_cold_door + [:erase(:reflection)]
  told = List
    .filled_by(moves.size + 1, size => replay(moves[..size], is_cold: true))
    .filter(journey => scene(journey).ends_with(". A slot has frozen."))
  expect told.map(journey => (journey.place, journey.frozen()))
    == [(:ice, 1), (:crates, 2), (:door, 3)]
  expect not scene(replay(moves)).contains("A slot")
}
