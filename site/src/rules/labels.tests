import ../story/memories { first_memories }
import ./journey { Move, replay }

test "a visited place is labeled by its own memory, and one ahead by the map or a belief" {
  without_map = replay([:go(:cairn), :keep, :erase(:map)])
  expect [Place.cairn, :pod, :tracks, :bench].map(place => title(without_map, place))
    == ["Survey cairn", "A cone under a rag", "A flat, marked stretch", "Our bench"]

  without_glove = replay([:go(:cairn), :keep, :erase(:glove)])
  expect [Place.cairn, :pod, :tracks, :bench].map(place => title(without_glove, place))
    == ["A pile with a speck of red", "Supply drop", "Dust flats", "A plank on two stones"]
}

test "a place keeps its label while the robot is deciding about it" {
  expect label(replay([:go(:mast)]), :place(:mast)) == "Relay mast"
  expect label(replay([:go(:mast), :let_pass]), :place(:mast)) is none
}

test "a friend with no name is still marked" {
  expect label(replay([:go(:mast), :keep, :go(:tracks), :keep]), :friend) == "Someone is here"
}

test "with no memories, nothing has a label" {
  empty = replay(first_memories.map(memory => Move.erase(memory)))
  expect subjects.filter_map(subject => label(empty, subject)) == []
}
