const until_full: [Move; _] = [:go(:cairn), :keep, :go(:pod), :keep, :go(:overlook)]

test "with eight memories, the next is kept only by erasing one" {
  var journey = replay(until_full)
  expect not journey.play(:keep) and journey.offer == :window
  expect journey.play(:erase(:fall)) and journey.offer is none
  expect journey.mind.memories
    == [:voice, :own_name, :sunrise, :map, :order, :glove, :cell, :window]
}

test "an offer supports nothing, and has to be answered before the robot moves on" {
  var journey = replay([:go(:cairn)])
  expect not journey.mind.believes(:friend) and not journey.play(:go(:tracks))
  expect journey.play(:let_pass) and not journey.play(:keep)
  expect journey.play(:go(:tracks)) and journey.route() == [:rim, :cairn, :tracks]
}

test "a way closes when its belief falls" {
  var journey = replay([:go(:cairn), :keep])
  expect journey.allows(:go(:bench))
  expect journey.play(:erase(:voice))
  expect journey.ways_down().filter(place => journey.allows(:go(place))) == [:pod, :tracks]
}

test "the robot can't skip a ledge, stay on one or climb back" {
  journey = replay([:go(:cairn), :keep])
  expect not journey.allows(:go(each(Place.overlook, Place.mast, Place.cairn, Place.rim)))
}

test "each memory is had at the start or found in one place" {
  memory = each(Memory.all)
  found = Place.all.count(place => place.memory == memory)
  expect found == if first_memories.has(memory) { 0 } else { 1 }
}
