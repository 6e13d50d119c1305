test "a ninth memory is refused until one has been erased" {
  var mind = Mind([:voice, :own_name, :sunrise, :map, :order, :fall, :call, :cell])
  expect not mind.keep(:song)
  mind.erase(:map)
  expect mind.keep(:song)
  expect mind.memories == [:voice, :own_name, :sunrise, :order, :fall, :call, :cell, :song]
}

test "a memory takes only one slot, and erasing it twice does no more" {
  var mind = Mind([:voice, :voice, :map])
  expect mind.memories == [:voice, :map]
  mind.erase(:voice)
  mind.erase(:voice)
  expect mind.memories == [:map]
}

test "a belief moves to its second set of support, and falls when that goes too" {
  var mind = Mind([:voice, :glove, :song])
  mind.erase(:voice)
  expect mind.argument.map(step => (step.belief, step.memories)) == [(:friend, [:glove, :song])]
  mind.erase(:song)
  expect not mind.believes(:friend)
}

test "a set that leans on its own belief isn't complete, until something else holds it up" {
  // The lamp means home only to somebody, and this robot is somebody only because it has a home.
  circular = Mind([:sign, :footprints, :lantern])
  expect circular.complete_reasons().map(reason => (reason.belief, reason.memories))
    == [(:somebody, []), (:home, [:sign, :footprints])]

  named = Mind([:sign, :footprints, :lantern, :own_name, :reflection])
  expect named.complete_reasons().any(reason => reason.memories == [:lantern])
}
