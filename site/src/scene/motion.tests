import ../rules/journey { replay }

test "the robot is halfway after half of its walking time, and then arrives" {
  var motion = Motion(Journey())
  journey = replay([:go(:cairn)])
  motion.follow(journey, 1.2)
  expect motion.is_walking() and motion.position().x == (-68.0 + 297.0) / 2.0
  motion.follow(journey, 1.2)
  expect not motion.is_walking() and motion.position().x == 297.0 and motion.tilt() == 0.0
}

test "starting over in the middle of a walk puts the robot straight back on the rim" {
  var motion = Motion(Journey())
  motion.follow(replay([:go(:cairn)]), 1.0)
  motion.follow(Journey(), 0.01)
  expect not motion.is_walking() and motion.depth() == 0.0
}
