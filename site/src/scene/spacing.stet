// Moves labels off each other, as few as it can and no further than it must.
import ../rules/labels { Subject }
import ./geometry { Area, Point }

const gap = 1.0

// The area that a label wants, and the frame that it has to stay in if it can't have that.
pub data Wish { subject: Subject, area: Area, frame: Area }

// Of two that want the same space, the earlier one has it. One that has to move keeps off the
// robot.
pub fn spread(wishes: [Wish], robot: Area) -> Map<Subject, Area> {
  var placed = Map<Subject, Area>(), crowded = List<Wish>()
  for wish in wishes {
    // The toolbar can push the robot's own label down onto it.
    is_on_robot = wish.subject == :robot and wish.area.overlaps(robot)
    if is_on_robot or placed.any((_, other) => other.overlaps(wish.area)) {
      crowded.push(wish)
    } else {
      placed[wish.subject] = wish.area
    }
  }

  for wish in crowded {
    // A picture that's too small to have a free space still shows every label.
    placed[wish.subject] =
      nearest_space(wish.area, wish.frame, placed.values() + [robot]) else wish.area
  }

  placed
}

// Across and down, the nearest space is either level with the area or up against something.
fn nearest_space(area: Area, frame: Area, taken: [Area]) -> Area? {
  corners = [area.from] + taken.flat_map(other => [
    other.from - area.size() - Point(gap, gap),
    other.to + Point(gap, gap),
  ])
  var best: Area? = none, least = frame.size().length()
  for across in corners {
    for down in corners {
      from = Point(across.x, down.y)
      space = Area { from, to: from + area.size() }.moved_into(frame)
      distance = (space.from - area.from).length()
      if distance < least and not taken.any(other => other.overlaps(space)) {
        (best, least) = (space, distance)
      }
    }
  }

  best
}
