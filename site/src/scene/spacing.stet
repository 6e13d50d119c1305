// Fits the labels into the picture. It moves as few as it can, and no further than it must.
import ../rules/labels { Subject }
import ./camera { Camera }
import ./geometry { Area, Point }
import ./motion { Motion }
import ./spots { hangs_below, robot_area, type_size }

const gap = 1.0

// The area that a label wants, and the frame that it has to stay in if it can't have that.
data Wish { subject: Subject, area: Area, frame: Area }

// The area for each label, given its best spot and the width of its words. None goes above
// `ceiling`.
pub fn arrange(
  camera: Camera,
  motion: Motion,
  best_spots: Map<Subject, Point>,
  widths: Map<Subject, F64>,
  ceiling: F64,
) -> Map<Subject, Area> {
  size = type_size(camera)
  picture = Area { from: Point(4.0, ceiling), to: Point(camera.width - 4.0, camera.height - 2.0) }
  var wishes = List<Wish>()
  for subject, spot in best_spots {
    width = widths.get(subject) else continue
    half = Point(width / 2.0 + size * 0.5, size * 0.7)
    area = Area { from: spot - half, to: spot + half }.moved_into(picture)

    // There's room under the slope, where a hanging label hides nothing.
    top = if hangs_below(subject, motion) { area.from.y } else { ceiling }
    wishes.push(Wish { subject, area, frame: Area { ..picture, from: Point(picture.from.x, top) } })
  }

  wishes.sort_by(wish => readiness_to_move(wish.subject))
  spread(wishes, robot_area(camera, motion))
}

// The places ahead move last, so a way's label stays at its landmark. The crater's can go anywhere.
table readiness_to_move(subject: Subject) -> Int {
  :place(place)             => -place.ledge
  :friend                   => 1
  :robot or :sun or :planet => 2
  :crater                   => 3
}

// Of two that want the same space, the earlier one has it. One that has to move keeps off the
// robot.
fn spread(wishes: [Wish], robot: Area) -> Map<Subject, Area> {
  var placed = Map<Subject, Area>(), crowded = List<Wish>()
  for wish in wishes {
    // The toolbar can push the robot's own label down onto it.
    is_on_robot = wish.subject == :robot and wish.area.overlaps(robot)
    if is_on_robot or placed.any((_, other) => other.overlaps(wish.area)) {
      crowded.push(wish)
    } else {
      placed[wish.subject] = wish.area
    }
  }

  for wish in crowded {
    // A picture that's too small to have a free space still shows every label.
    placed[wish.subject] =
      nearest_space(wish.area, wish.frame, placed.values() + [robot]) else wish.area
  }

  placed
}

// Across and down, the nearest space is either level with the area or up against something.
fn nearest_space(area: Area, frame: Area, taken: [Area]) -> Area? {
  corners = [area.from] + taken.flat_map(other => [
    other.from - area.size() - Point(gap, gap),
    other.to + Point(gap, gap),
  ])
  var best: Area? = none, least = frame.size().length()
  for across in corners {
    for down in corners {
      from = Point(across.x, down.y)
      space = Area { from, to: from + area.size() }.moved_into(frame)
      distance = (space.from - area.from).length()
      if distance < least and not taken.any(other => other.overlaps(space)) {
        (best, least) = (space, distance)
      }
    }
  }

  best
}
