// Which things in the picture can have a label. rules/labels.stet says which of them have one.
import ../rules/labels { Subject }
import ../story/places { Place }
import ./camera { Camera }
import ./geometry { Point }
import ./landmarks
import ./motion { Motion }
import ./spots { best_spot, hangs_below }
import ./targets

// Each comes with the best spot for its label.
pub fn in_picture(camera: Camera, motion: Motion, route: [Place]) -> Map<Subject, Point> {
  var found = Map<Subject, Point>()
  for subject in labels.subjects {
    if subject is :place(place) and not is_shown(camera, motion, place, route) { continue }
    spot = best_spot(camera, motion, subject)
    if 0.0 < spot.x < camera.width { found[subject] = spot }
  }

  found
}

fn is_shown(camera: Camera, motion: Motion, place: Place, route: [Place]) -> Bool {
  // In the overview, only the places on the robot's route are labeled.
  if hangs_below(:place(place), motion) { return route.has(place) }

  // A wide picture reaches past the nearest ledges, to landmarks that are mostly above or below it.
  (foot, scale) = targets.placement(camera, place)
  foot.y > 0.0 and landmarks.areas(place, foot, scale).any(area => area.middle().y < camera.height)
}
