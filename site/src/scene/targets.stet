// Matches a spot on the canvas to the place that's painted there.
import ../rules/labels { Subject }
import ../story/places { Place }
import ./base
import ./camera { Camera }
import ./geometry { Area, Point }
import ./landmarks
import ./terrain

// A click may miss a landmark by this many pixels.
const slack = 12.0

pub data Targets { camera: Camera, captions: Map<Subject, Area> }

// Whatever is painted on top is taken: a caption, and then the landmark that's further forward.
pub fn Targets.place_at(self, spot: Point, choices: [Place]) -> Place? {
  for place in choices {
    if @captions.get(:place(place)) is some(area) and area.distance(spot) == 0.0 { return place }
  }

  nearest = try choices.reversed().min_by(place => miss(@camera, place, spot))
  if miss(@camera, nearest, spot) <= slack { nearest } else { none }
}

// By how many pixels a spot misses a landmark's area.
fn miss(camera: Camera, place: Place, spot: Point) -> F64 {
  (foot, scale) = placement(camera, place)
  landmarks.area(place, foot, scale).distance(spot)
}

fn placement(camera: Camera, place: Place) -> (Point, F64) {
  if place == :door { return base.placement(camera) }
  (camera.to_screen(terrain.site(place)), camera.figure_scale())
}
