// Matches a spot on the canvas to the place that's painted there.
import ../rules/labels { Subject }
import ../story/places { Place }
import ./base
import ./brush { Pen }
import ./camera { Camera }
import ./figure
import ./geometry { Area, Point }
import ./landmarks
import ./terrain

// A click may miss a landmark by this many pixels.
const slack = 12.0

pub data Targets { pen: Pen, camera: Camera, captions: Map<Subject, Area> }

// Whatever is painted on top is taken: a caption, and then the landmark that's further forward.
// A click that misses them all goes to the nearest landmark's area.
pub fn Targets.place_at(self, spot: Point, choices: [Place]) -> Place? {
  for place in choices {
    if @captions.get(:place(place)) is some(area) and area.distance(spot) == 0.0 { return place }
  }

  in_reach = choices.reversed().filter(place => miss(@camera, place, spot) <= slack)
  if in_reach.first_where(place => @has_paint(place, spot)) is some(place) { return place }
  in_reach.min_by(place => miss(@camera, place, spot))
}

// A click comes in whole pixels, so paint counts if it's within one.
fn Targets.has_paint(self, place: Place, spot: Point) -> Bool {
  (foot, scale) = placement(@camera, place)
  pixel = 1.0 / scale
  figure.covers(@pen, landmarks.parts(place), (spot - foot) * pixel, pixel)
}

// By how many pixels a spot misses a landmark's area.
fn miss(camera: Camera, place: Place, spot: Point) -> F64 {
  (foot, scale) = placement(camera, place)
  distances = landmarks.areas(place, foot, scale).map(area => area.distance(spot))
  distances.min() else panic("a landmark has an area")
}

// Where a landmark's foot is on the canvas, and its scale. It's both drawn and clicked by these.
pub fn placement(camera: Camera, place: Place) -> (Point, F64) {
  if place == :door { return base.placement(camera) }
  (camera.to_screen(terrain.site(place)), camera.figure_scale())
}
