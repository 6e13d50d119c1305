// A way can be chosen by any part of its landmark. This holds the click areas to the drawings, and
// tour.tests clicks where they overlap.
import ./outlines { painted_points }

// The canvas on a phone held each way, on a laptop, and on a screen so large that the slack hides
// almost nothing.
const canvases = [(390.0, 296.0), (333.0, 317.0), (883.0, 590.0), (4300.0, 2500.0)]

// The spots on the canvas where a landmark has paint.
pub fn paint_of(place: Place, camera: Camera) -> List<Point> {
  (foot, scale) = placement(camera, place)
  painted_points(landmarks.parts(place)).map(point => foot + point * scale)
}

pub fn is_in_area(camera: Camera, place: Place, spot: Point) -> Bool {
  miss(camera, place, spot) == 0.0
}

test "every part of every way's landmark is within a click's reach" {
  (width, height) = each(canvases)
  overview = each(0.0, 1.0)
  out_of_reach = Place.all[1..].filter(place => {
    camera = Camera(width, height, F64(place.ledge - 1) / 9.0, overview)
    paint_of(place, camera).any(spot => miss(camera, place, spot) > slack)
  })

  expect out_of_reach == []
}
