// The track that the robot has left, and the ways that are open to it.
import browser

import ../rules/journey { Journey, is_open }
import ../story/places { Place }
import ./brush { Pen }
import ./camera { Camera }
import ./geometry { Point, ease }
import ./motion { Motion }
import ./terrain

pub fn draw_track(pen: Pen, camera: Camera, journey: Journey, motion: Motion) {
  route = journey.route()
  for leg in 1..route.size {
    reach = if leg == route.size - 1 { ease(motion.stride) } else { 1.0 }
    points = path(camera, route[leg - 1], route[leg], reach)
    brush.stroke_line(pen, points, 1.6, "rgb(245 196 124 / 0.45)")
  }
}

pub fn draw_ways(pen: Pen, camera: Camera, journey: Journey, pointed: Place?, seconds: F64) {
  pen.save()
  pen.set_line_dash([0.5, 8.0])
  pen.line_dash_offset = seconds * -9.0
  for place in journey.ways_down() {
    if not is_open(journey.mind, place.gate) { continue }
    points = path(camera, journey.place, place, 1.0)
    if pointed == place {
      brush.stroke_line(pen, points, 4.0, "#ffd98a")
    } else {
      brush.stroke_line(pen, points, 2.2, "rgb(255 240 220 / 0.65)")
    }
  }

  pen.restore()
}

fn path(camera: Camera, from: Place, to: Place, reach: F64) -> List<Point> {
  List.filled_by(33, step => camera.to_screen(terrain.trail(from, to, reach * F64(step) / 32.0)))
}
