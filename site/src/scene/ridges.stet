// The near slope, which the robot walks on.
import browser

import ../story/places { Lane }
import ./brush { Pen }
import ./camera { Camera }
import ./geometry { Color, Point, crags, scatter }
import ./terrain

const corner_spacing = 10.0
const stone_spacing = 34.0

pub fn color(lane: Lane, depth: F64) -> Color {
  match lane {
    :far => Color(0x74364f).toward(Color(0x1b3050), depth)
    :middle => Color(0x4c2544).toward(Color(0x13223e), depth)
    :near => Color(0x2b1833).toward(Color(0x0c162b), depth)
  }
}

pub fn draw(pen: Pen, camera: Camera, lane: Lane) {
  rock = color(lane, camera.depth)
  light = Color(0xffb088).toward(Color(0x8fc4e8), camera.depth)
  crest = stratum(camera, lane, 0.0)
  pen.fill_style = rock.toward(light, 0.13).css()
  brush.fill_below(pen, crest, camera.height)
  for (below, shade) in [(13.0, 0.0), (44.0, 0.12)] {
    pen.fill_style = rock.toward(Color(0x090b18), shade).css()
    brush.fill_below(pen, stratum(camera, lane, below), camera.height)
  }

  brush.stroke_line(pen, crest, 1.2, light.css(opacity: 0.55 - 0.12 * F64(Int(lane))))
  draw_stones(pen, camera, lane, light)
}

// The numbers of the evenly spaced things that may be in view, from the first up to the last.
fn in_view(camera: Camera, spacing: F64) -> (Int, Int) {
  first = (camera.world_x(0.0) / spacing).to_int_clamped(-1000, 1000) - 2
  (first, (camera.world_x(camera.width) / spacing).to_int_clamped(-1000, 1000) + 3)
}

// The corners are fixed in the world and not on the canvas, or they'd shimmer as the camera moved.
fn stratum(camera: Camera, lane: Lane, below: F64) -> List<Point> {
  (first, last) = in_view(camera, corner_spacing)
  List.filled_by(last - first, corner => {
    x = F64(first + corner) * corner_spacing
    thickness = below * (1.0 + 0.45 * crags(x / 60.0 + below, Int(lane)))
    camera.to_screen(Point(x, terrain.ridge_y(lane, x) + thickness))
  })
}

fn draw_stones(pen: Pen, camera: Camera, lane: Lane, light: Color) {
  rock = color(lane, camera.depth)
  (dark_side, lit_side) = (rock.toward(Color(0x090b18), 0.35).css(), rock.toward(light, 0.2).css())
  (first, last) = in_view(camera, stone_spacing)
  for stone in first..last {
    salt = Int(lane) * 4
    x = (F64(stone) + scatter(stone, salt)) * stone_spacing
    foot =
      camera.to_screen(Point(x, terrain.ridge_y(lane, x) + 8.0 + scatter(stone, salt + 1) * 150.0))
    size = (1.5 + 9.0 * scatter(stone, salt + 2) * scatter(stone, salt + 3)) * camera.scale
    peak = foot + Point(0.2, -0.9) * size
    pen.fill_style = dark_side
    brush.fill_below(
      pen,
      [foot - Point(1.2 * size, 0.0), foot - Point(0.7, 0.7) * size, peak],
      foot.y,
    )
    pen.fill_style = lit_side
    brush.fill_below(pen, [peak, foot + Point(0.8, -0.5) * size, foot + Point(size, 0.0)], foot.y)
  }
}
