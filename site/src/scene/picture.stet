// Puts the whole picture together, from back to front.
import browser

import ../rules/journey { Journey }
import ../story/places { Lane, Place }
import ./backdrop
import ./brush { Pen }
import ./camera { Camera }
import ./figure
import ./geometry { Point }
import ./motion { Motion }
import ./ridges
import ./robot
import ./trails

pub fn draw(pen: Pen, camera: Camera, journey: Journey, motion: Motion, pointed: Place?) {
  pen.line_cap = :round
  pen.line_join = :round
  backdrop.draw(pen, camera, motion.seconds)
  for lane in Lane.all { ridges.draw(pen, camera, lane) }
  trails.draw_track(pen, camera, journey, motion)
  if not motion.is_walking() {
    trails.draw_ways(pen, camera, journey, pointed, motion.seconds)
  }

  draw_robot(pen, camera, journey, motion)
  blend_into_page(pen, camera)
}

fn draw_robot(pen: Pen, camera: Camera, journey: Journey, motion: Motion) {
  figure.at(
    pen,
    camera.to_screen(motion.position()),
    camera.scale,
    () => robot.draw(pen, motion, journey.mind.memories.size, journey.mind.holds(:cell), 1.0),
  )
}

fn blend_into_page(pen: Pen, camera: Camera) {
  (top, bottom) = (Point(0.0, camera.height - 36.0), Point(0.0, camera.height))
  pen.fill_style = brush.fade(pen, top, bottom, "#0a0d1a00", "#0a0d1a")
  pen.fill_rect(0, top.y, camera.width, bottom.y - top.y)
}
