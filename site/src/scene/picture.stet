// Puts the whole picture together, from back to front.
import browser

import ../rules/journey { Journey }
import ../story/places { Lane, Place }
import ./backdrop
import ./base
import ./brush { Pen }
import ./camera { Camera }
import ./figure
import ./geometry { Color, Point, mix }
import ./landmarks
import ./motion { Motion }
import ./ridges
import ./robot
import ./targets
import ./trails
import ./weather

pub fn draw(
  pen: Pen,
  camera: Camera,
  journey: Journey,
  frozen: Int,
  motion: Motion,
  pointed: Place?,
) {
  pen.line_cap = :round
  pen.line_join = :round
  backdrop.draw(pen, camera, motion.seconds)
  base.draw(pen, camera, motion.clarity(:place(:door)), motion.finale)
  for lane in Lane.all {
    ridges.draw(pen, camera, lane)
    for place in Place.all {
      if place.lane == lane and place != :door {
        draw_landmark(pen, camera, place, motion.clarity(:place(place)))
      }
    }
  }

  trails.draw_track(pen, camera, journey, motion)
  if not motion.is_walking() {
    trails.draw_ways(pen, camera, journey, pointed, motion.seconds)
  }

  draw_robot(pen, camera, journey, frozen, motion)
  weather.draw(pen, camera, motion.seconds, motion.finale.snowfall)
  blend_into_page(pen, camera)
}

// A landmark that means nothing to the robot has no clarity, and is little more than a silhouette.
fn draw_landmark(pen: Pen, camera: Camera, place: Place, clarity: F64) {
  (foot, scale) = targets.placement(camera, place)
  reach = 180.0 * camera.scale
  if foot.x < -reach or foot.x > camera.width + reach { return }
  haze = Color(0x5c3a5e).toward(Color(0x2c4166), camera.depth)
  figure.at(pen, foot, scale, () => {
    figure.draw(
      pen,
      landmarks.parts(place),
      haze: haze,
      tint: mix(0.82, 0.12 + 0.15 * camera.depth, clarity),
    )
    if place == :lamp {
      brush.glow(pen, Point(-6.0, -38.0), 60.0, Color(0xffd98a), 0.5)
    }
  })
}

fn draw_robot(pen: Pen, camera: Camera, journey: Journey, frozen: Int, motion: Motion) {
  has_cell = journey.mind.holds(:cell) and journey.ending != :warmth
  figure.at(
    pen,
    camera.to_screen(motion.position()),
    camera.figure_scale(),
    () => robot.draw(pen, motion, journey.mind.memories.size, frozen, has_cell),
  )
}

fn blend_into_page(pen: Pen, camera: Camera) {
  (top, bottom) = (Point(0.0, camera.height - 36.0), Point(0.0, camera.height))
  pen.fill_style = brush.fade(pen, top, bottom, "#0a0d1a00", "#0a0d1a")
  pen.fill_rect(0, top.y, camera.width, bottom.y - top.y)
}
