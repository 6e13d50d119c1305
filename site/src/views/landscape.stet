// The canvas, and the loop that paints it.
import browser

import ../game
import ../rules/labels
import ../scene/brush { Pen }
import ../scene/camera { Camera }
import ../scene/captions { Caption }
import ../scene/geometry { Point }
import ../scene/motion { Motion }
import ../scene/picture
import ../scene/targets { Targets }
import ../story/places { Place }

pub var shows_overview = false

// Where things were in the latest frame, by which a click is matched to a place.
var painted: Targets? = none
var pointed: Place? = none

live can_go = @pointed is some(place) and game.journey.allows(:go(place))

live labeled = labels.subjects.filter_map(
  subject => labels.label(game.journey, subject)
    .map(text => Caption { subject, text, is_doomed: game.forecast.lost_labels.has(subject) })
)

// A screen reader gets the labels that are about the robot's own route, and the scenery's.
live description = {
  route = game.journey.route()
  named = @labeled.filter(caption => if caption.subject is :place(place) {
    place == :door or route.has(place)
  } else {
    true
  })

  if named.is_empty() {
    "Nothing in it has a label."
  } else {
    "Its labels: {named.map(caption => caption.text).join(", ")}."
  }
}

pub fn toggle_overview() { @shows_overview = not @shows_overview }

// Lights up the trail to a place.
pub fn point_to(place: Place?) { @pointed = place }

// A button that's taken away doesn't hear the pointer or the focus leave it.
task stop_pointing {
  restart on game.journey.place, game.selected

  @pointed = none
}

fn way_under(event: PointerEvent) -> Place? {
  (try @painted).place_at(Point(event.x, event.y), game.journey.ways_down())
}

pub view Landscape() {
  // Each way down also has a button, so the keyboard has no need of these handlers.
  <div
    class="landscape"
    role="presentation"
    class.can-go={@can_go}
    on.pointermove={point_to(way_under(event))}
    on.pointerleave={point_to(none)}
    on.click={if way_under(event) is some(place) { game.play(:go(place)) }}
  >
    <canvas
      role="img"
      aria-label="A robot in a crater. {@description}"
      on.mount={await animate(element)}
    ></canvas>
  </div>
}

fn animate(canvas: HTMLCanvasElement) {
  pen = canvas.get_context("2d") else return
  header = document.element("header#title")
  var motion = Motion(game.journey), last_frame = await Window.next_frame()
  loop {
    now = await Window.next_frame()
    advance(edit motion, (now - last_frame) / 1000.0)
    last_frame = now
    (width, height) = fit(canvas, pen)
    camera = Camera(width, height, motion.depth(), motion.overview)
    picture.draw(pen, camera, game.journey, game.frozen, motion, @pointed)
    ceiling = F64(header.offset_top + header.offset_height)
    areas = captions.draw(pen, camera, motion, @labeled, game.journey.route(), ceiling)
    @painted = Targets { pen, camera, captions: areas }
  }
}

// For someone who has asked for less motion, nothing drifts, and each change is over in one frame.
fn advance(edit motion: Motion, seconds: F64) {
  is_still = Window.matches_media("(prefers-reduced-motion: reduce)")
  step = if is_still { 60.0 } else { seconds }
  motion.follow(game.journey, step)
  motion.zoom(@shows_overview, step)
  if not is_still { motion.seconds += seconds }
}

// Gives the canvas a pixel for each of the screen's, and returns its size in CSS pixels.
fn fit(canvas: HTMLCanvasElement, pen: Pen) -> (F64, F64) {
  (width, height) = (max(F64(canvas.client_width), 1.0), max(F64(canvas.client_height), 1.0))
  density = min(window.device_pixel_ratio, 2.0)
  across = (width * density).to_int_clamped(1, 8192)
  down = (height * density).to_int_clamped(1, 8192)
  if canvas.width != across { canvas.width = across }
  if canvas.height != down { canvas.height = down }
  pen.set_transform(F64(across) / width, 0, 0, F64(down) / height, 0, 0)
  (width, height)
}
