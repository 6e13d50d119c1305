// The canvas, and the loop that paints it.
import browser

import ../game
import ../scene/brush { Pen }
import ../scene/camera { Camera }
import ../scene/motion { Motion }
import ../scene/picture

pub view Landscape() {
  <canvas role="img" aria-label="The crater." on.mount={await animate(element)}></canvas>
}

fn animate(canvas: HTMLCanvasElement) {
  pen = canvas.get_context("2d") else return
  var motion = Motion(game.journey), last_frame = await Window.next_frame()
  loop {
    now = await Window.next_frame()
    motion.follow(game.journey, (now - last_frame) / 1000.0)
    last_frame = now
    (width, height) = fit(canvas, pen)
    picture.draw(pen, Camera(width, height, motion.depth()), game.journey, motion, none)
  }
}

// Gives the canvas a pixel for each of the screen's, and returns its size in CSS pixels.
fn fit(canvas: HTMLCanvasElement, pen: Pen) -> (F64, F64) {
  (width, height) = (max(F64(canvas.client_width), 1.0), max(F64(canvas.client_height), 1.0))
  density = min(window.device_pixel_ratio, 2.0)
  across = (width * density).to_int_clamped(1, 8192)
  down = (height * density).to_int_clamped(1, 8192)
  if canvas.width != across { canvas.width = across }
  if canvas.height != down { canvas.height = down }
  pen.set_transform(F64(across) / width, 0, 0, F64(down) / height, 0, 0)
  (width, height)
}
