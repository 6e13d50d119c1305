// Puts the whole picture together, from back to front.
import browser

import ../story/places { Lane }
import ./backdrop
import ./brush { Pen }
import ./camera { Camera }
import ./ridges

pub fn draw(pen: Pen, camera: Camera, seconds: F64) {
  backdrop.draw(pen, camera, seconds)
  for lane in Lane.all { ridges.draw(pen, camera, lane) }
}
