// Finding things in the picture and clicking on them, for the page's tests to share.
import test_tabs { BrowserTab, css }

import ./scene/camera { Camera }
import ./scene/geometry { Point }

// The page's camera, once it has come to rest. The page measures its canvas in whole pixels.
pub fn camera_at(tab: BrowserTab, ledge: Int, is_overview: Bool = false) -> Camera {
  box = tab.bounding_box(css("canvas"))
  overview = if is_overview { 1.0 } else { 0.0 }
  Camera(box.width.round(), box.height.round(), F64(ledge) / 9.0, overview)
}

// The spot is in pixels from the canvas's top left corner.
pub fn click_canvas(tab: BrowserTab, spot: Point) {
  tab.point_at(css("canvas"), spot.x, spot.y)
  tab.pointer_down()
  tab.pointer_up()
}
