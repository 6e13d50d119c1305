import test_tabs { css, open_tab, wait }

with test_tabs

test "the canvas shows a sunrise over dark ground" {
  tab = open_tab("/")
  wait(100ms)
  box = tab.bounding_box(css("canvas"))
  sun_y = box.height - 371.0 * min(box.width / 760.0, box.height / 530.0)
  expect tab.color_at(css("canvas"), box.width * 0.53, sun_y).r > 220
  expect tab.color_at(css("canvas"), 20.0, box.height - 20.0).r < 60
}
