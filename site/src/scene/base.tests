// The windows are the only part of a landmark that isn't in its outlines.
test "every window is in the base's click area" {
  areas = landmarks.areas(:door, Point {}, 1.0)
  for (corner, count) in window_rows {
    last = corner + Point(F64(count - 1) * window_spacing, 0.0) + window_size
    expect areas.any(area => area.distance(corner) == 0.0 and area.distance(last) == 0.0)
  }
}
