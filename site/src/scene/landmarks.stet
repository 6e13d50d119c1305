// What stands at each place.
import ../story/places { Place }
import ./figure { Part }
import ./geometry { Area, Point }

// What a landmark covers when it's drawn standing on `foot`.
pub fn areas(place: Place, foot: Point, scale: F64) -> List<Area> {
  (left, right, height) = extent(place)
  corners = [(Point(left, -height), Point(right, 5.0))] + overhangs(place)
  corners.map(((from, to)) => Area { from: foot + from * scale, to: foot + to * scale })
}

// Its left edge, its right edge and its height.
table extent(place: Place) -> (F64, F64, F64) {
  :rim        => (-150.0, 28.0, 66.0)
  :mast       => (-38.0, 52.0, 109.0)
  :cairn      => (-24.0, 25.0, 64.0)
  :pod        => (-32.0, 62.0, 53.0)
  :tracks     => (-52.0, 58.0, 34.0)
  :bench      => (-34.0, 45.0, 40.0)
  :overlook   => (-39.0, 54.0, 50.0)
  :gully      => (-42.0, 58.0, 56.0)
  :dish       => (-42.0, 40.0, 102.0)
  :signpost   => (-20.0, 34.0, 60.0)
  :tent       => (-38.0, 68.0, 56.0)
  :pipeline   => (-40.0, 90.0, 45.0)
  :ice        => (-34.0, 46.0, 62.0)
  :geyser     => (-36.0, 40.0, 170.0)
  :panels     => (-42.0, 71.0, 43.0)
  :greenhouse => (-43.0, 55.0, 54.0)
  :pad        => (-44.0, 58.0, 106.0)
  :crates     => (-36.0, 55.0, 51.0)
  :rover      => (-38.0, 46.0, 56.0)
  :furnace    => (-38.0, 70.0, 96.0)
  :lamp       => (-15.0, 20.0, 54.0)
  :vent       => (-40.0, 29.0, 58.0)
  :door       => (-36.0, 318.0, 150.0)
}

// The corners of whatever runs downhill from its foot. One box around the pipe would be mostly bare
// ground.
table overhangs(place: Place) -> List<(Point, Point)> {
  :tracks   => [(Point(-52.0, 5.0), Point(58.0, 13.0))]
  :pipeline => [
    (Point(72.0, -3.0), Point(115.0, 31.0)),
    (Point(105.0, 16.0), Point(145.0, 53.0)),
    (Point(135.0, 38.0), Point(170.0, 64.0)),
  ]
  else      => []
}

pub table parts(place: Place) -> List<Part> {
  :rim        => [
    (:stone, "M-150 12L-142 -8L-126 -12L-114 8Z M4 3L10 -8L22 -6L28 3Z"),
    (:strut, "M-134 -10L-137 -66"),
    (:rust, "M-137 -66L-110 -60L-120 -55L-112 -49L-136 -48Z"),
    (:hull, "M-108 10L-103 4L-98 9Z M-26 8L-22 3L-18 9Z"),
  ]
  :mast       => [
    (
      :wire,
      "M14 -70L-38 2M26 -96Q30 -30 52 2M-8 0L12 -16L-1 -24L17 -38L6 -47L21 -60L14 -70L25 -80",
    ),
    (:strut, "M-9 2L24 -102L28 -100L9 2M12 -94L40 -84"),
    (:hull, "M-30 3V-13H-12V3Z M34 -96Q48 -86 34 -72Z"),
    (:rust, "M23 -105a4 4 0 1 0 0 -0.1 M-27 -9H-15V-6H-27Z"),
  ]
  :cairn      => [
    (:stone, "M-24 3L-21 -10L20 -12L25 3Z M-13 -23L-10 -33L10 -34L14 -25Z"),
    (:shade, "M-19 -11L-15 -22L15 -24L18 -13Z M-8 -34L-5 -41H6L8 -35Z"),
    (:hull, "M-4 -45L-11 -54L-8 -56L-5 -53V-62H-2V-56L-1 -64H2V-56L4 -62L7 -61L5 -45Z"),
    (:rust, "M-5 -41V-47H6V-41Z"),
  ]
  :pod        => [
    (:wire, "M2 -52Q18 -30 34 -18M2 -52Q30 -34 50 -12"),
    (:rust, "M18 3Q24 -24 38 -18Q54 -22 62 5Z"),
    (:hull, "M-32 3L-12 -50L8 -53L24 3Z M34 4Q34 -12 38 -18Q46 -10 46 4Z"),
    (:shade, "M8 -53L24 3H10L2 -52Z"),
    (:dark, "M-17 -6L-11 -30H2L4 -6Z"),
    (:lamp, "M-10 -9V-20H-3V-9Z"),
  ]
  :tracks     => [
    (:stone, "M-52 4Q-20 -12 8 -8Q40 -6 58 6Q10 20 -52 4"),
    (:hull, "M-30 -1h7v3h-7Z M-17 -5h7v3h-7Z M-4 -2h7v3h-7Z M9 -5h7v3h-7Z M22 -1h7v3h-7Z"),
    (:pencil, "M-36 6Q0 4 42 6M-26 9Q0 8 30 10"),
    (:wire, "M36 0V-34"),
    (:rust, "M36 -34L52 -29L36 -23Z"),
  ]
  :bench      => [
    (:stone, "M-28 3L-25 -14H-12L-9 3Z M12 3L15 -14H27L31 3Z"),
    (:strut, "M-22 -16V-40M24 -16V-40"),
    (:rust, "M-34 -14V-19H36V-14Z M-30 -27V-32H32V-27Z M-30 -35V-40H32V-35Z"),
    (:hull, "M38 3V-13H45V3Z"),
  ]
  :overlook   => [
    (:wire, "M22 2V-22M38 2V-22M54 3V-22M22 -22H54M22 -11H54"),
    (:strut, "M-14 -38L-30 2M-14 -38V3M-14 -38L2 2"),
    (:hull, "M-38 -50L10 -43L7 -29L-39 -44Z"),
    (:rust, "M8 -45L16 -43L13 -26L5 -28Z"),
  ]
  :gully      => [
    (:stone, "M8 3L18 -34L36 -42L54 -14L58 5Z M-42 3L-36 -12L-24 -9L-20 3Z"),
    (:shade, "M-22 3L-14 -28L12 -20L8 3Z"),
    (:hull, "M-6 -30L1 -44L20 -34Q24 -25 14 -20Z"),
    (:blue, "M-20 -6L-19 -10L9 -3L8 1Z"),
    (:dark, "M7 -29a5 5 0 1 0 0 -0.1 M-10 -21L6 -16L4 -9L-12 -13Z"),
    (:wire, "M4 -43L8 -56"),
  ]
  :dish       => [
    (:strut, "M-18 2L0 -46L18 2M-11 -16H11"),
    (:hull, "M-42 -52Q8 -18 22 -96Z"),
    (:shade, "M-42 -52Q-2 -58 22 -96Q-22 -88 -42 -52"),
    (:wire, "M-36 -56L-26 -98L16 -92"),
    (:rust, "M-30 -98a4 4 0 1 0 0 -0.1 M22 3V-14H40V3Z"),
  ]
  :signpost   => [
    (:strut, "M0 2L2 -60"),
    (:hull, "M-20 -57L24 -55L34 -47L23 -41L-20 -43Z"),
    (:rust, "M-16 -34L22 -38L23 -26L-15 -22Z"),
    (:pencil, "M-13 -50L8 -49M13 -49H20M-10 -28L-1 -29M3 -30L17 -32"),
    (:stone, "M-13 3L-7 -7L7 -8L14 3Z"),
  ]
  :tent       => [
    (:rust, "M-8 -48L30 -42L56 3H-8Z"),
    (:hull, "M-38 3L-8 -48L22 3Z"),
    (:dark, "M-20 3L-8 -32L4 3Z"),
    (:wire, "M-8 -48V-56M30 -42L68 6"),
    (:snow, "M-13 3L-14 -6H-5L-6 3Z"),
  ]
  :pipeline   => [
    (:strut, "M-14 -18V2M34 -18V2M84 0V18"),
    (:shade, "M-40 3V-18Q-40 -30 -28 -30H52L170 58L160 64L48 -18H-28V3Z"),
    (:hull, "M-18 -33h5v18h-5Z M31 -33h5v18h-5Z M7 -30v-10h4v10Z"),
    (:rust, "M-3 -40v-5h24v5Z"),
    (:snow, "M0 -18l2 10l2 -10Z M14 -18l2 6l2 -6Z"),
  ]
  :ice        => [
    (:blue, "M-34 3L-30 -44L-14 -62L4 -48L20 -58L40 -30L46 3Z"),
    (
      :glass,
      "M-34 3L-30 -44L-14 -62L-2 3Z M4 -48L20 -58L40 -30L46 3H22Z M-34 3L-14 -62L4 -48L22 3Z",
    ),
    (:snow, "M-30 -44L-14 -62L-20 -42Z M20 -58L40 -30L24 -42Z"),
    (:glass, "M-14 -4V-24H10V-4Z M-13 -27V-39H6V-27Z"),
    (:lamp, "M-11 -33a2.5 2.5 0 1 0 0 -0.1"),
  ]
  :geyser     => [
    (:glass, "M-3 -16Q-6 -100 -34 -150Q-10 -186 8 -160Q34 -176 40 -144Q8 -100 5 -16Z"),
    (:glass, "M-1 -16Q0 -90 -12 -136Q4 -152 18 -132Q4 -90 3 -16Z"),
    (:stone, "M-36 3L-10 -20H12L40 3Z"),
    (:snow, "M-18 -13L-10 -20H12L21 -12L10 -14L3 -7L-5 -14Z"),
  ]
  :panels     => [
    (:strut, "M-24 -14V2M12 -14V2M48 -14V3"),
    (:blue, "M-42 -10L-30 -40H-2L-12 -10Z M-6 -10L6 -40H34L24 -10Z M30 -10L42 -40H70L60 -10Z"),
    (:snow, "M-36 -24L-30 -43H-1L-9 -19L-18 -26L-26 -20Z M0 -24L6 -43H35L27 -22L16 -18Z"),
    (:snow, "M34 -19L42 -43H71L64 -24L54 -20L46 -25Z"),
  ]
  :greenhouse => [
    (:glass, "M-40 0A46 54 0 0 1 52 0Z"),
    (:wire, "M-40 0A46 54 0 0 1 52 0M-18 0Q-18 -44 6 -54Q30 -44 30 0M-33 -28H45"),
    (:leaf, "M5 -8V-20Q-6 -20 -6 -29Q4 -30 6 -22Q8 -36 19 -34Q18 -22 7 -20V-8Z"),
    (:rust, "M-4 0L-1 -12H13L16 0Z"),
    (:hull, "M-43 4V-2H55V4Z"),
  ]
  :pad        => [
    (:wire, "M28 -6L44 -24L28 -42L44 -60L28 -78L44 -96M-6 -80Q-10 -50 -2 -40"),
    (:strut, "M28 -6V-98H44V-6M28 -80H-6"),
    (:shade, "M-44 4L-38 -7H52L58 4Z"),
    (:dark, "M-28 -7L-18 -2L-12 -4L-6 2L1 -4L8 -2L16 -7Z"),
    (:rust, "M26 -98V-106H46V-98Z"),
  ]
  :crates     => [
    (:shade, "M2 3V-24H36V3Z M40 3L52 -22L55 -20L44 3Z"),
    (:hull, "M-36 3V-28H0V3Z"),
    (:rust, "M-16 -29V-51H14V-25H1V-29Z"),
    (
      :pencil,
      "M-26 -17V-8L-29 -2M-26 -8L-23 -2M-26 -14L-15 -9M-15 -12h8v9h-8ZM-28.5 -20a2.5 2.5 0 1 0 0 -0.1",
    ),
    (:pencil, "M6 -20L32 -1M32 -20L6 -1M-12 -44H10"),
  ]
  :rover      => [
    (:hull, "M-38 -12V-24L-24 -44H8L12 -30H46V-12Z"),
    (:blue, "M-32 -26L-22 -40H-6V-26Z"),
    (:rust, "M-38 -16V-20H46V-16Z"),
    (:stone, "M-33 -7a10 10 0 1 0 0 -0.1 M-5 -7a10 10 0 1 0 0 -0.1 M22 -7a10 10 0 1 0 0 -0.1"),
    (:snow, "M-20 -37L-11 -38L-10 -27L-19 -26Z"),
    (:wire, "M38 -30L42 -56"),
  ]
  :furnace    => [
    (:shade, "M16 -40V-96H30V-40Z M36 -14H70V3H62V-6H36Z"),
    (:hull, "M-32 3V-42Q4 -66 40 -42V3Z"),
    (:rust, "M16 -80V-88H30V-80Z M-20 -32L-38 -37V-3L-20 -8Z"),
    (:dark, "M-20 -8V-32H4V-8Z"),
    (:pencil, "M14 -30H32M14 -24H32M14 -18H32"),
  ]
  :lamp       => [
    (:strut, "M8 2V-46Q8 -56 -6 -52"),
    (:stone, "M-3 3L2 -6H14L20 3Z"),
    (:lamp, "M-12 -44H0L-1 -31H-11Z"),
    (:rust, "M-15 -44L-6 -52L3 -44Z M-12 -31H0V-28H-12Z"),
  ]
  :vent       => [
    (:shade, "M8 3V-26Q8 -30 2 -30H-10V-46H4Q24 -46 24 -26V3Z"),
    (:hull, "M-14 -27V-49H-8V-27Z M3 3V-4H29V3Z"),
    (:snow, "M-13 -27l2 11l2 -11Z M-4 -30l2 7l2 -7Z"),
    (:glass, "M-16 -38Q-34 -32 -40 -48Q-38 -64 -26 -56Q-26 -44 -16 -38"),
  ]
  :door       => [
    (:wire, "M150 -100V-150M141 -138H159M144 -128H156"),
    (:shade, "M128 4V-92Q150 -112 172 -92V4Z M160 4V-38H250V4Z"),
    (:hull, "M10 4V-40A64 62 0 0 1 138 -40V4Z M226 4V-24A46 46 0 0 1 318 -24V4Z"),
    (:snow, "M26 -81Q74 -126 122 -81Q102 -90 90 -84Q70 -92 56 -84Q40 -88 26 -81"),
    (:rust, "M10 -4V-10H138V-4Z M226 -4V-10H318V-4Z"),
    (:shade, "M-30 4V-54Q-30 -64 -20 -64H14Q24 -64 24 -54V4Z"),
    (:dark, "M-19 0V-46Q-19 -54 -11 -54H5Q13 -54 13 -46V0Z"),
    (:hull, "M-36 7V0H28V7Z"),
  ]
}
