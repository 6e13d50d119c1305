// Where the labels go, once the picture has come to rest.
import ../rules/journey { Journey, Move, replay }

// The title and the toolbar cover this much of the picture on a touch screen.
const header_height = 48.0

// A letter is about this wide for its size in the narrowest of the page's fonts.
const narrow = 0.43

// The picture in a window of 667 by 375, and in one of 320 by 568.
const sideways = Point(334.0, 317.0)
const upright = Point(320.0, 243.0)

data Still { camera: Camera, areas: Map<Subject, Area> }

fn at_rest(journey: Journey, canvas: Point, is_overview: Bool, letter: F64 = narrow) -> Still {
  var motion = Motion(journey)
  motion.zoom(is_overview, 60.0)
  camera = Camera(canvas.x, canvas.y, motion.depth(), motion.overview)
  var widths = Map<Subject, F64>()
  for subject in labels.subjects {
    text = labels.label(journey, subject) else continue
    widths[subject] = F64(text.size) * letter * type_size(camera).round()
  }

  Still { camera, areas: arrange(camera, motion, widths, journey.route()) }
}

fn Still.is_whole(self, subject: Subject) -> Bool {
  area = @areas.get(subject) else return false
  0.0 <= area.from.x
    and area.to.x <= @camera.width
    and header_height <= area.from.y
    and area.to.y <= @camera.height
}

const to_the_front_path: List<Move> = [
  :go(:mast), :let_pass, :go(:tracks), :let_pass, :go(:overlook), :let_pass, :go(:signpost),
  :let_pass, :go(:pipeline), :let_pass, :go(:panels), :let_pass, :go(:crates), :keep, :go(:lamp),
  :keep,
]

test "on a phone, the overview has the labels of the last two ledges" {
  canvas = each(sideways, upright)
  both = at_rest(replay(to_the_front_path), canvas, true)
  expect both.is_whole(:place(:crates)) and both.is_whole(:place(:lamp))
  one = at_rest(replay(to_the_front_path + [:erase(:drawing)]), canvas, true)
  expect not one.areas.has(:place(:crates))
  expect one.areas[:place(:lamp)] == both.areas[:place(:lamp)]
}
