// Paints the labels. One that's lost turns to dust at once, so a forgotten name is never shown.
import browser

import ../rules/labels { Subject }
import ../story/places { Place }
import ./brush { Pen }
import ./camera { Camera }
import ./geometry { Area, Point, ease, scatter }
import ./motion { Motion }
import ./spacing
import ./spots { hangs_below, pin_point, type_size }
import ./subjects

pub data Caption { subject: Subject, text: Text, is_doomed: Bool }

// Returns the area that each caption covers. None goes above `ceiling`, where the toolbar is.
pub fn draw(
  pen: Pen,
  camera: Camera,
  motion: Motion,
  captions: [Caption],
  route: [Place],
  ceiling: F64,
) -> Map<Subject, Area> {
  claim before brush.write(_, text, _) {
    any caption in captions { caption.text == text }
  }

  pen.save()
  pen.text_align = :center
  pen.text_baseline = :middle
  size = type_size(camera)
  pen.font = "italic {size.round()}px 'Iowan Old Style', 'Palatino Linotype', Georgia, 'Liberation Serif', serif"
  widths = Map.of(captions, caption => (caption.subject, pen.measure_text(caption.text).width))
  best_spots = subjects.in_picture(camera, motion, route)
  areas = spacing.arrange(camera, motion, best_spots, widths, ceiling)

  // A label has a pin if it hangs, or has left its spot. The pins go first, so none is over a word.
  for subject, spot in best_spots {
    thing = pin_point(camera, motion, subject)
    if areas.get(subject) is some(area) {
      if hangs_below(subject, motion) or area.distance(spot) > size * 0.4 {
        draw_pin(pen, thing, area.nearest(thing))
      }
    } else if hangs_below(subject, motion) {
      draw_pin(pen, thing, spot - Point(0.0, size * 0.7))
    }
  }

  for subject, spot in best_spots {
    pen.global_alpha = motion.clarity(subject)
    if captions.first_where(caption => caption.subject == subject) is some(caption) {
      draw_text(pen, caption, areas[subject])
    } else if motion.clarity(subject) > 0.0 {
      draw_dust(pen, spot, 1.0 - motion.clarity(subject))
    }
  }

  pen.restore()
  areas
}

fn draw_pin(pen: Pen, from: Point, to: Point) {
  pen.global_alpha = 0.5
  brush.stroke_line(pen, [from, to], 1.0, "#fbeeda")
  brush.disc(pen, to, 2.0, "#fbeeda")
}

fn draw_text(pen: Pen, caption: Caption, area: Area) {
  pen.fill_style = "rgb(10 13 26 / 0.55)"
  pen.begin_path()
  pen.round_rect(area.from.x, area.from.y, area.size().x, area.size().y, 4.0)
  pen.fill()
  pen.fill_style = if caption.is_doomed { "#ff8a78" } else { "#fbeeda" }
  brush.write(pen, caption.text, area.middle() + Point(0.0, 0.5))
}

fn draw_dust(pen: Pen, spot: Point, age: F64) {
  pen.fill_style = "#ffb9a0"
  for mote in 0..46 {
    start = Point(scatter(mote, 1) * 76.0 - 38.0, scatter(mote, 2) * 12.0 - 6.0)
    drift = Point(scatter(mote, 3) * 50.0 - 10.0, scatter(mote, 4) * -60.0)
    at = spot + start + drift * ease(age)
    pen.fill_rect(at.x, at.y, 1.8, 1.8)
  }
}
