// The plate with its paint gone, and the squeegee that takes it off.
import browser
import ../rules/brief { spot }
import ../rules/film { Film }
import ../rules/geometry { Segment, Vector }
import ../rules/grid { Point, margin, plate_width }
import ./marks { draw_mark }
import ./pen { Pen, draw_disc, draw_lines, draw_ring, trace_polygon }
import ./soap { draw_film }

pub data Bare { film: Film, pins: List<Vector>, found: List<Point> }

pub fn draw_bare(pen: Pen, bare: Bare, marks: [Point], seconds: F64) {
  // Every mark is drawn, as a ring if it found a pin, and so is every pin.
  claim every mark in marks {
    if bare.found.has(mark) {
      draw_ring(center: spot(mark)) called
    } else {
      draw_mark(point: mark) called
    }
  }

  claim every pin in bare.pins { draw_pin(at: pin) called }

  draw_film(pen, bare.film.walls, bare.film.junctions, seconds)
  for mark in marks {
    if bare.found.has(mark) {
      draw_disc(pen, mark.place(), 0.3, "rgb(80 240 160 / 0.16)")
      draw_ring(pen, mark.place(), 0.3, "#50f0a0", 0.045)
    } else {
      draw_mark(pen, mark)
    }
  }

  for pin in bare.pins { draw_pin(pen, pin) }
}

fn draw_pin(pen: Pen, at: Vector) {
  head = 0.16
  draw_disc(pen, at, head + 0.02, "#2a1c05")
  draw_disc(pen, at, head, "#b98a2e")
  draw_disc(pen, at - Vector { x: 0.02, y: 0.025 }, head * 0.72, "#ecc568")
  draw_disc(pen, at - Vector { x: 0.05, y: 0.06 }, head * 0.28, "#fff8e0")
}

// The squeegee's blade leans a little, and crosses from left to right as `progress` goes to 1.
pub fn blade_at(progress: F64) -> Segment {
  eased = progress * progress * (3.0 - 2.0 * progress)
  x = -margin - 0.5 + eased * (plate_width + 3.5)
  Segment { from: Vector { x, y: -2.0 }, to: Vector { x: x - 2.0, y: plate_width } }
}

// Lets the pen draw only where the blade has been.
pub fn clip_behind(pen: Pen, blade: Segment) {
  back = Vector { x: -2.0 * plate_width }
  pen.begin_path()
  trace_polygon(pen, [blade.from, blade.to, blade.to + back, blade.from + back])
  pen.clip()
}

// These run along the blade: its shadow, the paint that it has heaped up, its rubber, and its
// brass.
const blade_strips = [
  (0.2, 0.5, "rgb(20 50 45 / 0.2)"),
  (0.12, 0.24, "#f3faf6"),
  (-0.03, 0.12, "#15181c"),
  (-0.2, 0.24, "#a9843c"),
  (-0.23, 0.06, "#f0d896"),
]

pub fn draw_squeegee(pen: Pen, blade: Segment) {
  for (offset, width, color) in blade_strips {
    shift = Vector { x: offset }
    draw_lines(pen, [Segment { from: blade.from + shift, to: blade.to + shift }], color, width)
  }
}
