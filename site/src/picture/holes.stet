// The peepholes, with their chipped edges.
import browser
import math { tau }
import ../rules/geometry { Segment, bearing }
import ../rules/peephole { Sight, radius }
import ./outline { chips_of, outline }
import ./pen { Pen, draw_lines, stroke_with, trace_polygon }
import ./soap { draw_film }
import ./surfaces { lay }

// `openness` goes from 0 to 1 while the hole is being scratched.
pub data Hole { sight: Sight, openness: F64 }

pub fn draw_holes(pen: Pen, holes: [Hole], glass: HTMLCanvasElement, seconds: F64) {
  // All the edges go first, so that two holes that overlap have none between them.
  for hole in holes { draw_edge(pen, hole) }
  for hole in holes {
    pen.save()
    trace_outline(pen, hole)
    pen.clip()
    lay(pen, glass)
    draw_film(pen, hole.sight.pieces, hole.sight.junctions, seconds)
    pen.restore()
  }
}

fn trace_outline(pen: Pen, hole: Hole) {
  pen.begin_path()
  trace_polygon(pen, outline(hole.sight.square, hole.openness))
}

fn draw_edge(pen: Pen, hole: Hole) {
  var rng = chips_of(hole.sight.square)
  center = hole.sight.square.center()
  scuffs = List.filled_by(22, _ => {
    angle = rng.float() * tau
    from = center + bearing(angle) * radius * hole.openness
    Segment { from, to: from + bearing(angle + 1.25) * (0.08 + 0.16 * rng.float()) }
  })

  draw_lines(pen, scuffs, "rgb(25 50 50 / 0.3)", 0.01)
  trace_outline(pen, hole)
  stroke_with(pen, "rgb(30 70 60 / 0.16)", 0.13)
  stroke_with(pen, "#f8fffb", 0.06)
}
