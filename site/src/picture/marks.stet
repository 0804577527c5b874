// The player's marks, the film that they'd hold, and a ghost of the next move.
import browser
import ../rules/film { Film }
import ../rules/game { Move }
import ../rules/geometry { Segment, Vector }
import ../rules/grid { Point }
import ../rules/peephole { radius }
import ./pen { Pen, draw_disc, draw_lines, draw_ring }

const mark_ink = "#d92b4b"

pub fn draw_mark(pen: Pen, point: Point) {
  center = point.place()
  cross = [Vector { x: 0.085, y: 0.085 }, Vector { x: 0.085, y: -0.085 }].map(arm => Segment {
    from: center - arm,
    to: center + arm,
  })

  draw_disc(pen, center + Vector { y: 0.035 }, 0.245, "rgb(0 0 0 / 0.22)")
  draw_disc(pen, center, 0.225, mark_ink)
  draw_lines(pen, cross, "#fff", 0.05)
}

pub fn draw_sketch(pen: Pen, film: Film) {
  pen.set_line_dash([0.13, 0.12])
  draw_lines(pen, film.walls, mark_ink, 0.045)
  pen.set_line_dash(List<F64>())
  for junction in film.junctions { draw_disc(pen, junction, 0.05, mark_ink) }
}

pub fn draw_preview(pen: Pen, move: Move) {
  match move {
    :scratch(square) => {
      draw_disc(pen, square.center(), radius, "rgb(13 24 48 / 0.13)")
      pen.set_line_dash([0.08, 0.077])
      draw_ring(pen, square.center(), radius, "#24413c", 0.022)
      pen.set_line_dash(List<F64>())
    }
    :mark(point) => {
      draw_disc(pen, point.place(), 0.225, "rgb(217 43 75 / 0.3)")
      draw_ring(pen, point.place(), 0.225, mark_ink, 0.025)
    }
    :unmark(point) => draw_ring(pen, point.place(), 0.31, mark_ink, 0.025)
    :wipe => {}
  }
}

pub fn draw_cursor(pen: Pen, place: Vector) {
  ways = [Vector { x: 1.0 }, Vector { y: 1.0 }, Vector { x: -1.0 }, Vector { y: -1.0 }]
  ticks = ways.map(way => Segment { from: place + way * 0.28, to: place + way * 0.42 })
  draw_lines(pen, ticks, "#fff", 0.09)
  draw_lines(pen, ticks, "#16302c", 0.04)
}
