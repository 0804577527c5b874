// Another answer. It's solid purple with diamonds for pins, where the player's is dashed and red.
import browser
import ../rules/geometry { Vector }
import ../rules/grid { Point, Square }
import ../rules/look_alike { LookAlike }
import ./pen { Pen, draw_disc, draw_lines, draw_ring, stroke_with, trace_polygon }

const ink = "#8420b8"

// This goes under the player's film, which shows along it wherever the two agree.
pub fn draw_look_alike(pen: Pen, look_alike: LookAlike) {
  // Every square that tells the films apart is outlined, and no other.
  claim every telling in look_alike.telling { draw_outline(square: telling) called }
  claim before draw_outline(_, drawn) { look_alike.telling.has(drawn) }
  claim every pin in look_alike.pins { draw_diamond(point: pin) called }

  for square in look_alike.telling { draw_outline(pen, square) }
  draw_lines(pen, look_alike.film.walls, "rgb(255 255 255 / 0.8)", 0.15)
  draw_lines(pen, look_alike.film.walls, ink, 0.1)
  for pin in look_alike.pins { draw_diamond(pen, pin) }
}

// It's a little inside the square, so that two neighbors each have their own.
fn draw_outline(pen: Pen, square: Square) {
  corners = [(-0.44, -0.44), (0.44, -0.44), (0.44, 0.44), (-0.44, 0.44)]
  pen.begin_path()
  trace_polygon(pen, corners.map(((x, y)) => square.center() + Vector { x, y }))
  pen.fill_style = "rgb(132 32 184 / 0.1)"
  pen.fill()
  stroke_with(pen, ink, 0.035)
}

// Its ring shows round a mark on the same point, and is small enough that a press on it is safe.
fn draw_diamond(pen: Pen, point: Point) {
  corners = [(0.0, -0.17), (0.17, 0.0), (0.0, 0.17), (-0.17, 0.0)]
  draw_disc(pen, point.place(), 0.25, "#fff")
  draw_ring(pen, point.place(), 0.25, ink, 0.055)
  pen.begin_path()
  trace_polygon(pen, corners.map(((x, y)) => point.place() + Vector { x, y }))
  pen.fill_style = ink
  pen.fill()
}
