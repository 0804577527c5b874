// The two faces of the plate: the paint, and the dark glass under it. Neither changes, so each is
// drawn ahead on a canvas of its own, and copied from there in every frame.
import browser
import random
import ../rules/geometry { Segment, Vector }
import ../rules/grid { edge_labels, margin, plate_width, squares_across }
import ./pen { Pen, cover_plate, draw_disc, draw_label, draw_lines, fit_to_plate }

pub data Surfaces { paint: HTMLCanvasElement, glass: HTMLCanvasElement }

pub fn Surfaces.new(pixels: Int) -> Surfaces {
  Surfaces { paint: surface(pixels, draw_paint), glass: surface(pixels, draw_glass) }
}

pub fn Surfaces.are_usable_at(self, pixels: Int) -> Bool {
  @paint.width == pixels and not @are_lost()
}

// A restart of the browser's graphics blanks every canvas, each in its own time. It also resets the
// pen, so a surface is lost if its pen is no longer fitted to the plate.
fn Surfaces.are_lost(self) -> Bool {
  [@paint, @glass].any(it => it.get_context("2d") is some(pen) and pen.get_transform().is_identity)
}

pub fn lay(pen: Pen, surface: HTMLCanvasElement) {
  pen.draw_image(surface, -margin, -margin, plate_width, plate_width)
}

fn surface(pixels: Int, draw: fn(Pen)) -> HTMLCanvasElement {
  canvas = document.create_element("canvas")
  canvas.width = pixels
  canvas.height = pixels
  if canvas.get_context("2d") is some(pen) {
    fit_to_plate(pen)
    draw(pen)
  }

  canvas
}

fn draw_paint(pen: Pen) {
  light = pen.create_radial_gradient(3, 2.5, 1, 4, 4, 7.5)
  light.add_color_stop(0, "#e4efe8")
  light.add_color_stop(1, "#bfd4cb")
  pen.fill_style = light
  cover_plate(pen)
  draw_brush_marks(pen)
  draw_grid(pen, "rgb(30 70 60 / 0.16)", "#4d6b63")
}

fn draw_brush_marks(pen: Pen) {
  var rng = random.new(7)
  for _ in 0..900 {
    start = Vector { x: rng.float() * 13.0 - 4.0, y: rng.float() * 11.0 - 1.0 }
    sweep = Vector { x: 1.0, y: -0.1 + 0.03 * rng.normal() } * (1.0 + 4.0 * rng.float())
    color = if rng.chance(0.5) { "rgb(255 255 255 / 0.09)" } else { "rgb(60 110 100 / 0.024)" }
    draw_lines(pen, [Segment { from: start, to: start + sweep }], color, 0.01 + 0.07 * rng.float())
  }
}

fn draw_glass(pen: Pen) {
  depth = pen.create_radial_gradient(4, 3.5, 0.5, 4, 4, 7)
  depth.add_color_stop(0, "#0d1830")
  depth.add_color_stop(1, "#04060f")
  pen.fill_style = depth
  cover_plate(pen)
  draw_grid(pen, "rgb(150 180 255 / 0.08)", "#6a7ca3")
}

fn draw_grid(pen: Pen, line_color: Str, ink: Str) {
  far = F64(squares_across)
  for i in 0..=squares_across {
    at = F64(i)
    column = Segment { from: Vector { x: at }, to: Vector { x: at, y: far } }
    row = Segment { from: Vector { y: at }, to: Vector { x: far, y: at } }
    draw_lines(pen, [column, row], line_color, 0.014)
    for j in 0..=squares_across { draw_disc(pen, Vector { x: at, y: F64(j) }, 0.04, ink) }
  }

  for (text, place) in edge_labels() { draw_label(pen, text, place, 0.23, ink) }
}
