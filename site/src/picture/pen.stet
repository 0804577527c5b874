// Short ways to draw on the canvas, in the grid's units.
import browser
import math { tau }
import ../rules/geometry { Segment, Vector }
import ../rules/grid { margin, plate_width }

pub type Pen = CanvasRenderingContext2D

// Makes the plate fill the pen's canvas.
pub fn fit_to_plate(pen: Pen) {
  scale = F64(pen.canvas.width) / plate_width
  pen.set_transform(scale, 0, 0, scale, margin * scale, margin * scale)
  pen.line_cap = :round
  pen.line_join = :round
}

pub fn clear_plate(pen: Pen) { pen.clear_rect(-margin, -margin, plate_width, plate_width) }
pub fn cover_plate(pen: Pen) { pen.fill_rect(-margin, -margin, plate_width, plate_width) }

pub fn trace_line(pen: Pen, segment: Segment) {
  pen.move_to(segment.from.x, segment.from.y)
  pen.line_to(segment.to.x, segment.to.y)
}

pub fn trace_circle(pen: Pen, center: Vector, radius: F64) {
  pen.move_to(center.x + radius, center.y)
  pen.arc(center.x, center.y, radius, 0, tau)
}

pub fn trace_polygon(pen: Pen, corners: [Vector]) {
  for i, corner in corners {
    if i == 0 { pen.move_to(corner.x, corner.y) } else { pen.line_to(corner.x, corner.y) }
  }

  pen.close_path()
}

pub fn stroke_with(pen: Pen, color: Str, width: F64) {
  pen.stroke_style = color
  pen.line_width = width
  pen.stroke()
}

pub fn draw_lines(pen: Pen, segments: [Segment], color: Str, width: F64) {
  pen.begin_path()
  for segment in segments { trace_line(pen, segment) }
  stroke_with(pen, color, width)
}

pub fn draw_disc(pen: Pen, center: Vector, radius: F64, color: Str) {
  pen.begin_path()
  trace_circle(pen, center, radius)
  pen.fill_style = color
  pen.fill()
}

pub fn draw_ring(pen: Pen, center: Vector, radius: F64, color: Str, width: F64) {
  pen.begin_path()
  trace_circle(pen, center, radius)
  stroke_with(pen, color, width)
}

// Browsers draw very small fonts badly, so this sets the text large and scales it down.
pub fn draw_label(pen: Pen, text: Str, center: Vector, height: F64, color: Str) {
  pen.save()
  pen.translate(center.x, center.y)
  pen.scale(height / 40.0, height / 40.0)
  pen.font = "600 40px system-ui, sans-serif"
  pen.text_align = :center
  pen.text_baseline = :middle
  pen.fill_style = color
  pen.fill_text(text, 0, 0)
  pen.restore()
}
