// The suggested square gets a green target, where a look-alike's squares have purple outlines.
import ../rules/grid { Square }
import ./pen { Pen, draw_disc, draw_ring }

const ink = "#0a8a3e"

// It fits inside an outline. It also keeps clear of the corners, so with Scratch in hand, a press
// on it can't lift a mark. With Mark in hand it can, since a press goes to the nearest point.
pub fn draw_target(pen: Pen, square: Square) {
  draw_disc(pen, square.center(), 0.38, "rgb(255 255 255 / 0.6)")
  draw_ring(pen, square.center(), 0.3, ink, 0.1)
  draw_disc(pen, square.center(), 0.13, ink)
}
