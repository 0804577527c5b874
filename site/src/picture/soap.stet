// The film itself, with its drifting colors.
import browser
import ../rules/geometry { Segment, Vector }
import ./pen { Pen, draw_disc, stroke_with, trace_line }

// Each wall is stroked several times, from a wide faint glow to a narrow bright body.
const layers = [(0.44, 0.05), (0.3, 0.08), (0.18, 0.16), (0.085, 0.95)]

pub fn draw_film(pen: Pen, walls: [Segment], junctions: [Vector], seconds: F64) {
  pen.save()
  sheens = walls.map(wall => sheen(pen, wall, seconds))
  for (width, alpha) in layers {
    pen.line_width = width
    pen.global_alpha = alpha
    for i, wall in walls {
      pen.begin_path()
      trace_line(pen, wall)
      pen.stroke_style = sheens[i]
      pen.stroke()
    }
  }

  pen.restore()
  pen.begin_path()
  for wall in walls { trace_line(pen, wall) }
  stroke_with(pen, "rgb(255 255 255 / 0.85)", 0.022)
  for junction in junctions {
    draw_disc(pen, junction, 0.14, "rgb(255 255 255 / 0.14)")
    draw_disc(pen, junction, 0.065, "#fff")
  }
}

// The color depends only on the place and the time, so it says nothing of where a wall ends.
fn sheen(pen: Pen, wall: Segment, seconds: F64) -> CanvasGradient {
  gradient = pen.create_linear_gradient(wall.from.x, wall.from.y, wall.to.x, wall.to.y)
  stops = (wall.length() * 6.0).to_int_clamped(2, 60)
  for stop in 0..=stops {
    share = F64(stop) / F64(stops)
    place = wall.from + (wall.to - wall.from) * share
    gradient.add_color_stop(share, "hsl({hue_at(place, seconds).to_fixed(0)} 95% 68%)")
  }

  gradient
}

fn hue_at(place: Vector, seconds: F64) -> F64 {
  swell = (place.x * 1.3 + seconds * 0.5).sin() + (place.y * 1.5 - seconds * 0.4).cos()
  (place.x * 50.0 + place.y * 70.0 + swell * 70.0 + seconds * 24.0).floor_mod(360.0)
}
