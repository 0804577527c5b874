// What the player lays on the paint to reason with.
import browser
import ../rules/forks { Fork }
import ../rules/geometry { Segment, Turn, Vector }
import ../rules/rulers { Ruler, grazed_points }
import ./pen { Pen, draw_disc, draw_label, draw_lines, draw_ring, trace_polygon }

pub const ruler_ink = "#a85a00"
const fork_ink = "#2f5be0"
const ruler_width = 0.19

// A ruler slides out both ways from where its wall was seen, and has got as far as `reach`.
pub fn slid_out(ruler: Ruler, reach: F64) -> Ruler {
  middle = ruler.span.distance_along(ruler.seen)
  from = ruler.span.at(max(middle - reach, 0.0))
  to = ruler.span.at(min(middle + reach, ruler.span.length()))
  Ruler { ..ruler, span: Segment { from, to } }
}

pub fn draw_ruler(pen: Pen, ruler: Ruler) {
  edge = ruler.span
  along = edge.direction()
  side = Vector { x: -along.y, y: along.x } * ruler_width
  pen.begin_path()
  trace_polygon(pen, [edge.from, edge.to, edge.to + side, edge.from + side])
  pen.fill_style = "rgb(255 184 48 / 0.4)"
  pen.fill()

  // There's a tick at each quarter of a step, and a long one at each whole step.
  var ticks = List<Segment>()
  back = (ruler.seen.distance_to(edge.from) * 4.0).to_int_clamped(0, 99)
  ahead = (ruler.seen.distance_to(edge.to) * 4.0).to_int_clamped(0, 99)
  for quarter in -back..=ahead {
    from = ruler.seen + along * (F64(quarter) / 4.0)
    ticks.push(Segment { from, to: from + side * (if quarter % 4 == 0 { 0.8 } else { 0.4 }) })
  }

  draw_lines(pen, ticks, "rgb(168 90 0 / 0.55)", 0.011)
  draw_lines(pen, [edge], ruler_ink, 0.022)
}

pub fn draw_fork(pen: Pen, fork: Fork, opacity: F64) {
  pen.global_alpha = opacity
  draw_disc(pen, fork.at, 0.3, "rgb(47 91 224 / 0.2)")
  draw_ring(pen, fork.at, 0.3, fork_ink, 0.016)
  draw_lines(pen, fork.arms(), fork_ink, 0.028)
  stem = Segment { from: fork.at, to: fork.at - fork.heading * 0.3 }
  prongs = Turn.all.map(turn => Segment {
    from: fork.at,
    to: fork.at + fork.heading.turned_60(turn) * 0.3,
  })

  draw_lines(pen, prongs + [stem], fork_ink, 0.06)

  // The label is set to one side, since the ruler runs on between the arms.
  aside = fork.heading + fork.heading.turned_60(:clockwise)
  draw_label(pen, "120°", fork.at + aside * 0.36, 0.18, fork_ink)
  draw_rings(pen, fork.arms(), fork_ink)
  pen.global_alpha = 1
}

// Rings the grid points that the lines graze. A ring is hollow, so that a near miss can be seen.
pub fn draw_rings(pen: Pen, lines: [Segment], color: Str) {
  for point in grazed_points(lines) {
    draw_ring(pen, point.place(), 0.15, "rgb(255 255 255 / 0.9)", 0.075)
    draw_ring(pen, point.place(), 0.15, color, 0.03)
  }
}
