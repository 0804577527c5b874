// Rulers carry the walls on from the peepholes. They're worked out from Sights alone, so they can't
// give away anything that the player hasn't seen.
import ./brief { gap_to_line, spot }
import ./geometry { Segment, Vector, hair }
import ./grid { Point, all_points, ray_to_edge }
import ./peephole { Sight }

// `seen` is a place on the ruler where its wall shows.
pub data Ruler { span: Segment, seen: Vector }

// There's one ruler for each wall, however many peepholes show it.
pub fn rulers_for(sights: [Sight]) -> List<Ruler> {
  junctions = sights.flat_map(sight => sight.junctions)
  var rulers = List<Ruler>()
  for piece in sights.flat_map(sight => sight.pieces) {
    if not rulers.any(ruler => ruler.span.covers(piece)) { rulers.push(extend(piece, junctions)) }
  }

  rulers
}

fn extend(piece: Segment, junctions: [Vector]) -> Ruler {
  seen = (piece.from + piece.to) / 2.0
  span = Segment {
    from: far_end(seen, -piece.direction(), junctions),
    to: far_end(seen, piece.direction(), junctions),
  }

  Ruler { span, seen }
}

// A ruler stops at a junction that has been seen, since its wall does, or else at the plate's edge.
fn far_end(from: Vector, heading: Vector, junctions: [Vector]) -> Vector {
  ray = ray_to_edge(from, heading)
  ahead = junctions.filter(junction => ray.distance_to(junction) < hair)
  ahead.min_by(junction => from.distance_to(junction)) else ray.to
}

// A line that passes this near a grid point looks as if it might go through it. That's loose enough
// to let in a few near misses, which the player has to rule out.
const grazing = 0.05

// The grid points at which a wall along one of these lines could end.
pub fn grazed_points(lines: [Segment]) -> List<Point> {
  claim every point: Point {
    result.has(point) == lines.any(line => gap_to_line(line, spot(point)) < 0.05)
  }

  all_points().filter(point => lines.any(line => line.distance_to(point.place()) < grazing))
}
