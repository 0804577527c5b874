// What can be seen of a film through one peephole.
import ./brief {
  gap, is_on_plate, is_ordinary, is_within_rim, keeps_off_pins, middle, part_way, spot, touching,
}
import ./film { Film }
import ./geometry { Segment, Vector, hair }
import ./grid { Point, Square }

part proofs/peephole

pub const radius = 0.6

// A peephole shows a piece of wall, a junction or nothing. It never shows a pin, since it's
// scratched in the middle of a square and stops short of the corners. Nor does any line that's
// drawn inside it come near one.
pub proof fn rim_keeps_off_pins(square: Square, from: Vector, to: Vector) {
  require is_within_rim(from, square), is_within_rim(to, square)
  claim keeps_off_pins(from, to)

  // Both ends are in a diamond that stops short of the corners, and so all of the line is.
  rim_is_in_diamond(from, square)
  rim_is_in_diamond(to, square)
  prove every pin: Point {
    every share: F64 {
      if 0.0 <= share <= 1.0 { gap(part_way(from, to, share), spot(pin)) > 0.1 }
    }
  } by {
    line_stays_in_diamond(square, from, to, share)
    diamond_keeps_off_pin(part_way(from, to, share), square, pin)
  }
}

// The pieces are cut off at the peephole's rim, so a Sight holds no film that the player can't see.
pub data Sight { square: Square, pieces: List<Segment>, junctions: List<Vector> }

pub fn look(film: Film, square: Square) -> Sight {
  claim result.square == square
  claim identical(result.junctions, film.junctions.filter(it => gap(it, middle(square)) < 0.6))

  // A junction that shows has a piece of each of its walls.
  claim every junction in result.junctions {
    touching(result.pieces, junction).size >= touching(film.walls, junction).size
  } by {
    pieces_keep_their_junction(film.walls, square, junction)
  }

  // No piece goes past the rim.
  claim if film.walls.all(is_ordinary) {
    every piece in result.pieces {
      is_within_rim(piece.from, square) and is_within_rim(piece.to, square)
    }
  }

  Sight {
    square,
    pieces: film.walls.filter_map(wall => visible_piece(wall, square)),
    junctions: film.junctions.filter(junction => is_inside(junction, square)),
  }
}

fn is_inside(place: Vector, square: Square) -> Bool {
  claim if result and is_on_plate(place) { is_within_rim(place, square) }

  place.distance_to(square.center()) < radius
}

// However short a piece is, it shows. Otherwise a junction near the rim would lose its walls.
fn visible_piece(wall: Segment, square: Square) -> Segment? {
  claim if result is some(piece) and is_ordinary(wall) {
    is_within_rim(piece.from, square) and is_within_rim(piece.to, square)
  }

  center = square.center()
  (starts_inside, ends_inside) = (is_inside(wall.from, square), is_inside(wall.to, square))
  passes_through =
    wall.distance_across(center) < radius and 0.0 < wall.distance_along(center) < wall.length()
  if not (starts_inside or ends_inside or passes_through) { return none }
  chord = chord_along(wall, square)
  rightward_piece(
    if starts_inside { wall.from } else { chord.from },
    if ends_inside { wall.to } else { chord.to },
  )
}

// Walls run outward from the first pin. A piece that kept that direction would hint at which end
// has a pin, by the side that its ruler lies on. An upright piece runs from top to bottom.
fn rightward_piece(a: Vector, b: Vector) -> Segment {
  is_in_order = if (b.x - a.x).abs() < hair { a.y <= b.y } else { a.x < b.x }
  if is_in_order { Segment { from: a, to: b } } else { Segment { from: b, to: a } }
}

// From where the wall's line enters the rim, to where it leaves.
fn chord_along(wall: Segment, square: Square) -> Segment {
  claim if is_ordinary(wall) {
    is_within_rim(result.from, square) and is_within_rim(result.to, square)
  }

  center = square.center()
  heading = wall.direction()
  miss = heading.cross(wall.from - center).clamp(-radius, radius)
  nearest = center + Vector { x: -heading.y, y: heading.x } * miss
  half = (radius * radius - miss * miss).sqrt()
  proof if is_ordinary(wall) {
    direction_is_unit(wall)
    lands_within_rim(square, heading, miss, half)
  }

  Segment { from: nearest - heading * half, to: nearest + heading * half }
}

pub type Finding = nothing | wall | junction

pub fn Sight.finding(self) -> Finding {
  if not @junctions.is_empty() {
    :junction
  } else if not @pieces.is_empty() {
    :wall
  } else {
    :nothing
  }
}
