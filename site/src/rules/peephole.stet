// What can be seen of a film through one peephole.
import ./film { Film }
import ./geometry { Segment, Vector }
import ./grid { Point, Square }

pub const radius = 0.6

// A peephole shows a piece of wall, a junction or nothing. It never shows a pin, since it's
// scratched in the middle of a square and stops short of the corners.
pub proof fn no_pin_shows(square: Square, pin: Point) {
  claim square.center().distance_to(pin.place()) > radius + 0.1

  offset = pin.place() - square.center()
  prove 0.49999 <= offset.x.abs() <= 9.0
  prove 0.49999 <= offset.y.abs() <= 9.0
  cases offset.x >= 0.0
  cases offset.y >= 0.0
  prove offset.dot(offset) >= 0.499
}

// The pieces are cut off at the peephole's rim, so a Sight holds no more than the player can see.
pub data Sight { square: Square, pieces: List<Segment>, junctions: List<Vector> }

pub fn look(film: Film, square: Square) -> Sight {
  claim result.square == square

  center = square.center()
  Sight {
    square,
    pieces: film.walls.filter_map(wall => visible_piece(wall, center)),
    junctions: film.junctions.filter(junction => is_inside(junction, center)),
  }
}

fn is_inside(place: Vector, center: Vector) -> Bool { place.distance_to(center) < radius }

// However short a piece is, it shows. Otherwise a junction near the rim would lose its walls.
fn visible_piece(wall: Segment, center: Vector) -> Segment? {
  (starts_inside, ends_inside) = (is_inside(wall.from, center), is_inside(wall.to, center))
  passes_through =
    wall.distance_across(center) < radius and 0.0 < wall.distance_along(center) < wall.length()
  if not (starts_inside or ends_inside or passes_through) { return none }
  chord = chord_along(wall, center)
  Segment {
    from: if starts_inside { wall.from } else { chord.from },
    to: if ends_inside { wall.to } else { chord.to },
  }
}

// From where the wall's line enters the rim, to where it leaves.
fn chord_along(wall: Segment, center: Vector) -> Segment {
  heading = wall.direction()
  miss = heading.cross(wall.from - center).clamp(-radius, radius)
  middle = center + Vector { x: -heading.y, y: heading.x } * miss
  half = heading * (radius * radius - miss * miss).sqrt()
  Segment { from: middle - half, to: middle + half }
}

pub type Finding = nothing | wall | junction

pub fn Sight.finding(self) -> Finding {
  if not @junctions.is_empty() {
    :junction
  } else if not @pieces.is_empty() {
    :wall
  } else {
    :nothing
  }
}
