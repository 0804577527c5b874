// What can be seen of a film through one peephole.
import ./film { Film }
import ./geometry { Segment, Vector }
import ./grid { Point, Square }

pub const radius = 0.6

// A peephole shows a piece of wall, a junction or nothing. It never shows a pin, since it's
// scratched in the middle of a square and stops short of the corners.
pub proof fn no_pin_shows(square: Square, pin: Point) {
  claim square.center().distance_to(pin.place()) > radius + 0.1

  offset = pin.place() - square.center()
  prove 0.49999 <= offset.x.abs() <= 9.0
  prove 0.49999 <= offset.y.abs() <= 9.0
  cases offset.x >= 0.0
  cases offset.y >= 0.0
  prove offset.dot(offset) >= 0.499
}

// The pieces are cut off at the peephole's rim, so a Sight holds no more than the player can see.
pub data Sight { square: Square, pieces: List<Segment>, junctions: List<Vector> }

pub fn look(film: Film, square: Square) -> Sight {
  claim result.square == square

  center = square.center()
  Sight {
    square,
    pieces: film.walls.filter_map(wall => visible_piece(wall, center)),
    junctions: film.junctions.filter(junction => junction.distance_to(center) < radius),
  }
}

// A sliver that's shorter than this is lost in the ragged edge of the paint.
const shortest_piece = 0.05

fn visible_piece(wall: Segment, center: Vector) -> Segment? {
  miss = wall.distance_across(center)
  if miss >= radius { return none }
  middle = wall.distance_along(center)
  half_chord = (radius * radius - miss * miss).sqrt()
  start = max(middle - half_chord, 0.0)
  end = min(middle + half_chord, wall.length())
  if end - start < shortest_piece { return none }
  Segment { from: wall.at(start), to: wall.at(end) }
}

pub type Finding = nothing | wall | junction

pub fn Sight.finding(self) -> Finding {
  if not @junctions.is_empty() {
    :junction
  } else if not @pieces.is_empty() {
    :wall
  } else {
    :nothing
  }
}
