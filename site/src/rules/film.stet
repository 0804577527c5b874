// A soap film, seen from above.
import ./brief {
  has_no_loose_end, is_balanced, is_ordinary, joins_up, leaving, total_length, touching,
}
import ./geometry { Segment, Vector, hair }
import ./grid { margin, squares_across }

// The walls are listed outward from the first pin, so each starts where an earlier one has reached.
pub data Film { walls: List<Segment> = [], junctions: List<Vector> = [] }

pub fn Film.length(self) -> F64 {
  claim identical(result, total_length(self))

  @walls.sum(wall => wall.length())
}

pub fn Film.with_more(self, more: Film) -> Film {
  Film { walls: @walls + more.walls, junctions: @junctions + more.junctions }
}

// Whether every wall is on the plate, and none has shrunk to a point.
pub fn Film.fits_plate(self) -> Bool {
  claim if result { @walls.all(is_ordinary) }

  @walls.all(wall => is_in_bounds(wall.from) and is_in_bounds(wall.to) and wall.length() >= hair)
}

fn is_in_bounds(place: Vector) -> Bool {
  far = F64(squares_across) + margin
  -margin <= place.x <= far and -margin <= place.y <= far
}

// Whether one can walk along the walls from the first pin to every other, and to every wall.
pub fn Film.connects(self, pins: [Vector]) -> Bool {
  claim if result { joins_up(self, pins) } by { nothing_is_cut_off(self, pins) }

  root = pins.first() else return false
  every i in 0..@walls.size { is_reached(@walls[i].from, root, @walls[..i]) }
    and pins.all(pin => is_reached(pin, root, @walls))
}

fn is_reached(place: Vector, root: Vector, walls: [Segment]) -> Bool {
  place == root or walls.any(wall => wall.to == place)
}

// If no wall crosses a split, then wall by wall, the whole film is on the first pin's side of it.
proof fn stays_on_one_side(walls: [Segment], root: Vector, side: [Vector], count: Int) {
  require 0 <= count <= walls.size
  require every i in 0..walls.size { is_reached(walls[i].from, root, walls[..i]) }
  require every wall in walls { side.has(wall.from) == side.has(wall.to) }
  claim every i in 0..count { side.has(walls[i].to) == side.has(root) }

  if count > 0 { stays_on_one_side(walls, root, side, count - 1) }
}

proof fn nothing_is_cut_off(film: Film, pins: [Vector]) {
  require pins.size > 0
  require every i in 0..film.walls.size { is_reached(film.walls[i].from, pins[0], film.walls[..i]) }
  require every pin in pins { is_reached(pin, pins[0], film.walls) }
  claim joins_up(film, pins)

  prove every side: List<Vector> {
    if every wall in film.walls { side.has(wall.from) == side.has(wall.to) } {
      every pin in pins { side.has(pin) == side.has(pins[0]) }
    }
  } by {
    stays_on_one_side(film.walls, pins[0], side, film.walls.size)
  }
}

// Whether every wall ends at pins or junctions, and every junction has three walls at 120°.
pub fn Film.is_at_rest(self, pins: [Vector]) -> Bool {
  claim if result { has_no_loose_end(self, pins) }
  claim if result {
    every junction in @junctions { is_balanced(self, junction) }
  }

  @walls.all(wall => [wall.from, wall.to].all(end => pins.has(end) or @junctions.has(end)))
    and @junctions.all(junction => are_at_120_degrees(@directions_from(junction)))
}

// The way that each wall leaves this place, as a vector of length 1.
pub fn Film.directions_from(self, place: Vector) -> List<Vector> {
  claim identical(result, touching(@walls, place).map(wall => leaving(place, wall)))

  @walls.filter_map(wall => wall.other_end(place).map(end => place.direction_to(end)))
}

// The cosine of 120° is -0.5. The tolerance is for rounding, and is under a millionth of a degree.
fn are_at_120_degrees(directions: [Vector]) -> Bool {
  [a, b, c] = directions else return false
  [a.dot(b), b.dot(c), c.dot(a)].all(cosine => (cosine + 0.5).abs() <= 1e-9)
}
