// A soap film, seen from above.
import ./geometry { Segment, Vector }

// The walls are listed outward from the first pin, so each starts where an earlier one has reached.
pub data Film { walls: List<Segment> = [], junctions: List<Vector> = [] }

pub fn Film.length(self) -> F64 { @walls.sum(wall => wall.length()) }

pub fn Film.with_more(self, more: Film) -> Film {
  Film { walls: @walls + more.walls, junctions: @junctions + more.junctions }
}

// Whether one can walk along the walls from the first pin to every other, and to every wall.
pub fn Film.connects(self, pins: [Vector]) -> Bool {
  root = pins.first() else return false
  every i in 0..@walls.size { is_reached(@walls[i].from, root, @walls[..i]) }
    and pins.all(pin => is_reached(pin, root, @walls))
}

fn is_reached(place: Vector, root: Vector, walls: [Segment]) -> Bool {
  place == root or walls.any(wall => wall.to == place)
}

// Whether every wall ends at pins or junctions, and every junction has three walls at 120°.
pub fn Film.is_at_rest(self, pins: [Vector]) -> Bool {
  @walls.all(wall => [wall.from, wall.to].all(end => pins.has(end) or @junctions.has(end)))
    and @junctions.all(junction => are_at_120_degrees(@directions_from(junction)))
}

// The way that each wall leaves this place, as a vector of length 1.
pub fn Film.directions_from(self, place: Vector) -> List<Vector> {
  @walls.filter_map(wall => wall.other_end(place).map(end => place.direction_to(end)))
}

// The cosine of 120° is -0.5. The tolerance is for rounding, and is under a millionth of a degree.
fn are_at_120_degrees(directions: [Vector]) -> Bool {
  [a, b, c] = directions else return false
  [a.dot(b), b.dot(c), c.dot(a)].all(cosine => (cosine + 0.5).abs() <= 1e-9)
}
