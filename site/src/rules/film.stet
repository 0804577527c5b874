// A soap film, seen from above.
import ./geometry { Segment, Vector }

// The walls are listed outward from the first pin, so each starts where an earlier one has reached.
pub data Film { walls: List<Segment> = [], junctions: List<Vector> = [] }

pub fn Film.length(self) -> F64 { @walls.sum(wall => wall.length()) }

pub fn Film.with_more(self, more: Film) -> Film {
  Film { walls: @walls + more.walls, junctions: @junctions + more.junctions }
}
