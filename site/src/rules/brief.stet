// The words of the brief, for claims to use. They're spelled out in coordinates, and call none of
// the code that they judge, so that a slip in that code can't change their meaning too.
import ./film { Film }
import ./geometry { Segment, Vector }
import ./grid { Point, Square }

pub spec fn spot(point: Point) -> Vector { Vector { x: F64(point.x), y: F64(point.y) } }

pub spec fn middle(square: Square) -> Vector {
  Vector { x: F64(square.x) + 0.5, y: F64(square.y) + 0.5 }
}

pub spec fn gap(a: Vector, b: Vector) -> F64 {
  ((b.x - a.x) * (b.x - a.x) + (b.y - a.y) * (b.y - a.y)).sqrt()
}

pub spec fn total_length(film: Film) -> F64 { film.walls.sum(wall => gap(wall.from, wall.to)) }

pub spec fn is_on_plate(place: Vector) -> Bool { -0.8 <= place.x <= 8.8 and -0.8 <= place.y <= 8.8 }

// The wall is on the plate, and is long enough to have a direction.
pub spec fn is_ordinary(wall: Segment) -> Bool {
  is_on_plate(wall.from) and is_on_plate(wall.to) and gap(wall.from, wall.to) >= 1e-6
}

// However the places on the plate are split in two, with a pin on each side, some wall crosses
// over.
pub spec fn joins_up(film: Film, pins: [Vector]) -> Bool {
  every side: List<Vector> {
    if pins.any(pin => side.has(pin)) and pins.any(pin => not side.has(pin)) {
      film.walls.any(wall => side.has(wall.from) != side.has(wall.to))
    }
  }
}

// Each end of a wall is at a pin or at a junction.
pub spec fn has_no_loose_end(film: Film, pins: [Vector]) -> Bool {
  every wall in film.walls {
    every end in [wall.from, wall.to] { pins.has(end) or film.junctions.has(end) }
  }
}

pub spec fn touching(walls: [Segment], place: Vector) -> [Segment] {
  walls.filter(wall => place == wall.from or place == wall.to)
}

// Just three walls meet here, and each pair of them is at 120°.
pub spec fn is_balanced(film: Film, junction: Vector) -> Bool {
  touching(film.walls, junction) is [a, b, c]
    and is_120_degrees(junction, a, b)
    and is_120_degrees(junction, b, c)
    and is_120_degrees(junction, c, a)
}

// The cosine of 120° is -0.5, and a millionth of a degree changes it by 1.511e-8.
spec fn is_120_degrees(corner: Vector, first: Segment, second: Segment) -> Bool {
  (a, b) = (leaving(corner, first), leaving(corner, second))
  (a.x * b.x + a.y * b.y + 0.5).abs() <= 1.5e-8
}

// The way that the wall leaves the corner, as a vector of length 1.
pub spec fn leaving(corner: Vector, wall: Segment) -> Vector {
  end = if corner == wall.from { wall.to } else { wall.from }
  Vector { x: (end.x - corner.x) / gap(corner, end), y: (end.y - corner.y) / gap(corner, end) }
}

// The film is among the candidates, and all the others are at least 1% longer.
pub spec fn is_clear_winner(film: Film, candidates: [Film]) -> Bool {
  any winner in 0..candidates.size {
    identical(candidates[winner], film) and every rival in 0..candidates.size {
      rival == winner or total_length(candidates[rival]) >= total_length(film) * 1.01
    }
  }
}

// A peephole's rim is 0.6 from the middle of its square. The rest allows for rounding.
pub spec fn is_within_rim(place: Vector, square: Square) -> Bool {
  (x, y) = (place.x - middle(square).x, place.y - middle(square).y)
  x.abs() <= 1.0 and y.abs() <= 1.0 and x * x + y * y <= 0.36 + 1e-9
}

// No grid point, and so no pin, is within a tenth of a step of any part of the line.
pub spec fn keeps_off_pins(from: Vector, to: Vector) -> Bool {
  every pin: Point {
    every share: F64 {
      if 0.0 <= share <= 1.0 { gap(part_way(from, to, share), spot(pin)) > 0.1 }
    }
  }
}

pub spec fn part_way(from: Vector, to: Vector, share: F64) -> Vector {
  Vector { x: from.x + (to.x - from.x) * share, y: from.y + (to.y - from.y) * share }
}

// The gap from the place to the nearest part of the line, which may be one of its ends.
pub spec fn gap_to_line(line: Segment, place: Vector) -> F64 {
  length = gap(line.from, line.to)
  (x, y) = ((line.to.x - line.from.x) / length, (line.to.y - line.from.y) / length)
  along = ((place.x - line.from.x) * x + (place.y - line.from.y) * y).clamp(0.0, length)
  gap(Vector { x: line.from.x + x * along, y: line.from.y + y * along }, place)
}
