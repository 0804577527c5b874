// The grid that's ruled on every plate. Pins stand on its points, and peepholes go in its squares.
import json { Json }
import ./brief { spot }
import ./geometry { Segment, Vector }

pub const squares_across = 8

// The plate goes on past the grid by this much on every side.
pub const margin = 0.8
pub const plate_width = F64(squares_across) + 2.0 * margin

pub type Line = Int where 0 <= it <= squares_across
pub data Point { x: Line, y: Line }
pub Point is Json

pub fn Point.place(self) -> Vector { Vector { x: F64(@x), y: F64(@y) } }

// Columns are lettered from the left, and rows are numbered from the top.
fn column_name(x: Line) -> Str { "ABCDEFGHI"[x..x + 1] }
fn row_name(y: Line) -> Text { "{y + 1}" }

pub fn Point.name(self) -> Text { "{column_name(@x)}{row_name(@y)}" }

// The letters along the top of the plate and the numbers down its left, and where each one goes.
pub fn edge_labels() -> List<(Text, Vector)> {
  var labels = List<(Text, Vector)>()
  for line in 0..=squares_across {
    labels.push((column_name(line), Vector { x: F64(line), y: -0.5 }))
    labels.push((row_name(line), Vector { x: -0.5, y: F64(line) }))
  }

  labels
}

// The points in the alphabetical order of their names.
pub fn in_order(points: [Point]) -> List<Point> { points.sorted_by(point => (point.x, point.y)) }

// A list for a sentence, such as "A2, C7 and H4".
pub fn names_of(points: [Point]) -> Text { listed(points.map(point => point.name())) }

pub fn listed(unsorted: [Text]) -> Text {
  names = unsorted.sorted()
  if names.size < 2 { return names.join("") }
  "{names[..names.size - 1].join(", ")} and {names[names.size - 1]}"
}

// This is none if the place is off the grid by half a step or more.
pub fn nearest_point(place: Vector) -> Point? {
  Point {
    x: try Line.of(try place.x.round().to_int()),
    y: try Line.of(try place.y.round().to_int()),
  }
}

pub fn all_points() -> List<Point> {
  claim every point: Point { result.has(point) }

  var points = List<Point>()
  for y in 0..=squares_across {
    for x in 0..=squares_across { points.push(Point { x, y }) }
  }

  points
}

pub fn places(points: [Point]) -> List<Vector> {
  claim identical(result, points.map(spot))

  points.map(point => point.place())
}

// A square has the numbers of the point at its top left corner.
pub type Gap = Int where 0 <= it < squares_across
pub data Square { x: Gap, y: Gap }
pub Square is Json

pub fn Square.center(self) -> Vector { Vector { x: F64(@x) + 0.5, y: F64(@y) + 0.5 } }

pub fn square_under(place: Vector) -> Square? {
  Square {
    x: try Gap.of(try place.x.floor().to_int()),
    y: try Gap.of(try place.y.floor().to_int()),
  }
}

pub fn all_squares() -> List<Square> {
  claim every square: Square { result.has(square) }

  var squares = List<Square>()
  for y in 0..squares_across {
    for x in 0..squares_across { squares.push(Square { x, y }) }
  }

  squares
}

// Lines go a little past the grid, and stop short of its labels.
const overhang = 0.3

// `heading` has a length of 1.
pub fn ray_to_edge(from: Vector, heading: Vector) -> Segment {
  reach = min(room_ahead(from.x, heading.x), room_ahead(from.y, heading.y))
  Segment { from, to: from + heading * reach }
}

fn room_ahead(start: F64, speed: F64) -> F64 {
  edge = if speed > 0.0 { F64(squares_across) + overhang } else { -overhang }
  if speed == 0.0 { F64.infinity() } else { (edge - start) / speed }
}

pub fn are_distinct<T: Equal>(items: [T]) -> Bool {
  claim result == every i, item in items { not items[..i].has(item) }

  every later in 0..items.size {
    every earlier in 0..later { items[earlier] != items[later] }
  }
}
