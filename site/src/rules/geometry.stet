// Places and straight lines on a plate. The unit is one step of the grid, and y points down.

// Lengths that are closer than this differ only by rounding.
pub const hair = 1e-6

pub data Vector { x: F64 = 0.0, y: F64 = 0.0 }
pub Vector is vector

pub fn Vector.dot(self, other: Vector) -> F64 { @x * other.x + @y * other.y }

// This is positive if `other` points clockwise of self, as the page shows them.
pub fn Vector.cross(self, other: Vector) -> F64 { @x * other.y - @y * other.x }

pub fn Vector.length(self) -> F64 { @dot(self).sqrt() }
pub fn Vector.distance_to(self, other: Vector) -> F64 { (other - self).length() }
pub fn Vector.direction_to(self, other: Vector) -> Vector { (other - self) / @distance_to(other) }

// The vector of length 1 that's this many radians clockwise from the right.
pub fn bearing(angle: F64) -> Vector { Vector { x: angle.cos(), y: angle.sin() } }

pub type Turn = clockwise | counterclockwise

// Every angle in a soap film is a multiple of 60°, so no other turn is needed.
pub fn Vector.turned_60(self, turn: Turn) -> Vector {
  sine = if turn == :clockwise { 0.75.sqrt() } else { -(0.75.sqrt()) }
  Vector { x: @x * 0.5 - @y * sine, y: @x * sine + @y * 0.5 }
}

pub data Segment { from: Vector, to: Vector }

pub fn Segment.length(self) -> F64 { @from.distance_to(@to) }
pub fn Segment.direction(self) -> Vector { @from.direction_to(@to) }

// The place on the segment's line that's this far past `from`.
pub fn Segment.at(self, distance: F64) -> Vector { @from + @direction() * distance }

// How far past `from` the line comes nearest to the place.
pub fn Segment.distance_along(self, place: Vector) -> F64 { (place - @from).dot(@direction()) }

// How far the line misses the place by, if it's carried on past both ends.
pub fn Segment.distance_across(self, place: Vector) -> F64 {
  (place - @from).cross(@direction()).abs()
}

pub fn Segment.nearest_to(self, place: Vector) -> Vector {
  @at(@distance_along(place).clamp(0.0, @length()))
}

pub fn Segment.distance_to(self, place: Vector) -> F64 { @nearest_to(place).distance_to(place) }

// Whether all of `other` lies on this segment.
pub fn Segment.covers(self, other: Segment) -> Bool {
  @distance_to(other.from) < hair and @distance_to(other.to) < hair
}

// This is none unless `end` is one of the segment's ends.
pub fn Segment.other_end(self, end: Vector) -> Vector? {
  if end == @from { @to } else if end == @to { @from } else { none }
}

// Where two segments cross. It's none if they're parallel, or one stops short.
pub fn Segment.crossing(self, other: Segment) -> Vector? {
  slant = @direction().cross(other.direction())
  if slant.abs() < hair { return none }
  place = @at((other.from - @from).cross(other.direction()) / slant)
  if @distance_to(place) < hair and other.distance_to(place) < hair { place } else { none }
}
