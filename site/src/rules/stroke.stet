import ./geometry { Vector }
import ./grid { nearest_point }

// The pointer went down at `from`, and is now at `to`. They're the same while it hovers.
pub data Stroke {
  from: Vector,
  to: Vector,

  // Whether it's the second half of a double click or tap.
  is_repeat: Bool = false,

  // These stay true if the pointer comes back, so that a drag is never taken for a tap.
  has_moved: Bool = false,
  has_left_point: Bool = false,
}

pub fn Stroke.is_at_start(self) -> Bool { @from.distance_to(@to) < 0.1 }

pub fn Stroke.go_to(edit self, place: Vector) {
  @to = place
  if not @is_at_start() { @has_moved = true }
  if nearest_point(place) != nearest_point(@from) { @has_left_point = true }
}
