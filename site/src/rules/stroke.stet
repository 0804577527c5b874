import ./geometry { Vector }

// The pointer went down at `from`, and is now at `to`. They're the same while it hovers.
// A repeat is the second half of a double click or tap.
pub data Stroke { from: Vector, to: Vector, is_repeat: Bool = false }

pub fn Stroke.is_tap(self) -> Bool { @from.distance_to(@to) < 0.1 }
