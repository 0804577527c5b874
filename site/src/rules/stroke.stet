import ./geometry { Vector }

// The pointer went down at `from`, and is now at `to`. They're the same while it hovers.
pub data Stroke { from: Vector, to: Vector }

pub fn Stroke.is_tap(self) -> Bool { @from.distance_to(@to) < 0.1 }
