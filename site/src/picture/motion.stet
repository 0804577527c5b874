// How far each of the plate's animations has got.
import ../rules/grid { Square }
import ../rules/peephole { radius }
import ../rules/rulers { Ruler }

const scratch_seconds = 0.45
const ruler_speed = 22.0
pub const wipe_time = 1400ms

// The ages are the seconds since each peephole was scratched, and since the wiping began.
pub type Motion {
  pub readonly seconds: F64 = 0.0,
  hole_ages: Map<Square, F64> = Map(),
  wipe_age: F64 = 0.0,
}

// A plate that was wiped on an earlier visit isn't wiped again.
pub fn Motion.new(is_wiped: Bool = false) -> Motion {
  Motion { wipe_age: if is_wiped { F64.infinity() } else { 0.0 } }
}

pub fn Motion.advance(edit self, open: [Square], is_wiped: Bool, seconds: F64) {
  @seconds += seconds
  @hole_ages = Map.of(open, square => (square, (@hole_ages.get(square) else 0.0) + seconds))
  @wipe_age = if is_wiped { @wipe_age + seconds } else { 0.0 }
}

// For someone who has asked for less motion, everything has already happened, and colors stay put.
pub fn Motion.finish(edit self) {
  @seconds = 0.0
  for _, edit age in @hole_ages { age = F64.infinity() }
  if @wipe_age > 0.0 { @wipe_age = F64.infinity() }
}

pub fn Motion.openness(self, square: Square) -> F64 {
  min((@hole_ages.get(square) else 0.0) / scratch_seconds, 1.0)
}

// A ruler starts to slide out once its peephole is nearly open.
pub fn Motion.reach(self, ruler: Ruler) -> F64 {
  var age = 0.0
  for square, seconds in @hole_ages {
    if square.center().distance_to(ruler.seen) < radius { age = max(age, seconds) }
  }

  max((age - 0.6 * scratch_seconds) * ruler_speed, 0.01)
}

pub fn Motion.wipe_progress(self) -> F64 { min(@wipe_age * 1000.0 / F64(wipe_time.ms()), 1.0) }
