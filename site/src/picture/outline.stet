// The shape of a peephole. It's kept apart from the drawing, so that its claim can be proved.
import math { tau }
import random
import ../rules/brief { is_within_rim }
import ../rules/geometry { Vector, bearing }
import ../rules/grid { Square }
import ../rules/peephole { radius }

const spokes: List<Vector> = List.filled_by(56, i => bearing(F64(i) * tau / 56.0))

// The prover can't follow sines and cosines, so the build works this out for it.
const are_spokes_short: Bool = spokes.all(is_short)

fn is_short(spoke: Vector) -> Bool {
  spoke.x.abs() <= 1.0 and spoke.y.abs() <= 1.0 and spoke.dot(spoke) <= 1.0 + 1e-12
}

// A square's chips are the same in every frame.
pub fn chips_of(square: Square) -> random.Rng { random.stream(square.x, square.y) }

// The corners of the hole's ragged edge. `openness` goes from 0 to 1 while it's being scratched.
pub fn outline(square: Square, openness: F64) -> List<Vector> {
  // So by `rim_keeps_off_pins`, no line between two corners comes near a pin.
  claim every corner in result { is_within_rim(corner, square) }

  progress = if openness > 0.0 { min(openness, 1.0) } else { 0.0 }
  var rng = chips_of(square), corners = List<Vector>()
  for spoke in spokes {
    invariant every corner in corners { is_within_rim(corner, square) }

    // Some spokes are scratched sooner than others, and they all end up near the rim.
    reach = min(progress * (1.0 + 1.2 * rng.float()), 1.0) * (radius - 0.03 * rng.float())
    prove are_spokes_short
    proof spoke_ends_within_rim(square, spoke, reach)
    corners.push(square.center() + spoke * reach)
  }

  corners
}

proof fn spoke_ends_within_rim(square: Square, spoke: Vector, reach: F64) {
  require is_short(spoke), 0.0 <= reach <= 0.6 + 1e-12
  claim is_within_rim(square.center() + spoke * reach, square)
}
