// The length of the shortest film on three to five pins, without the film. The search for answers
// needs it for a great many sets, and can't wait for steiner.stet to list every film on each.
//
// Either a film can be cut at a pin into two smaller films, or it has every pin at the end of one
// wall. Then it's as long as the straight line that's left when its pins are folded into tips.
import ./geometry { Vector }
import ./steiner { junction_between, tip_over }

pub fn has_length_within(pins: [Vector], least: F64, most: F64) -> Bool {
  // Junctions only shorten a film, and on so few pins never to under √3/2 of its length without
  // them (Du, Hwang and Yao, 1985). That settles most sets.
  plain = length_without_junctions(pins)
  plain >= least and plain * 0.866 <= most and least <= quick_length(pins) <= most
}

// By Prim's method, in which the pin that's nearest to those that are joined is joined next.
fn length_without_junctions(pins: [Vector]) -> F64 {
  var gaps = [F64.infinity(); 5], is_joined = [false; 5], latest = 0, length = 0.0
  for _ in 1..pins.size {
    is_joined[latest] = true
    var nearest = latest
    for i, pin in pins {
      if is_joined[i] { continue }
      gaps[i] = min(gaps[i], squared(pin, pins[latest]))
      if nearest == latest or gaps[i] < gaps[nearest] { nearest = i }
    }

    length += gaps[nearest].sqrt()
    latest = nearest
  }

  length
}

// The square of the distance.
fn squared(a: Vector, b: Vector) -> F64 { (b.x - a.x) * (b.x - a.x) + (b.y - a.y) * (b.y - a.y) }

fn quick_length(pins: [Vector]) -> F64 {
  match pins {
    [a, b, c] => of_three(a, b, c)
    [a, b, c, d] => of_four(a, b, c, d)
    [a, b, c, d, e] => of_five(a, b, c, d, e)
    else => panic("a plate has three to five pins")
  }
}

fn of_three(a: Vector, b: Vector, c: Vector) -> F64 {
  (ab, bc, ca) = (squared(a, b), squared(b, c), squared(c, a))
  (total, longest) = (ab + bc + ca, max(ab, max(bc, ca)))
  spread = 3.0.sqrt() * (b - a).cross(c - a).abs()
  is_wider_than_120_degrees = 3.0 * (longest - total / 2.0) >= spread
  if is_wider_than_120_degrees { return ab.sqrt() + bc.sqrt() + ca.sqrt() - longest.sqrt() }
  (total / 2.0 + spread).sqrt()
}

fn of_four(a: Vector, b: Vector, c: Vector, d: Vector) -> F64 {
  var best = F64.infinity()
  for (pin, p, q, r) in [(a, b, c, d), (b, a, c, d), (c, a, b, d), (d, a, b, c)] {
    wall = min(squared(pin, p), min(squared(pin, q), squared(pin, r))).sqrt()
    best = min(best, wall + of_three(p, q, r))
  }

  for (p, q, r, s) in pairings(a, b, c, d) {
    (near, far) = (fold(p, q, away_from: r), fold(r, s, away_from: p))
    length = near.tip.distance_to(far.tip)
    if length < best and near.junction(far.tip) is some(first) and far.can_fork(first) {
      best = length
    }
  }

  best
}

fn of_five(a: Vector, b: Vector, c: Vector, d: Vector, e: Vector) -> F64 {
  var best = F64.infinity()
  turns = [(a, b, c, d, e), (b, a, c, d, e), (c, a, b, d, e), (d, a, b, c, e), (e, a, b, c, d)]
  for (pin, w, x, y, z) in turns {
    wall = min(min(squared(pin, w), squared(pin, x)), min(squared(pin, y), squared(pin, z))).sqrt()
    best = min(best, wall + of_four(w, x, y, z))

    // With a pair of pins on each side, the film runs through this one, or has a wall out to it.
    for (p, q, r, s) in pairings(w, x, y, z) {
      best = min(best, of_three(pin, p, q) + of_three(pin, r, s))
      (near, far) = (fold(p, q, away_from: pin), fold(r, s, away_from: pin))
      both = fold(near.tip, far.tip, away_from: pin)
      length = both.tip.distance_to(pin)
      if length < best and both.junction(pin) is some(middle) {
        if near.can_fork(middle) and far.can_fork(middle) { best = length }
      }
    }
  }

  best
}

fn pairings(a: Vector, b: Vector, c: Vector, d: Vector) -> [(Vector, Vector, Vector, Vector); 3] {
  [(a, b, c, d), (a, c, b, d), (a, d, b, c)]
}

// Two places that share a junction, and the tip that stands in for them.
data Fold { left: Vector, right: Vector, tip: Vector }

// The junction's third wall leads away from the tip, so only one side is worth trying.
fn fold(a: Vector, b: Vector, away_from: Vector) -> Fold {
  (left, right) = if (b - a).cross(away_from - a) < 0.0 { (a, b) } else { (b, a) }
  Fold { left, right, tip: tip_over(left, right) }
}

fn Fold.junction(self, from: Vector) -> Vector? { junction_between(from, @tip, @left, @right) }
fn Fold.can_fork(self, from: Vector) -> Bool { @junction(from) is not none }
