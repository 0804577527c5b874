// The checks that every layout has to pass are tried here on films that are wrong.

fn at(x: F64, y: F64) -> Vector { Vector { x, y } }

const pins = [at(0.0, 0.0), at(6.0, 0.0), at(3.0, 5.0)]
const balance_point = at(3.0, 3.0.sqrt())

fn tripod(junction: Vector) -> Film {
  walls: List<Segment> = [
    Segment { from: pins[0], to: junction },
    Segment { from: junction, to: pins[1] },
    Segment { from: junction, to: pins[2] },
  ]

  Film { walls, junctions: [junction] }
}

test "a balanced tripod passes" {
  expect tripod(balance_point).connects(pins) and tripod(balance_point).is_at_rest(pins)
}

test "a junction that's a hair out of place isn't at rest" (nudge: Bool) {
  shift = if nudge { at(1e-6, 0.0) } else { at(0.0, 1e-6) }
  expect not tripod(balance_point + shift).is_at_rest(pins)
}

test "a junction can't escape the check by being left off the list" {
  expect not Film { ..tripod(at(3.0, 1.0)), junctions: [] }.is_at_rest(pins)
}

test "two walls at 120° are no junction" {
  var film = tripod(balance_point)
  film.walls.truncate(2)
  expect not film.is_at_rest(pins)
}

test "a film that misses a pin doesn't connect them" {
  expect not tripod(balance_point).connects(pins + [at(8.0, 8.0)])
}

test "a film in two pieces doesn't connect them, though it touches them all" {
  (a, b) = (at(8.0, 8.0), at(8.0, 6.0))
  island = Film { walls: [Segment { from: a, to: b }, Segment { from: b, to: a }] }
  expect not tripod(balance_point).with_more(island).connects(pins + [a, b])
}
