// The checks that every layout has to pass are tried here on films that are wrong.
import math { pi }

fn at(x: F64, y: F64) -> Vector { Vector { x, y } }

const pins = [at(0.0, 0.0), at(6.0, 0.0), at(3.0, 5.0)]
const balance_point = at(3.0, 3.0.sqrt())

fn tripod(junction: Vector) -> Film {
  walls: List<Segment> = [
    Segment { from: pins[0], to: junction },
    Segment { from: junction, to: pins[1] },
    Segment { from: junction, to: pins[2] },
  ]

  Film { walls, junctions: [junction] }
}

test "a balanced tripod passes" {
  expect tripod(balance_point).connects(pins) and tripod(balance_point).is_at_rest(pins)
}

test "a junction that's a hair out of place isn't at rest" (nudge: Bool) {
  shift = if nudge { at(1e-6, 0.0) } else { at(0.0, 1e-6) }
  expect not tripod(balance_point + shift).is_at_rest(pins)
}

// Whether walls that leave a junction at these bearings, in degrees, pass the check.
fn is_star_at_rest(bearings: [F64]) -> Bool {
  tips = bearings.map(degrees => at((degrees * pi / 180.0).cos(), (degrees * pi / 180.0).sin()))
  walls = tips.map(tip => Segment { from: Vector {}, to: tip * 3.0 })
  Film { walls, junctions: [Vector {}] }.is_at_rest(walls.map(wall => wall.to))
}

// Two of the angles are off by only half as much, so the check has to look at the third.
test "any one angle that's a millionth of a degree out is refused" {
  (wall, error) = (each(0..3), each(1e-6, -1e-6))
  var bearings: List<F64> = [10.0, 130.0, 250.0]
  expect is_star_at_rest(bearings)
  bearings[wall] -= error / 2.0
  bearings[(wall + 1) % 3] += error / 2.0
  expect not is_star_at_rest(bearings)
}

test "a fourth wall spoils a junction" { expect not is_star_at_rest([10.0, 130.0, 250.0, 300.0]) }

test "a junction can't escape the check by being left off the list" {
  expect not Film { ..tripod(at(3.0, 1.0)), junctions: [] }.is_at_rest(pins)
}

test "two walls at 120° are no junction" {
  var film = tripod(balance_point)
  film.walls.truncate(2)
  expect not film.is_at_rest(pins)
}

test "a wall that leaves the plate, or has no length, doesn't fit" {
  expect tripod(balance_point).fits_plate()
  expect not tripod(each(at(9.0, 1.0), at(1.0, -1.0), pins[2])).fits_plate()
}

test "a film that misses a pin doesn't connect them" {
  expect not tripod(balance_point).connects(pins + [at(8.0, 8.0)])
}

test "a film in two pieces doesn't connect them, though it touches them all" {
  (a, b) = (at(8.0, 8.0), at(8.0, 6.0))
  island = Film { walls: [Segment { from: a, to: b }, Segment { from: b, to: a }] }
  expect not tripod(balance_point).with_more(island).connects(pins + [a, b])
}
