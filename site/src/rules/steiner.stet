// Finds every film that can join a few pins, by Melzak's construction.
//
// If two walls leave a junction at 120° for the points A and B, the third wall points straight away
// from the tip of an equilateral triangle on AB. So that tip can stand in for both points. Folding
// pairs into tips leaves one straight line, and unfolding them again places each junction exactly.
import ./film { Film }
import ./geometry { Segment, Vector, hair }

// A wall that's shorter than this has shrunk to nothing. The film without it is listed anyway.
const vanishing = 1e-9

// Two films tie if their lengths are closer than this, which only rounding would explain.
const tie_slack = 1e-9

// All that lies at the far end of one wall, before it's known where that wall starts.
type Branch =
  | pin(at: Vector, beyond: Frozen<Film>)
  | fork(tip: Vector, left: Frozen<Branch>, right: Frozen<Branch>)

// The point that the branch's wall heads for.
fn Branch.aim(self) -> Vector {
  match self {
    :pin(at, _) => at
    :fork(tip, _, _) => tip
  }
}

// Every tree of straight walls that joins the pins and has 120° at each free junction, once each.
// It includes the trees that turn sharply at a pin, though real soap would slide off those.
pub fn all_films(pins: [Vector]) -> List<Film> {
  root = pins.first() else return []
  films_from(root, pins[1..])
}

// If films tie, it's the one whose walls come first by their middles, from left to right and then
// downward. The pins are sorted, so that their order can't even change the rounding.
pub fn shortest_film(pins: [Vector]) -> Film {
  films = all_films(in_fixed_order(pins))
  least = films.map(film => film.length()).min() else return Film {}
  tied = films.filter(film => film.length() - least < tie_slack)
  tied.min_by(film => film.walls.map(rounded_middle).sorted()) else Film {}
}

pub fn in_fixed_order(pins: [Vector]) -> List<Vector> { pins.sorted_by(pin => (pin.x, pin.y)) }

// Two middles that are in line mustn't be told apart by a last digit.
fn rounded_middle(wall: Segment) -> (F64, F64) {
  middle = (wall.from + wall.to) / 2.0
  ((middle.x / hair).round(), (middle.y / hair).round())
}

// One of the root's walls leads to the first of the other pins, and to any share of the rest. What
// that wall doesn't lead to is another film from the same root.
fn films_from(root: Vector, others: [Vector]) -> List<Film> {
  first = others.first() else return [Film {}]
  var films = List<Film>()
  for (shared, remaining) in splits(others[1..]) {
    rests = films_from(root, remaining)
    for branch in branches([first] + shared) {
      var limb = Film {}
      if not unfold(branch, root, edit limb) { continue }
      for rest in rests { films.push(limb.with_more(rest)) }
    }
  }

  films
}

// Every way for one wall to lead to all of these pins.
fn branches(pins: [Vector]) -> List<Frozen<Branch>> {
  var found = List<Frozen<Branch>>()
  for i, pin in pins {
    for beyond in films_from(pin, pins[..i] + pins[i + 1..]) {
      found.push(Frozen.of(Branch.pin(pin, Frozen.of(beyond))))
    }
  }

  // Each split comes up both ways round, which puts the tip on each side in turn.
  for (left_pins, right_pins) in splits(pins) {
    if left_pins.is_empty() or right_pins.is_empty() { continue }
    rights = branches(right_pins)
    for left in branches(left_pins) {
      for right in rights {
        found.push(Frozen.of(Branch.fork(tip_over(left.aim(), right.aim()), left, right)))
      }
    }
  }

  found
}

pub fn tip_over(left: Vector, right: Vector) -> Vector {
  left + (right - left).turned_60(:clockwise)
}

// Every way to deal the pins into two piles.
fn splits(pins: [Vector]) -> List<(List<Vector>, List<Vector>)> {
  first = pins.first() else return [([], [])]
  splits(pins[1..]).flat_map(((left, right)) => [([first] + left, right), (left, [first] + right)])
}

// Adds the branch's walls to the film, starting at `from`. Returns false if they can't meet at
// 120°.
fn unfold(branch: Branch, from: Vector, edit film: Film) -> Bool {
  match branch {
    :pin(at, beyond) => {
      film.walls.push(Segment { from, to: at })
      film.walls.extend(beyond.walls)
      film.junctions.extend(beyond.junctions)
      true
    }
    :fork(tip, left, right) => {
      junction = junction_between(from, tip, left.aim(), right.aim()) else return false
      film.walls.push(Segment { from, to: junction })
      film.junctions.push(junction)
      unfold(left, junction, edit film) and unfold(right, junction, edit film)
    }
  }
}

// The junction is where the line from the tip to `from` leaves the circle round the triangle. That
// has to be on the arc between `left` and `right`, and short of `from`.
pub fn junction_between(from: Vector, tip: Vector, left: Vector, right: Vector) -> Vector? {
  heading = tip.direction_to(from)
  center = (tip + left + right) / 3.0
  chord = 2.0 * (center - tip).dot(heading)
  is_on_arc = (left - tip).cross(heading) > vanishing and (right - tip).cross(heading) < -vanishing
  if is_on_arc and chord < tip.distance_to(from) - vanishing { tip + heading * chord } else { none }
}
