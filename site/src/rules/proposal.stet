// Proposes pins for a plate. Five pins that are thrown down at random hardly ever hold three
// junctions, so this grows a film of the right shape, and moves its ends to the nearest grid
// points. Whatever film those pins really hold is for layout.stet to find and judge.
import random { Rng }
import ./geometry { Turn, Vector }
import ./grid { Point, nearest_point, squares_across }

// The growing end of a wall.
data Tip { at: Vector, heading: Vector }

// This is none if the film grew off the grid.
pub fn propose_pins(pin_count: Int, junction_count: Int, edit rng: Rng) -> List<Point>? {
  start = Vector { x: rng.float(), y: rng.float() } * F64(squares_across)
  heading = Vector { x: 0.5, y: 0.5 }.direction_to(Vector { x: rng.float(), y: rng.float() })
  var ends: List<Vector> = [start]
  var tips: List<Tip> = [grown(start, heading, edit rng)]

  // Each step adds one pin, by forking a wall or by bending it round a pin.
  var is_fork = List.filled_by(pin_count - 2, step => step < junction_count)
  rng.shuffle(edit is_fork)
  for forks in is_fork {
    tip = tips.swap_remove(rng.below(tips.size))
    if forks {
      for turn in Turn.all {
        tips.push(grown(tip.at, tip.heading.turned_60(turn), edit rng))
      }
    } else {
      ends.push(tip.at)
      tips.push(grown(tip.at, bent(tip.heading, edit rng), edit rng))
    }
  }

  var pins = List<Point>()
  for end in ends + tips.map(tip => tip.at) { pins.push(try nearest_point(end)) }
  pins
}

fn grown(from: Vector, heading: Vector, edit rng: Rng) -> Tip {
  Tip { at: from + heading * (1.6 + 3.0 * rng.float()), heading }
}

// A wall can turn by up to 60° at a pin without pulling away from it.
fn bent(heading: Vector, edit rng: Rng) -> Vector {
  turn: Turn = if rng.chance(0.5) { :clockwise } else { :counterclockwise }
  Vector {}.direction_to(heading * rng.float() + heading.turned_60(turn))
}
