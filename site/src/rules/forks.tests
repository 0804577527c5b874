import ./grid { Square }
import ./peephole { look }
import ./plates { deal }
import ./rulers { rulers_for }

// Plate 1's junction is at (2.663, 3.937). These squares show its walls to (0, 1) and to (7, 3).
const upper_wall = Square { x: 1, y: 2 }
const right_wall = Square { x: 4, y: 3 }

fn rulers_through(squares: [Square]) -> List<Ruler> {
  film = deal(1).layout.film
  rulers_for(squares.map(square => look(film, square)))
}

fn tap(x: F64, y: F64) -> Stroke { Stroke { from: Vector { x, y }, to: Vector { x, y } } }

test "a fork snaps to where two rulers cross, and its free arm finds the third pin" {
  rulers = rulers_through([upper_wall, right_wall])
  [fork] = forks_after([], rulers, each(tap(2.55, 3.8), tap(2.8, 3.92))) else panic("no fork")
  expect fork.at.distance_to(deal(1).layout.film.junctions[0]) < 1e-9
  expect fork.arms().any(arm => arm.distance_to(Vector { x: 2.0, y: 6.0 }) < 1e-9)
}

test "a fork opens away from the peephole, on either side of it" {
  rulers = rulers_through([right_wall])
  expect forks_after([], rulers, tap(6.0, 3.2)).map(fork => fork.heading.x > 0.0) == [true]
  expect forks_after([], rulers, tap(1.0, 4.3)).map(fork => fork.heading.x > 0.0) == [false]
}

test "each ruler holds one fork, which a tap takes off" {
  rulers = rulers_through([upper_wall, right_wall])
  var forks = List<Fork>()
  for stroke in [tap(6.0, 3.2), tap(5.5, 7.07), tap(1.0, 4.3)] {
    forks = forks_after(forks, rulers, stroke)
  }

  expect forks.map(fork => fork.at.x.to_fixed(1)) == ["5.5", "1.0"]
  expect forks_after(forks, rulers, tap(5.6, 7.0)) == forks[1..]
  expect forks_after(forks, rulers, tap(7.0, 0.0)) == forks
}

test "a fork falls off when the junction turns up before it" {
  forks = forks_after([], rulers_through([upper_wall]), tap(5.5, 7.07))
  expect still_riding(forks, rulers_through([upper_wall, right_wall])).size == 1
  expect still_riding(forks, rulers_through([upper_wall, Square { x: 2, y: 3 }])).is_empty()
}

test "a fork stays on its ruler, with arms of some length, however far it's dragged" (
  x: i8,
  y: i8,
) {
  rulers = rulers_through([upper_wall, right_wall])
  stroke = Stroke { from: Vector { x: 6.0, y: 3.2 }, to: Vector { x: F64(x), y: F64(y) } / 4.0 }
  [fork] = forks_after([], rulers, stroke) else panic("no fork")
  expect fork.rides(rulers[1]) and fork.arms().all(arm => arm.length() > 0.0)
}

// The grip is anywhere on the fork's disc, and the slide is up to two steps each way.
test "a fork slides as far as the pointer does, wherever it's held" (grip: (i8, i8), slide: i8) {
  rulers = rulers_through([upper_wall])
  [fork] = forks_after([], rulers, tap(2.66, 3.94)) else panic("no fork")
  from = fork.at + Vector { x: F64(grip.0), y: F64(grip.1) } * (0.21 / 128.0)
  shift = fork.heading * (F64(slide) / 64.0)
  var stroke = Stroke { from, to: from }
  for place in [from + Vector { x: 3.0 }, from + shift] { stroke.go_to(place) }
  [slid] = forks_after([fork], rulers, stroke) else panic("no fork")
  expected = if shift.length() < 0.1 { fork.at } else { fork.at + shift }
  expect slid.at.distance_to(expected) < 1e-9
}

test "a fork that's held near its edge still snaps to a crossing, and comes off at a tap" {
  rulers = rulers_through([upper_wall, right_wall])
  [fork] = forks_after([], rulers, tap(5.5, 7.07)) else panic("no fork")
  (grip, junction) = (fork.heading * each(-0.29, 0.29), deal(1).layout.film.junctions[0])
  stroke = Stroke { from: fork.at + grip, to: junction + grip + fork.heading * 0.15 }
  [slid] = forks_after([fork], rulers, stroke) else panic("no fork")
  expect slid.at.distance_to(junction) < 1e-9
  expect forks_after([fork], rulers, tap(stroke.from.x, stroke.from.y)).is_empty()
}
