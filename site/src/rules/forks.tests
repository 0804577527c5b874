import ./grid { Square }
import ./peephole { look }
import ./plates { deal }
import ./rulers { rulers_for }

// Plate 1's junction is at (2.663, 3.937). These squares show its walls to (0, 1) and to (7, 3).
const upper_wall = Square { x: 1, y: 2 }
const right_wall = Square { x: 4, y: 3 }

fn rulers_through(squares: [Square]) -> List<Ruler> {
  film = deal(1).layout.film
  rulers_for(squares.map(square => look(film, square)))
}

fn tap(x: F64, y: F64) -> Stroke { Stroke { from: Vector { x, y }, to: Vector { x, y } } }

test "a fork snaps to where two rulers cross, and its free arm finds the third pin" {
  rulers = rulers_through([upper_wall, right_wall])
  [fork] = forks_after([], rulers, each(tap(2.55, 3.8), tap(2.8, 3.92))) else panic("no fork")
  expect fork.at.distance_to(deal(1).layout.film.junctions[0]) < 1e-9
  expect fork.arms().any(arm => arm.distance_to(Vector { x: 2.0, y: 6.0 }) < 1e-9)
}

test "a fork opens away from the peephole, on either side of it" {
  rulers = rulers_through([right_wall])
  expect forks_after([], rulers, tap(6.0, 3.2)).map(fork => fork.heading.x > 0.0) == [true]
  expect forks_after([], rulers, tap(1.0, 4.3)).map(fork => fork.heading.x > 0.0) == [false]
}

test "each ruler holds one fork, which a tap takes off" {
  rulers = rulers_through([upper_wall, right_wall])
  var forks = List<Fork>()
  for stroke in [tap(6.0, 3.2), tap(5.5, 7.07), tap(1.0, 4.3)] {
    forks = forks_after(forks, rulers, stroke)
  }

  expect forks.map(fork => fork.at.x.to_fixed(1)) == ["5.5", "1.0"]
  expect forks_after(forks, rulers, tap(5.6, 7.0)) == forks[1..]
  expect forks_after(forks, rulers, tap(7.0, 0.0)) == forks
}

test "a fork falls off when the junction turns up before it" {
  forks = forks_after([], rulers_through([upper_wall]), tap(5.5, 7.07))
  expect still_riding(forks, rulers_through([upper_wall, right_wall])).size == 1
  expect still_riding(forks, rulers_through([upper_wall, Square { x: 2, y: 3 }])).is_empty()
}

test "a fork stays on its ruler, with arms of some length, however far it's dragged" (
  x: i8,
  y: i8,
) {
  rulers = rulers_through([upper_wall, right_wall])
  stroke = Stroke { from: Vector { x: 6.0, y: 3.2 }, to: Vector { x: F64(x), y: F64(y) } / 4.0 }
  [fork] = forks_after([], rulers, stroke) else panic("no fork")
  expect fork.rides(rulers[1]) and fork.arms().all(arm => arm.length() > 0.0)
}
