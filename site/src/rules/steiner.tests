import ./plates { deal }
import ./relaxation

const root_3 = 3.0.sqrt()

fn spots(pairs: [(Int, Int)]) -> List<Vector> {
  pairs.map(((x, y)) => Vector { x: F64(x), y: F64(y) })
}

test "no pins, or one, hold no film" {
  expect shortest_film([]) == Film {}
  expect shortest_film(spots([(2, 2)])) == Film {}
}

test "three pins meet at the point that sees each pair at 120°" {
  film = shortest_film(spots([(0, 0), (6, 0), (3, 5)]))
  [junction] = film.junctions else panic("there should be one junction")
  expect junction.distance_to(Vector { x: 3.0, y: root_3 }) < 1e-12
  expect film.length().is_near(5.0 + 3.0 * root_3, 1e-12)
}

test "a corner that's wider than 120° needs no junction" {
  film = shortest_film(spots([(0, 0), (4, 1), (8, 0)]))
  expect film.junctions.is_empty() and film.length().is_near(2.0 * 17.0.sqrt(), 1e-12)
}

test "pins in a row are joined along it" {
  expect shortest_film(spots([(3, 1), (0, 1), (8, 1), (5, 1)])).length() == 8.0
}

test "a square has two shortest films, and each is listed once" {
  lengths = all_films(spots([(0, 0), (4, 0), (4, 4), (0, 4)])).map(film => film.length())
  expect lengths.count(length => length < 4.0 * (1.0 + root_3) + 1e-9) == 2
  expect lengths.all(length => length > 4.0 * (1.0 + root_3) - 1e-9)
}

// The film whose middle wall is level has the walls whose middles are farthest left.
test "a square's film has its middle wall level, wherever the square is and whatever its size" {
  (left, top, side) = (each(0..=3), each(0..=3), each(1..=5))
  corners = [(left, top), (left + side, top), (left, top + side), (left + side, top + side)]
  [first, second] = shortest_film(spots(corners)).junctions else panic("there should be two")
  expect first.y.is_near(second.y, 1e-9)
}

// The last pin is as far from either end of the chain.
test "of two tied films, the one with the wall that's farther left is taken" {
  film = shortest_film(spots([(2, 0), (1, 0), (0, 1), (0, 2), (8, 8)]))
  expect film.walls.any(wall => wall.other_end(Vector { x: 8.0, y: 8.0 }) == Vector { y: 2.0 })
}

// One end of the chain keeps its own wall, and the other gets a junction that leads to the last
// pin.
test "of two tied films whose own walls are as far left, the one whose wall is higher is taken" {
  film = shortest_film(spots([(1, 7), (0, 5), (0, 3), (1, 1), (20, 4)]))
  expect film.walls.any(wall => wall.other_end(Vector { x: 1.0, y: 1.0 }) == Vector { y: 3.0 })
}

test "all 125 trees on five pins that have no junction are listed" {
  films = all_films(spots([(0, 0), (5, 1), (8, 4), (4, 8), (1, 5)]))
  expect films.count(film => film.junctions.is_empty()) == 125
}

type Step = Int where 0 <= it <= 8

test "the shortest film is as long as sliding junctions find" (pairs: [(Step, Step); 5]) {
  var pins = List<(Int, Int)>()
  for (x, y) in pairs {
    if not pins.has((x, y)) { pins.push((x, y)) }
  }

  if pins.size < 2 { return }
  settled = relaxation.settled_lengths(pins.map(((x, y)) => (F64(x), F64(y))))
  expect shortest_film(spots(pins)).length().is_near(settled[0], 0.002)
}

// The keyboard pulls a pin from point to point, so it often stands right on another.
test "a pin that's pulled onto another adds nothing to the film" (pairs: [(Step, Step); 4]) {
  pins = spots(pairs.map(((x, y)) => (Int(x), Int(y))))
  at = each(0..=4)
  doubled = pins[..at] + [pins[each(0..4)]] + pins[at..]
  expect shortest_film(doubled).length().is_near(shortest_film(pins).length(), 1e-9)
}

// A rival that's missing would let a near tie through, and one that's unsound or listed twice would
// reject a fair layout.
fn expect_every_film(pairs: [(Int, Int)]) {
  pins = spots(pairs)
  var unmatched = all_films(pins)
  expect unmatched.all(film => film.connects(pins) and film.is_at_rest(pins))
  for settled in relaxation.settled_films(pins.map(pin => (pin.x, pin.y))) {
    place = unmatched.find_where(film => {
      film.length().is_near(settled.length, 1e-6)
        and film.junctions.size == settled.junctions.size
        and settled.junctions.all(
          ((x, y)) => film.junctions.any(it => it.distance_to(Vector { x, y }) < 1e-4)
        )
    })

    unmatched.remove(place else panic("a film that's {settled.length} long isn't listed"))
  }

  expect unmatched.all(film => film.walls.any(wall => wall.length() < 0.1001))
}

test "the search lists every film that sliding junctions find, once" (pairs: [(Step, Step); 5]) {
  set_time_limit(120s)
  pins = Set.of(pairs.map(((x, y)) => (Int(x), Int(y)))).keys()
  if pins.size >= 2 { expect_every_film(pins) }
}

test "on every plate, the search lists every rival" {
  set_time_limit(120s)
  expect_every_film(deal(each(1..=100)).layout.pins.map(pin => (pin.x, pin.y)))
}
