import ./relaxation

const root_3 = 3.0.sqrt()

fn spots(pairs: [(Int, Int)]) -> List<Vector> {
  pairs.map(((x, y)) => Vector { x: F64(x), y: F64(y) })
}

test "no pins, or one, hold no film" {
  expect shortest_film([]) == Film {}
  expect shortest_film(spots([(2, 2)])) == Film {}
}

test "three pins meet at the point that sees each pair at 120°" {
  film = shortest_film(spots([(0, 0), (6, 0), (3, 5)]))
  [junction] = film.junctions else panic("there should be one junction")
  expect junction.distance_to(Vector { x: 3.0, y: root_3 }) < 1e-12
  expect film.length().is_near(5.0 + 3.0 * root_3, 1e-12)
}

test "a corner that's wider than 120° needs no junction" {
  film = shortest_film(spots([(0, 0), (4, 1), (8, 0)]))
  expect film.junctions.is_empty() and film.length().is_near(2.0 * 17.0.sqrt(), 1e-12)
}

test "pins in a row are joined along it" {
  expect shortest_film(spots([(3, 1), (0, 1), (8, 1), (5, 1)])).length() == 8.0
}

test "a square has two shortest films, and each is listed once" {
  lengths = all_films(spots([(0, 0), (4, 0), (4, 4), (0, 4)])).map(film => film.length())
  expect lengths.count(length => length < 4.0 * (1.0 + root_3) + 1e-9) == 2
  expect lengths.all(length => length > 4.0 * (1.0 + root_3) - 1e-9)
}

test "all 125 trees on five pins that have no junction are listed" {
  films = all_films(spots([(0, 0), (5, 1), (8, 4), (4, 8), (1, 5)]))
  expect films.count(film => film.junctions.is_empty()) == 125
}

type Step = Int where 0 <= it <= 8

test "the shortest film is as long as sliding junctions find" (pairs: [(Step, Step); 5]) {
  var pins = List<(Int, Int)>()
  for (x, y) in pairs {
    if not pins.has((x, y)) { pins.push((x, y)) }
  }

  if pins.size < 2 { return }
  settled = relaxation.settled_lengths(pins.map(((x, y)) => (F64(x), F64(y))))
  expect shortest_film(spots(pins)).length().is_near(settled[0], 0.002)
}
