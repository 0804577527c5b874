import ./grid
import ./grid { places }
import ./plates { deal }
import ./steiner { shortest_film }

// The junction is at (3, √3), and one wall runs straight down from it to (3, 5).
fn tripod() -> Film {
  shortest_film(places([Point { x: 0, y: 0 }, Point { x: 6, y: 0 }, Point { x: 3, y: 5 }]))
}

test "a peephole far from the film shows nothing" {
  expect look(tripod(), Square { x: 6, y: 6 }).finding() == :nothing
}

test "a wall that's half a step from the center shows as a chord" {
  sight = look(tripod(), Square { x: 3, y: 3 })
  [piece] = sight.pieces else panic("there should be one piece")
  expect sight.finding() == :wall
  expect piece.from.distance_to(Vector { x: 3.0, y: 3.5 - 0.11.sqrt() }) < 1e-9
  expect piece.to.distance_to(Vector { x: 3.0, y: 3.5 + 0.11.sqrt() }) < 1e-9
}

test "a wall doesn't show beyond the pin that it ends at" {
  expect look(tripod(), Square { x: 3, y: 4 }).finding() == :wall
  expect look(tripod(), Square { x: 3, y: 5 }).finding() == :nothing
}

test "a junction shows with its three walls" {
  sight = look(tripod(), Square { x: 2, y: 1 })
  expect sight.finding() == :junction and sight.pieces.size == 3
}

// The junction is 0.586 from this square's center, and two of its walls leave the rim at once.
test "a junction that's only just inside the rim still shows its three walls" {
  sight = look(deal(1).layout.film, Square { x: 2, y: 4 })
  expect sight.finding() == :junction and sight.pieces.size == 3
}

// This wall passes 0.5999 from the center, so its chord is 0.022 long.
test "a wall that only just cuts the rim shows, and one that just misses it doesn't" {
  (x, finding) = each((1.0999, Finding.wall), (1.1001, Finding.nothing))
  film = Film { walls: [Segment { from: Vector { x, y: -2.0 }, to: Vector { x, y: 3.0 } }] }
  expect look(film, Square { x: 0, y: 0 }).finding() == finding
}

// The part of the wall that's within 0.6 of the center, by solving a quadratic for the share of the
// way along it. This shares no geometry with `look`.
fn chord_of(wall: Segment, square: Square) -> Segment? {
  (x, y) = (wall.from.x - F64(square.x) - 0.5, wall.from.y - F64(square.y) - 0.5)
  (dx, dy) = (wall.to.x - wall.from.x, wall.to.y - wall.from.y)
  (a, b, c) = (dx * dx + dy * dy, x * dx + y * dy, x * x + y * y - 0.36)
  if b * b <= a * c { return none }
  root = (b * b - a * c).sqrt()
  (enters, leaves) = (max((-b - root) / a, 0.0), min((-b + root) / a, 1.0))
  if enters >= leaves { return none }
  Segment {
    from: Vector { x: wall.from.x + dx * enters, y: wall.from.y + dy * enters },
    to: Vector { x: wall.from.x + dx * leaves, y: wall.from.y + dy * leaves },
  }
}

fn apart(a: Vector, b: Vector) -> F64 { (a.x - b.x).hypot(a.y - b.y) }

// The wall from its left end, or from its top if it's upright.
fn rightward(wall: Segment) -> Segment {
  ends = [wall.from, wall.to].sorted_by(end => end.x + end.y * 1e-9)
  Segment { from: ends[0], to: ends[1] }
}

fn expect_exact_views(film: Film) {
  for square in grid.all_squares() {
    sight = look(film, square)
    chords = film.walls.filter_map(wall => chord_of(rightward(wall), square))
    expect sight.pieces.size == chords.size
    for i, piece in sight.pieces {
      expect apart(piece.from, chords[i].from) < 1e-10 and apart(piece.to, chords[i].to) < 1e-10
    }

    center = Vector { x: F64(square.x) + 0.5, y: F64(square.y) + 0.5 }
    expect sight.junctions == film.junctions.filter(junction => apart(junction, center) < 0.6)
    for junction in sight.junctions {
      expect sight.pieces.count(piece => piece.from == junction or piece.to == junction) == 3
    }
  }
}

test "a peephole shows all the film that's inside its rim, and no more" (pins: [Point; 4]) {
  if grid.are_distinct(pins) { expect_exact_views(shortest_film(places(pins))) }
}

test "on every plate, every square shows all the film that's inside its rim, and no more" {
  expect_exact_views(deal(each(1..=100)).layout.film)
}

// The search lists the walls outward from the first pin, which the player mustn't be able to tell.
fn expect_same_views_from_either_end(film: Film) {
  turned = Film { ..film, walls: film.walls.map(wall => Segment { from: wall.to, to: wall.from }) }
  for square in grid.all_squares() {
    (pieces, others) = (look(film, square).pieces, look(turned, square).pieces)
    expect pieces.size == others.size
    for i, piece in pieces {
      expect apart(piece.from, others[i].from) < 1e-10 and apart(piece.to, others[i].to) < 1e-10
    }
  }
}

test "a view is the same whichever way its walls run" (pins: [Point; 4]) {
  if grid.are_distinct(pins) {
    expect_same_views_from_either_end(shortest_film(places(pins)))
  }
}

test "on every plate, a view is the same whichever way its walls run" {
  expect_same_views_from_either_end(deal(each(1..=100)).layout.film)
}
