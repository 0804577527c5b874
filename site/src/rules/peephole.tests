import ./grid
import ./grid { places }
import ./steiner { shortest_film }

// The junction is at (3, √3), and one wall runs straight down from it to (3, 5).
fn tripod() -> Film {
  shortest_film(places([Point { x: 0, y: 0 }, Point { x: 6, y: 0 }, Point { x: 3, y: 5 }]))
}

test "a peephole far from the film shows nothing" {
  expect look(tripod(), Square { x: 6, y: 6 }).finding() == :nothing
}

test "a wall that's half a step from the center shows as a chord" {
  sight = look(tripod(), Square { x: 3, y: 3 })
  [piece] = sight.pieces else panic("there should be one piece")
  expect sight.finding() == :wall
  expect piece.from.distance_to(Vector { x: 3.0, y: 3.5 - 0.11.sqrt() }) < 1e-9
  expect piece.to.distance_to(Vector { x: 3.0, y: 3.5 + 0.11.sqrt() }) < 1e-9
}

test "a wall doesn't show beyond the pin that it ends at" {
  expect look(tripod(), Square { x: 3, y: 4 }).finding() == :wall
  expect look(tripod(), Square { x: 3, y: 5 }).finding() == :nothing
}

test "a junction shows with its three walls" {
  sight = look(tripod(), Square { x: 2, y: 1 })
  expect sight.finding() == :junction and sight.pieces.size == 3
}

fn is_on(segment: Segment, place: Vector) -> Bool {
  segment.from.distance_to(place) + place.distance_to(segment.to) < segment.length() + 1e-9
}

test "a peephole shows the film that's inside its rim, and no more" (pins: [Point; 4]) {
  if not grid.are_distinct(pins) { return }
  film = shortest_film(places(pins))
  for square in grid.all_squares() {
    pieces = look(film, square).pieces
    for piece in pieces {
      expect [piece.from, piece.to].all(end => end.distance_to(square.center()) < 0.6 + 1e-9)
      expect film.walls.any(wall => is_on(wall, piece.from) and is_on(wall, piece.to))
    }

    for wall in film.walls {
      for step in 0..=20 {
        place = wall.from + (wall.to - wall.from) * (F64(step) / 20.0)
        if place.distance_to(square.center()) < 0.54 {
          expect pieces.any(piece => is_on(piece, place))
        }
      }
    }
  }
}
