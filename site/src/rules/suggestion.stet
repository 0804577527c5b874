// The best square to scratch next. What a square will show is hidden, so each goes by its worst
// case. To go by what it really shows would give the pins away.
import ./film { Film }
import ./game { Game }
import ./grid { Point, Square, all_squares, places }
import ./peephole { look }
import ./sketch { fits_peepholes }
import ./steiner { shortest_film }

// The answers in play are the marks and their look-alikes. It's none if no square is sure to help.
pub fn suggestion_for(game: Game, look_alikes: [List<Point>]) -> Square? {
  films = ([game.marks] + look_alikes).map(pins => shortest_film(places(pins)))
  best_square(films, game.sights().map(sight => sight.square))
}

fn best_square(films: [Film], open: [Square]) -> Square? {
  all_squares()
    .filter(square => not open.has(square) and most_left(films, square) < films.size)
    .min_by(square => (most_left(films, square), square.x, square.y))
}

// The most films that could still fit once the square is open, whichever is the hidden one.
fn most_left(films: [Film], square: Square) -> Int {
  counts = films.map(hidden => films.count(film => fits_peepholes(film, [look(hidden, square)])))
  counts.max() else 0
}
