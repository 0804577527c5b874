// The best square to scratch next. What a square will show is hidden, so each goes by its worst
// case. To go by what it really shows would give the pins away.
import ./film { Film }
import ./game { Game }
import ./grid { Point, Square, all_squares, places }
import ./peephole { look }
import ./sketch { fits_peepholes }
import ./steiner { shortest_film }

// The answers in play are the marks and their look-alikes. It's none if no square is sure to help.
pub fn suggestion_for(game: Game, look_alikes: [List<Point>]) -> Square? {
  spec in_play = ([game.marks] + look_alikes).map(pins => shortest_film(places(pins)))

  // It never wastes a peephole, and there's one whenever some square wouldn't.
  claim if result is some(best) { not game.is_open(best) and rules_one_out(in_play, best) }
  claim if result is none {
    every square: Square { game.is_open(square) or not rules_one_out(in_play, square) }
  }

  // No square that's still painted does better, and ties go alphabetically.
  claim if result is some(best) {
    every other: Square {
      game.is_open(other)
        or (most_left(in_play, best), best.x, best.y)
          <= (most_left(in_play, other), other.x, other.y)
    }
  }

  films = ([game.marks] + look_alikes).map(pins => shortest_film(places(pins)))
  open = game.sights().map(sight => sight.square)
  all_squares()
    .filter(square => not open.has(square) and most_left(films, square) < films.size)
    .min_by(square => (most_left(films, square), square.x, square.y))
}

// Whichever of the films is the hidden one, some film fails to match it in this square.
spec fn rules_one_out(films: [Film], square: Square) -> Bool {
  every hidden in films {
    any film in films { not fits_peepholes(film, [look(hidden, square)]) }
  }
}

// The most films that could still fit once the square is open, whichever is the hidden one.
fn most_left(films: [Film], square: Square) -> Int {
  spec counts =
    films.map(hidden => films.count(film => fits_peepholes(film, [look(hidden, square)])))
  claim counts.all(count => count <= result) and (films.is_empty() or counts.has(result))
  claim films.is_empty() or (result < films.size) == rules_one_out(films, square)

  left = films.map(hidden => films.count(film => fits_peepholes(film, [look(hidden, square)])))
  left.max() else 0
}
