// Whether the player should be asked before the paint is wiped.
import ./coach { advise }
import ./game { Game, Refusal }
import ./grid { places }
import ./others { Others }
import ./sketch { comparison, fits_peepholes, is_same_length, sketch_of }
import ./steiner { shortest_film }
import ./tools { Tool }

// What the player can see to be wrong with their marks. `by` is in the readout's words.
pub type Doubt = unmarked(pins: Size) | misfit | wrong_length(by: Text)

pub fn doubt_about(game: Game) -> Doubt? {
  spec missing = game.pin_count() - game.marks.size
  spec film = shortest_film(places(game.marks))
  spec fits = fits_peepholes(film, game.sights())

  claim (result is none)
    == (missing == 0 and fits and is_same_length(film.length(), game.film_length()))

  // It's the first of the three that applies.
  claim if result is some(doubt) {
    match doubt {
      :unmarked(pins) => pins == missing and missing > 0
      :misfit => missing == 0 and not fits
      :wrong_length(by) =>
        missing == 0 and fits and by == comparison(film.length(), game.film_length())
    }
  }

  sketch = sketch_of(game) else return :unmarked(game.marks_left())
  if not fits_peepholes(sketch, game.sights()) { return :misfit }
  (sketched, hidden) = (sketch.length(), game.film_length())
  if is_same_length(sketched, hidden) { none } else { :wrong_length(comparison(sketched, hidden)) }
}

// If the advice could tell the player that their marks are wrong, they're asked.
pub proof fn no_warning_is_passed_over(game: Game, others: Others, tool: Tool, refusal: Refusal?) {
  claim if sketch_of(game) returns sketch
      and advise(game, sketch, others, tool, refusal) returns :misfit | :wrong_length {
    if doubt_about(game) returns doubt { doubt is not none }
  }
}
