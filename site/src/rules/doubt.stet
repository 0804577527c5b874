// Whether the player should be asked before the paint is wiped.
import ./coach { advise }
import ./evidence { evidence_of }
import ./game { Game, Refusal }
import ./grid { Point, places }
import ./others { Answers, others_of }
import ./sketch { comparison, fit_of, fits_peepholes, is_same_length, sketch_of }
import ./steiner { shortest_film }
import ./tools { Tool }

// Why the player can't be sure of their marks. `by` is in the readout's words.
pub type Doubt = unmarked(pins: Size) | misfit | wrong_length(by: Text) | not_alone | unchecked

pub fn doubt_about(game: Game, answers: Answers?) -> Doubt? {
  spec missing = game.pin_count() - game.marks.size
  spec film = shortest_film(places(game.marks))
  spec fits = fits_peepholes(film, game.sights())
  spec agrees = missing == 0 and fits and is_same_length(film.length(), game.film_length())
  spec others = others_of(game, answers)

  claim (result is none) == (agrees and others is :alone)

  // It's the first of the five that applies.
  claim if result is some(doubt) {
    match doubt {
      :unmarked(pins) => pins == missing and missing > 0
      :misfit => missing == 0 and not fits
      :wrong_length(by) =>
        missing == 0 and fits and by == comparison(film.length(), game.film_length())
      :not_alone => agrees and others is :few(_) | :many
      :unchecked => agrees and others is :unknown
    }
  }

  match fit_of(game, sketch_of(game)) {
    :unmarked => :unmarked(game.marks_left())
    :misfit => :misfit
    :wrong_length(sketched) => :wrong_length(comparison(sketched, game.film_length()))
    :fits => match others_of(game, answers) {
      :alone => none
      :few(_) | :many => :not_alone
      :unknown => :unchecked
    }
  }
}

// If the advice could tell the player that their marks are wrong, or may be, they're asked.
pub proof fn no_warning_is_passed_over(
  game: Game,
  answers: Answers?,
  tool: Tool,
  refusal: Refusal?,
) {
  claim if sketch_of(game) returns sketch
      and others_of(game, answers) returns others
      and advise(game, sketch, others, tool, refusal) returns :misfit | :wrong_length | :checking
        | :scratch_more | :must_guess {
    if doubt_about(game, answers) returns doubt { doubt is not none }
  }
}

// Nobody is told "It all fits", or let wipe unasked, and then loses to pins that the search found.
// That it always finds them is tested in search.tests.
pub proof fn sure_marks_win(
  game: Game,
  answers: Answers,
  pins: List<Point>,
  tool: Tool,
  refusal: Refusal?,
) {
  spec is_safe = answers.evidence == evidence_of(game)
    and if answers.sets.has(pins) { pins.all(pin => game.marks.has(pin)) }

  claim if doubt_about(game, answers) returns none { is_safe }
  claim if sketch_of(game) returns sketch
      and others_of(game, answers) returns others
      and advise(game, sketch, others, tool, refusal) returns :all_agrees {
    is_safe
  }
}
