// The film that the player's marks would hold, to compare with the hidden one.
import ./film { Film }
import ./game { Game }
import ./grid { places }
import ./peephole { Sight, look }
import ./steiner { shortest_film }

// There's none until every pin has a mark, since part of a layout holds quite another film.
pub fn sketch_of(game: Game) -> Film? {
  if game.marks_left() == 0 { shortest_film(places(game.marks)) } else { none }
}

// The first way in which the marks fall short, if any. A wrong length comes with the sketch's.
pub type Fit = unmarked | misfit | wrong_length(sketched: F64) | fits

// `sketch` is `sketch_of(game)`, which the page may have to hand.
pub fn fit_of(game: Game, sketch: Film?) -> Fit {
  film = sketch else return :unmarked
  if not fits_peepholes(film, game.sights()) { return :misfit }
  length = film.length()
  if is_same_length(length, game.film_length()) { :fits } else { :wrong_length(length) }
}

pub fn marks_fit(game: Game) -> Bool { fit_of(game, sketch_of(game)) is :fits }

// Whether the sketch would look just like the hidden film, through every peephole.
pub fn fits_peepholes(sketch: Film, sights: [Sight]) -> Bool {
  sights.all(sight => {
    pieces = look(sketch, sight.square).pieces
    pieces.size == sight.pieces.size
      and pieces.all(piece => sight.pieces.any(seen => seen.covers(piece) and piece.covers(seen)))
  })
}

// Lengths are shown in hundredths of a step, and compared as they're shown.
pub fn hundredths(length: F64) -> Int {
  (length * 100.0).round().to_int() else panic("not a length")
}

fn decimal(count: Int) -> Text { "{count / 100}.{(count % 100).zero_pad(2)}" }

pub fn length_text(length: F64) -> Text { decimal(hundredths(length)) }

pub fn is_same_length(sketched: F64, hidden: F64) -> Bool {
  hundredths(sketched) == hundredths(hidden)
}

pub fn comparison(sketched: F64, hidden: F64) -> Text {
  excess = hundredths(sketched) - hundredths(hidden)
  if excess == 0 { return "Same length" }
  "{decimal(excess.abs())} too {if excess > 0 { "long" } else { "short" }}"
}

expect length_text(9.996) == "10.00" and length_text(7.051) == "7.05"
expect comparison(10.004, 9.996) == "Same length"
expect comparison(10.006, 10.004) == "0.01 too long"
expect comparison(8.0, 10.57) == "2.57 too short"
