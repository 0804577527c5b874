// The pins and the film that a plate hides. The rules of the brief are claims on this type, so no
// plate can break them, however it was dealt.
import ./brief { has_no_loose_end, is_balanced, is_clear_winner, is_ordinary, joins_up }
import ./film { Film }
import ./grid { Point, are_distinct, places }
import ./steiner { all_films }

pub const most_pins = 5

// Two films are nearly tied unless the longer is at least 1% longer.
pub const clear_lead = 1.01

pub type Layout { pub readonly pins: List<Point>, pub readonly film: Film }
  claim 2 <= @pins.size <= 5 and are_distinct(@pins)
  claim @film.walls.all(is_ordinary)
  claim joins_up(@film, places(@pins)) and has_no_loose_end(@film, places(@pins))
  claim every junction in @film.junctions { is_balanced(@film, junction) }
  claim is_clear_winner(@film, all_films(places(@pins)))

pub type Rejection = wrong_count | repeated_pin | nearly_tied | unsound_film

pub fn Layout.of(pins: [Point]) -> Layout fails Rejection {
  claim if succeeds { result.pins == pins }

  if not (2 <= pins.size <= most_pins) { fail Rejection.wrong_count }
  if not are_distinct(pins) { fail Rejection.repeated_pin }
  spots = places(pins)
  film = clear_winner(all_films(spots)) else fail Rejection.nearly_tied

  // The search isn't proved, so its answer is checked.
  is_sound = film.fits_plate() and film.connects(spots) and film.is_at_rest(spots)
  if not is_sound { fail Rejection.unsound_film }
  Layout { pins, film }
}

// The shortest of the films, or none if it's nearly tied.
pub fn clear_winner(films: [Film]) -> Film? {
  claim if result is some(film) { is_clear_winner(film, films) }

  lengths = films.map(film => film.length())
  shortest = try lengths.find(try lengths.min())
  is_clear = every rival in 0..lengths.size {
    rival == shortest or lengths[rival] >= lengths[shortest] * clear_lead
  }

  if is_clear { films[shortest] } else { none }
}
