// All that the player has been shown of a painted plate, and the sets of points that would explain
// it. Such a set is called an answer.
import ./game { Game }
import ./grid { Point, are_distinct, places }
import ./layout { clear_winner }
import ./peephole { Sight }
import ./sketch { fits_peepholes, hundredths }
import ./steiner { all_films, shortest_film }

// The length is in hundredths, as the page shows it.
pub data Evidence { pin_count: Size, length: Int, sights: List<Sight> }

pub fn evidence_of(game: Game) -> Evidence {
  Evidence {
    pin_count: game.pin_count(),
    length: hundredths(game.film_length()),
    sights: game.sights(),
  }
}

// Whether marks on these points would fit, and aren't nearly tied.
pub fn Evidence.admits(self, points: [Point]) -> Bool {
  if points.size != @pin_count or not are_distinct(points) { return false }
  film = shortest_film(places(points))
  fits_peepholes(film, @sights)
    and hundredths(film.length()) == @length
    and clear_winner(all_films(places(points))) is not none
}
