// One look-alike, set beside the player's marks.
import ./film { Film }
import ./game { Move }
import ./grid { Point, Square, all_squares, places }
import ./peephole { look }
import ./sketch { fits_peepholes }
import ./steiner { shortest_film }

// `telling` has the squares where a peephole would tell its film from that of the marks.
pub data LookAlike { pins: List<Point>, film: Film, telling: List<Square> }

pub fn LookAlike.new(pins: [Point], marks: [Point]) -> LookAlike {
  claim result.pins == pins and identical(result.film, shortest_film(places(pins)))
  claim every square: Square {
    result.telling.has(square)
      == not fits_peepholes(result.film, [look(shortest_film(places(marks)), square)])
  }

  (film, sketch) = (shortest_film(places(pins)), shortest_film(places(marks)))
  telling = all_squares().filter(square => not fits_peepholes(film, [look(sketch, square)]))
  LookAlike { pins, film, telling }
}

// The moves that take the marks to its pins.
pub fn LookAlike.moves_from(self, marks: [Point]) -> List<Move> {
  claim every move in result { move is :unmark(_) | :mark(_) }

  marks.map(point => Move.unmark(point)) + @pins.map(point => Move.mark(point))
}
