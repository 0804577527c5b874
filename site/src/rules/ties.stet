// The order in which the marks were put down changes nothing, even where two films tie on them.
import ./game { Game }
import ./grid { Point, places }
import ./look_alike { LookAlike }
import ./sketch { sketch_of }
import ./steiner { in_fixed_order, shortest_film }

// The claims on the wipe's question and on a suggestion are worded by this film too.
pub proof fn one_film_for_any_order(points: [Point], reordered: [Point]) {
  require is_permutation(points, reordered)
  claim identical(shortest_film(places(points)), shortest_film(places(reordered)))

  (first, second) = (in_fixed_order(places(points)), in_fixed_order(places(reordered)))
  prove is_permutation(places(points), places(reordered))
  prove is_permutation(first, second)
  proof permutation_sorted(first, second, (a, b) => (a.x, a.y) < (b.x, b.y))
  prove identical(first, second)
}

// So the dashed film is the same, and so are the squares that any look-alike outlines.
pub proof fn one_picture_for_any_order(game: Game, other: Game, pins: [Point]) {
  require game.pin_count() == other.pin_count() and is_permutation(game.marks, other.marks)
  claim identical(sketch_of(game), sketch_of(other))
  claim LookAlike(pins, game.marks).telling == LookAlike(pins, other.marks).telling

  one_film_for_any_order(game.marks, other.marks)
}
