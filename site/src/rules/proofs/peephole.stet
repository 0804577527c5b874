// Lemmas for the claims in peephole.stet.
part of peephole

spec fn is_unit(way: Vector) -> Bool {
  way.x.abs() <= 1.1 and way.y.abs() <= 1.1 and (way.x * way.x + way.y * way.y - 1.0).abs() <= 1e-13
}

proof fn direction_is_unit(wall: Segment) {
  require is_ordinary(wall)
  claim is_unit(wall.direction())
}

// Going `aside` across a heading and `ahead` along it leads as far as Pythagoras says.
proof fn lands_within_rim(square: Square, heading: Vector, aside: F64, ahead: F64) {
  require is_unit(heading), aside.abs() <= 0.6, ahead.abs() <= 0.7
  require aside * aside + ahead * ahead <= 0.36 + 1e-13

  spec nearest = square.center() + Vector { x: -heading.y, y: heading.x } * aside
  claim is_within_rim(nearest - heading * ahead, square)
  claim is_within_rim(nearest + heading * ahead, square)
}

// The rim fits inside the diamond whose sides stop short of the square's corners.
spec fn is_in_diamond(place: Vector, square: Square, reach: F64) -> Bool {
  (x, y) = (place.x - middle(square).x, place.y - middle(square).y)
  x.abs() <= 2.0 and y.abs() <= 2.0 and (x + y).abs() <= reach and (x - y).abs() <= reach
}

// These are the parabola's tangents at 0.425 and at 0.074.
proof fn square_is_above_tangents(x: F64) {
  require x.abs() <= 20.0
  claim x * x >= 0.85 * x.abs() - 0.18063
  claim x * x >= 0.148 * x.abs() - 0.00548

  prove (x.abs() - 0.425) * (x.abs() - 0.425) >= 0.0
  prove (x.abs() - 0.074) * (x.abs() - 0.074) >= 0.0
}

proof fn rim_is_in_diamond(place: Vector, square: Square) {
  require is_within_rim(place, square)
  claim is_in_diamond(place, square, 0.85)

  square_is_above_tangents(place.x - middle(square).x)
  square_is_above_tangents(place.y - middle(square).y)
}

proof fn line_stays_in_diamond(square: Square, from: Vector, to: Vector, share: F64) {
  require is_in_diamond(from, square, 0.85), is_in_diamond(to, square, 0.85), 0.0 <= share <= 1.0
  claim is_in_diamond(part_way(from, to, share), square, 0.851)
}

proof fn diamond_keeps_off_pin(place: Vector, square: Square, pin: Point) {
  require is_in_diamond(place, square, 0.851)
  claim gap(place, spot(pin)) > 0.1

  (x, y) = (spot(pin).x - place.x, spot(pin).y - place.y)
  prove x.abs() <= 20.0 and y.abs() <= 20.0
  (corner_x, corner_y) = (spot(pin).x - middle(square).x, spot(pin).y - middle(square).y)
  prove 0.49999 <= corner_x.abs() <= 9.0
  prove 0.49999 <= corner_y.abs() <= 9.0
  prove x.abs() + y.abs() >= 0.148 by { cases corner_x >= 0.0, corner_y >= 0.0 }
  square_is_above_tangents(x)
  square_is_above_tangents(y)
  prove x * x + y * y >= 0.0105
}

proof fn piece_keeps_its_junction(wall: Segment, square: Square, junction: Vector) {
  require is_inside(junction, square)
  claim if junction == wall.from or junction == wall.to {
    visible_piece(wall, square) is some(piece) and (junction == piece.from or junction == piece.to)
  }
}

proof fn pieces_keep_their_junction(walls: [Segment], square: Square, junction: Vector) {
  require is_inside(junction, square)
  claim touching(walls.filter_map(wall => visible_piece(wall, square)), junction).size
    >= touching(walls, junction).size

  if walls.size > 0 {
    (earlier, last) = (walls[..walls.size - 1], walls[walls.size - 1])
    pieces_keep_their_junction(earlier, square, junction)
    piece_keeps_its_junction(last, square, junction)
  }
}
