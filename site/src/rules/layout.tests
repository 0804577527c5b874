import ./grid { Line }

fn layout_of(pairs: [(Line, Line)]) -> Layout { Layout.of(pairs.map(((x, y)) => Point { x, y })) }

test "a square is rejected, since its film could lie either way" {
  expect layout_of([(1, 1), (5, 1), (5, 5), (1, 5)]) fails Rejection.nearly_tied
}

// The film round a w by h rectangle is w + h√3 long one way, and h + w√3 the other.
test "a rectangle is accepted if its two films are over 1% apart" {
  layout = layout_of([(0, 0), (8, 0), (8, 7), (0, 7)])
  expect layout.film.length().is_near(8.0 + 7.0 * 3.0.sqrt(), 1e-9)
  expect layout.film.junctions.size == 2
}

// Here the tripod is 3 + 4√3 long, which is 9.93, and the two plain walls come to 10.
test "a junction that saves under 1% is a near tie" {
  expect layout_of([(0, 0), (8, 0), (4, 3)]) fails Rejection.nearly_tied
  expect layout_of([(0, 0), (8, 0), (4, 4)]).film.junctions.size == 1

  // This tripod is 6.35 long, and the plain walls come to 6.43, which is 1.3% more.
  expect layout_of([(0, 0), (5, 0), (2, 2)]).film.junctions.size == 1
}

test "a layout needs two to five different pins" {
  expect layout_of([]) fails Rejection.wrong_count
  expect layout_of([(1, 1)]) fails Rejection.wrong_count
  expect layout_of([(0, 0), (1, 0), (2, 0), (3, 0), (4, 0), (5, 0)]) fails Rejection.wrong_count
  expect layout_of([(1, 1), (4, 2), (1, 1)]) fails Rejection.repeated_pin
}

test "the search never offers an unsound film" (pins: [Point; 5]) {
  _ = Layout.of(pins) catch rejection { expect rejection != :unsound_film }
}
