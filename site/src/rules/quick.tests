import ./grid { Point, places }
import ./plates { deal }
import ./steiner { shortest_film }

fn expect_right_length(points: [Point]) {
  pins = places(points)
  length = shortest_film(pins).length()
  expect has_length_within(pins, length - 1e-9, length + 1e-9)
  expect not has_length_within(pins, 0.0, length - 1e-9)
  expect not has_length_within(pins, length + 1e-9, 99.0)
}

test "the quick length is the shortest film's, for any three to five pins" (points: [Point; 5]) {
  pins = Set.of(points).keys()
  for count in 3..=pins.size { expect_right_length(pins[..count]) }
}

// Pins that are thrown down at random hardly ever hold three junctions, but the plates' do.
test "on every plate, the quick length is the hidden film's, whichever pin comes first" {
  set_time_limit(120s)
  pins = deal(each(1..=100)).layout.pins
  for first in 0..pins.size { expect_right_length(pins[first..] + pins[..first]) }
}
