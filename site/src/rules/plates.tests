import math { pi }
import ./relaxation

test "the levels share out the hundred plates in order" {
  expect Level.all.flat_map(level => level.numbers()) == List.filled_by(100, i => i + 1)
  expect Level.all.all(level => level.numbers().all(number => level_of(number) == level))
}

// The angles from each wall at this place round to the next, in degrees.
fn angles_at(film: Film, place: Vector) -> List<F64> {
  var bearings = List<F64>()
  for wall in film.walls {
    if wall.from != place and wall.to != place { continue }
    away = wall.from + wall.to - place * 2.0
    bearings.push(away.y.atan2(away.x) * 180.0 / pi)
  }

  bearings.sort()
  List.filled_by(
    bearings.size,
    i => (bearings[(i + 1) % bearings.size] - bearings[i]).floor_mod(360.0),
  )
}

// This asks of every plate what the brief does, by other means than the code's own.
test "every plate hides the shortest film, with a clear lead and equal angles" {
  set_time_limit(120s)
  number = each(1..=100)
  layout = deal(number).layout
  length = layout.film.length()
  settled = relaxation.settled_lengths(layout.pins.map(pin => (F64(pin.x), F64(pin.y))))
  expect settled[0].is_near(length, 0.002)

  // Several wirings can settle into the same film, but only if it lacks a junction.
  ties = settled.count(other => other < length * 1.01 - 0.002)
  expect ties == settled.count(other => other < length + 0.002)
  expect ties == 1 or level_of(number) == :dark
  for junction in layout.film.junctions {
    expect angles_at(layout.film, junction).map(angle => angle.to_fixed(6)) == ["120.000000"; 3]
  }
}

test "every plate is what its level says, and can be seen through peepholes" {
  number = each(1..=100)
  plate = deal(number)
  level = level_of(number)
  film = plate.layout.film
  expect plate.layout.pins.size == level.pins and film.junctions.size == level.junctions
  expect plate.peepholes == level.peepholes
  expect plate.head_start.map(square => look(film, square).finding())
    == (if level == :dark { none } else { some(:wall) })
  for junction in film.junctions {
    expect all_squares().any(square => look(film, square).junctions == [junction])
  }
}

test "on a dark plate the film bends round one pin, by enough to be seen" {
  layout = deal(each(76..=100)).layout
  corners = layout.pins.map(pin => angles_at(layout.film, pin.place())).filter(it => it.size > 1)
  [[one_side, other_side]] = corners else panic("one pin should have two walls")
  expect 120.0 <= min(one_side, other_side) <= 160.1
}

test "no two plates are alike" {
  set_time_limit(120s)
  pin_sets = List.filled_by(100, i => deal(i + 1).layout.pins.map(pin => (pin.x, pin.y)).sorted())
  expect Set.of(pin_sets).size == 100
}

// Saved games and links name a plate by its number, so a change to the dealing would spoil them.
test "the plates are the ones that people have played" {
  set_time_limit(120s)
  var checksum = 0
  for number in 1..=100 {
    plate = deal(number)
    start = plate.head_start.map(square => square.x * 8 + square.y) else 64
    for part in plate.layout.pins.map(pin => pin.x * 9 + pin.y) + [start] {
      checksum = (checksum * 81 + part) % 1_000_000_007
    }
  }

  expect checksum == 808_454_826
}
