import ../helpers/games { played, searched }
import ./grid { Point, all_points, all_squares }
import ./plates { Plate, deal }

// The hidden film is worked out from the pins in another order, so it's rounded differently.
test "on every plate, the right marks aren't doubted, whichever is put down first" {
  set_time_limit(120s)
  plate = deal(each(1..=100))
  pins = plate.layout.pins
  scratched = Game(Plate { ..plate, peepholes: 64, head_start: none })
    .after(all_squares().map(square => :scratch(square)))
  answers = searched(scratched)
  for first in 0..pins.size {
    marks = pins[first..] + pins[..first]
    expect doubt_about(scratched.after(marks.map(pin => :mark(pin))), answers) is none
  }
}

test "with every square open, a mark that's anywhere but on its pin is doubted" {
  set_time_limit(120s)
  plate = deal(each(1, 26, 60, 77))
  pins = plate.layout.pins
  game = Game(Plate { ..plate, peepholes: 64, head_start: none })
    .after(all_squares().map(square => :scratch(square)))
    .after(pins[1..].map(pin => :mark(pin)))
  expect doubt_about(game, none) == some(:unmarked(1))
  for point in all_points().filter(point => not pins.has(point)) {
    expect doubt_about(game.after([:mark(point)]), none) == some(:misfit)
  }
}

test "marks that fit are doubted if they have a look-alike, or the check isn't of this evidence" {
  game = played(31, "", "A3 A7 G2 G7")
  expect doubt_about(game, none) == some(:unchecked)
  expect doubt_about(game, searched(game)) == some(:not_alone)
  settled = played(31, "A3", "A3 A7 G2 G7")
  expect doubt_about(settled, searched(settled)) is none
  expect doubt_about(game, searched(settled)) == some(:unchecked)
}
