import ../helpers/games { first_pins, played, points, searched }
import ./plates { PlateNumber }

fn others_after(number: PlateNumber, squares: Str, marks: Str) -> Others {
  game = played(number, squares, marks)
  others_of(game, searched(game))
}

fn few(sets: [Str]) -> Others { :few(sets.map(names => points(names))) }

test "the first plate's head start leaves one answer, in whatever order it's marked" {
  expect others_after(1, "", each(first_pins, "H4 A2 C7")) == :alone
}

test "the real pins are listed like any other answer" {
  set_time_limit(120s)
  answers = searched(played(77, "E4 B3", ""))
  expect others_of(played(77, "E4 B3", "A5 B1 F7 G3 G8"), answers)
    == few(["A5 B1 E8 F7 G3", "A5 B1 F7 G3 H2"])
  expect others_of(played(77, "E4 B3", "A5 B1 E8 F7 G3"), answers)
    == few(["A5 B1 F7 G3 G8", "A5 B1 F7 G3 H2"])
}

test "those that share more points come first, and then they go alphabetically" {
  expect others_after(31, "", "A2 A7 G2 G6") == few([
    "A1 A7 G2 G5", "A3 A7 G2 G7", "A4 A7 G2 G8", "A5 A7 G2 G9", "A7 B2 G2 H6", "A7 B3 G2 H7",
  ])
}

test "a set that's nearly tied is no look-alike, though it can have one" {
  set_time_limit(120s)
  answers = searched(played(59, "", ""))
  expect others_of(played(59, "", "B5 D1 E8 I1 I5"), answers) == :alone
  expect others_of(played(59, "", "B5 C1 D8 I1 I5"), answers) == few(["B5 D1 E8 I1 I5"])
}

test "a look-alike needn't have its level's count of junctions" {
  set_time_limit(120s)
  expect others_after(53, "", "A4 C7 D1 H6 I2") == few(["A1 B6 E2 H6 I1"])
}

test "nine look-alikes are listed, and ten are many" {
  set_time_limit(120s)
  :few(nine) = others_after(96, "B8 G8 H2 H7", "A3 C9 F1 H7 I1") else panic("they're few")
  expect nine.size == 9 and nine[0] == points("A7 D1 G9 H6 I1")
  expect others_after(96, "C1 C6 D8 G5 H5", "A3 C9 F1 H7 I1") == :many
}

test "nothing is known of marks that don't fit, or from a search of other evidence" {
  answers = searched(played(1, "", ""))
  expect others_of(played(1, "", first_pins), none) == :unknown
  expect others_of(played(1, "", each("A2 C7", "A2 D7 H4")), answers) == :unknown
  expect others_of(played(1, "G7", first_pins), answers) == :unknown
  expect others_of(played(31, "", "A2 A7 G2 G6"), answers) == :unknown
}
