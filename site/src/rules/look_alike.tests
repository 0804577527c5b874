import ../helpers/games { played, points }
import ./grid { are_distinct }
import ./wording { describe_telling }

fn telling(pins: Str, marks: Str) -> Text {
  describe_telling(LookAlike(points(pins), points(marks)).telling)
}

test "the squares that tell two films apart are the same from either side" {
  (a, b, squares) = each(
    ("A5 B1 E8 F7 G3", "A5 B1 F7 G3 G8", "E7 to F8 and F7 to G8"),
    ("A5 B1 F7 G3 H2", "A5 B1 F7 G3 G8", "F7 to G8 and G2 to H3"),
    ("A5 B1 F7 G3 H2", "A5 B1 E8 F7 G3", "E7 to F8 and G2 to H3"),
  )
  expect telling(a, b) == "Outlined squares, where the two films differ: {squares}."
  expect telling(b, a) == telling(a, b)
}

// A peephole reaches a tenth of a step over a line of the grid.
test "a wall along a line of the grid shows on both sides, and squares are told alphabetically" {
  expect telling("A2 B2 C2", "B2 C2 D2").ends_with(": A1 to B2, A2 to B3, C1 to D2 and C2 to D3.")
}

test "a pin that slides along a straight wall changes no square" {
  expect telling("A2 B2 E2", "A2 D2 E2") == "No peephole would tell the two films apart."
}

test "the marks move to a look-alike's pins, however many they share" (pins: [Point; 3]) {
  if not are_distinct(pins) { return }
  game = played(1, "G7", "A1 A2 B1")
  moved = game.after(LookAlike(pins, game.marks).moves_from(game.marks))
  expect moved.marks == pins and moved.scratched == game.scratched and not moved.is_wiped
}
