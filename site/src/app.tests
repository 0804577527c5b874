// The puzzle's first steps, on plate 1. Its junction is at (2.663, 3.937), and its head start is
// the square whose center is (1.5, 2.5).
import math { tau }
import test_tabs { css, wait }
import ./helpers/canvas { color, look_at, shows_near }
import ./helpers/games { first_pins }
import ./helpers/player {
  checked_headline, choose, drag, mark, named, open_game, point, press, stars, text_of,
  wait_for_check, wipe,
}

with test_tabs

// The squares of the triangle's sides add up to 116, and its area is 15.5. So the square of the
// film's length is 116 / 2 + 2√3 × 15.5.
test "the page opens on a painted plate, with the film's length and one peephole" {
  tab = open_game()
  wait(1s)
  expect text_of(tab, "#hidden-length") == "10.57"
  expect look_at(tab, 1.331, 2.469) == :film and look_at(tab, 1.8, 2.3) == :glass
  expect look_at(tab, 2.331, 4.969) == :paint and look_at(tab, 4.831, 3.469) == :paint
}

test "a peephole shows what's under it, and is paid for once" {
  tab = open_game()
  expect text_of(tab, "#peepholes-left") == "3"
  press(tab, 2.2, 3.1)
  press(tab, 2.8, 3.9)
  wait(1s)
  expect text_of(tab, "#peepholes-left") == "2"
  expect look_at(tab, 2.663, 3.937) == :film and look_at(tab, 2.7, 3.3) == :glass
}

// The grid points are 0.707 from the center, on the diagonals.
test "a hole is drawn out to its rim, and leaves the grid points painted" {
  tab = open_game()
  press(tab, 6.5, 6.5)
  wait(1s)
  for eighth in 0..8 {
    (x, y) = ((F64(eighth) * tau / 8.0).cos(), (F64(eighth) * tau / 8.0).sin())
    expect look_at(tab, 6.5 + 0.54 * x, 6.5 + 0.54 * y) == :glass
    expect color(tab, 6.5 + 0.63 * x, 6.5 + 0.63 * y).g > 120
  }
}

// A row's line tints the dots that it's drawn over, so each pin is compared within its row.
test "through the paint, a pin looks like the grid point beside it" {
  tab = open_game()
  wait(1s)
  expect color(tab, 7.0, 3.0) == color(tab, 8.0, 3.0)
  expect color(tab, 2.0, 6.0) == color(tab, 3.0, 6.0)
  expect look_at(tab, 7.08, 3.08) == :paint and look_at(tab, 2.08, 6.08) == :paint
}

test "there's no fourth peephole, and none in the margin" {
  tab = open_game()
  press(tab, -0.4, 3.5)
  for x in [4.5, 5.5, 6.5, 7.5] { press(tab, x, 6.5) }
  wait(1s)
  expect text_of(tab, "#peepholes-left") == "0"
  expect look_at(tab, 6.5, 6.5) == :glass and look_at(tab, 7.5, 6.5) == :paint
}

test "a ruler carries a wall across the plate, until its junction is found" {
  tab = open_game()
  wait(1s)
  expect shows_near(tab, 5.5, 7.067, :ruler) and not shows_near(tab, 4.831, 3.469, :ruler)
  press(tab, 2.5, 3.5)
  wait(1s)
  expect not shows_near(tab, 5.5, 7.067, :ruler)
  expect shows_near(tab, 4.831, 3.469, :ruler) and shows_near(tab, 2.331, 4.969, :ruler)
}

test "a junction at the very rim shows, with a ruler for each of its walls" {
  tab = open_game()
  press(tab, 2.5, 4.5)
  wait(1s)
  expect text_of(tab, "#on-plate").ends_with("C5 to D6 shows a junction. Ringed: A2, C7 and H4.")
  expect look_at(tab, 2.655, 3.965) == :film and shows_near(tab, 4.831, 3.469, :ruler)
}

test "hovering over a square, or holding it, shows nothing of what's under it" {
  tab = open_game()
  point(tab, 4.5, 3.5)
  tab.pointer_down()
  wait(1s)

  // The square is only shaded, to show where the peephole would go.
  expect 150 < color(tab, 4.5, 3.2).g < color(tab, 5.5, 2.5).g - 15
  expect not shows_near(tab, 6.0, 3.216, :ruler)
  tab.pointer_up()
  wait(1s)
  expect look_at(tab, 4.831, 3.469) == :film and shows_near(tab, 6.0, 3.216, :ruler)
}

test "a full set of marks shows its own film's length beside the hidden one" {
  tab = open_game()
  mark(tab, "A9 D9")
  expect text_of(tab, "#sketch-length, #comparison, #marks-left") == "–|Mark all 3 pins|1"
  press(tab, 8.0, 8.0)
  expect text_of(tab, "#sketch-length, #comparison, #marks-left") == "8.00|2.57 too short|0"
  expect text_of(tab, ".goal strong") == "3 pins" and tab.count(css(".primary, .same")) == 0
  drag(tab, (3.0, 8.0), (4.0, 1.0))

  // A tripod on a base of 8 with a height of 7 is 7 + 4√3 long.
  expect text_of(tab, "#sketch-length, #comparison") == "13.93|3.36 too long"
  wait(1s)
  expect shows_near(tab, 4.05, 1.0, :mark) and not shows_near(tab, 3.05, 8.0, :mark)
  expect look_at(tab, 4.0, 5.691) == :mark
}

test "the length follows a mark while it's dragged, and goes back if it's dropped outside" {
  tab = open_game()
  mark(tab, "A2 H4 C8")
  before = text_of(tab, "#sketch-length")
  point(tab, 2.0, 7.0)
  tab.pointer_down()
  point(tab, 2.0, 6.0)
  expect text_of(tab, "#sketch-length, #comparison") == "10.57|Same length"
  point(tab, 10.0, 6.0)
  tab.pointer_up()
  expect before != "10.57" and text_of(tab, "#sketch-length") == before
}

test "a second press lifts a mark, and there's none beyond the last" {
  tab = open_game()
  mark(tab, "B8 C8 D8 E8 C8")
  wait(1s)
  expect [1.05, 2.05, 3.05, 4.05].map(x => shows_near(tab, x, 7.0, :mark))
    == [true, false, true, false]
}

test "a point that a ruler grazes is ringed, and one that it misses isn't" {
  tab = open_game()
  press(tab, 2.5, 3.5)
  wait(1s)

  // The ruler from the junction passes through (7, 3), and 0.22 below (6, 3).
  expect look_at(tab, 7.0, 3.15) == :ruler and look_at(tab, 6.0, 2.85) == :paint
}

test "doing as the advice says wins the first plate, and a slip is explained" {
  tab = open_game()
  expect text_of(tab, ".coach h2") == "Follow the wall"
  press(tab, 1.5, 2.5)
  expect text_of(tab, ".coach h2, #peepholes-left") == "3|That one’s open already"
  press(tab, 2.5, 3.5)
  expect text_of(tab, ".coach h2") == "A junction"
  for (x, y) in named(first_pins) { press(tab, x, y) }
  wait_for_check()
  expect text_of(tab, ".coach h2") == "It all fits"
  expect text_of(tab, ".primary") == "Wipe the paint away" and tab.count(css(".same")) == 1
  mark(tab, "F6")
  expect text_of(tab, ".coach h2") == "No marks left"
  choose(tab, :fork)
  expect text_of(tab, ".coach h2") == "Try a junction"
}

test "the first game goes as README.md tells it" {
  tab = open_game("/?plate=1")
  expect text_of(tab, ".goal strong, #hidden-length") == "3 pins|10.57"
  press(tab, 2.5, 3.5)
  expect text_of(tab, "#on-plate").ends_with("C4 to D5 shows a junction. Ringed: A2, C7 and H4.")
  for (x, y) in named(first_pins) { press(tab, x, y) }
  expect text_of(tab, "#sketch-length") == "10.57" and checked_headline(tab) == "It all fits"
  wipe(tab)
  expect stars(tab) == "3 of 3 stars" and text_of(tab, "#score") == "You had 2 peepholes to spare."
}

test "random presses break nothing" {
  set_time_limit(120s)
  tab = open_game()
  tab.run_random_steps(60)
}
