// Plate 1 has pins at (0, 1), (7, 3) and (2, 6), and its junction is at (2.663, 3.937). Its head
// start is the square whose center is (1.5, 2.5).
import test_tabs { wait }
import ./player { look_at, open_game, press, shows_near, text_of }

with test_tabs

// The squares of the triangle's sides add up to 116, and its area is 15.5. So the square of the
// film's length is 116 / 2 + 2√3 × 15.5.
test "the page opens on a painted plate, with the film's length and one peephole" {
  tab = open_game()
  wait(1s)
  expect text_of(tab, "#hidden-length") == "10.57"
  expect look_at(tab, 1.331, 2.469) == :film and look_at(tab, 1.8, 2.3) == :glass
  expect look_at(tab, 2.331, 4.969) == :paint and look_at(tab, 4.831, 3.469) == :paint
}

test "a peephole shows what's under it, and is paid for once" {
  tab = open_game()
  expect text_of(tab, "#peepholes-left") == "3"
  press(tab, 2.2, 3.1)
  press(tab, 2.8, 3.9)
  wait(1s)
  expect text_of(tab, "#peepholes-left") == "2"
  expect look_at(tab, 2.663, 3.937) == :film and look_at(tab, 2.7, 3.3) == :glass
}

test "there's no fourth peephole, and none in the margin" {
  tab = open_game()
  press(tab, -0.4, 3.5)
  for x in [4.5, 5.5, 6.5, 7.5] { press(tab, x, 6.5) }
  wait(1s)
  expect text_of(tab, "#peepholes-left") == "0"
  expect look_at(tab, 6.5, 6.5) == :glass and look_at(tab, 7.5, 6.5) == :paint
}

test "a ruler carries a wall across the plate, until its junction is found" {
  tab = open_game()
  wait(1s)
  expect shows_near(tab, 5.5, 7.067, :ruler) and not shows_near(tab, 4.831, 3.469, :ruler)
  press(tab, 2.5, 3.5)
  wait(1s)
  expect not shows_near(tab, 5.5, 7.067, :ruler)
  expect shows_near(tab, 4.831, 3.469, :ruler) and shows_near(tab, 2.331, 4.969, :ruler)
}
