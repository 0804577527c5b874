// What the pointer does on the plate when a press is hasty, or wanders.
import test_tabs { BrowserTab, css, wait }
import ../helpers/games { first_pins }
import ../helpers/player {
  Pointer, choose, drag, mark, open_game, pixels, point, press, tap_at, text_of,
}

with test_tabs

// All that the player has on the plate.
fn standing(tab: BrowserTab) -> Text { text_of(tab, "#peepholes-left, #marks-left, #on-plate") }

// Each of these buttons is over the plate, and closes the dialog that it's in.
test "a double click that closes a dialog leaves the plate behind it alone" {
  set_time_limit(120s)
  (opener, closer) = each((css(".current"), css("#plate-13")), ("Wipe the paint away", "Cancel"))

  tab = open_game("/?plate=13")
  tab.click(css(each("#tool-scratch", "#tool-mark")))
  before = standing(tab)
  tab.click(opener)
  expect tab.bounding_box(closer).overlaps(tab.bounding_box(css("canvas")))
  tab.double_click(closer)
  expect tab.count(css("dialog")) == 0 and standing(tab) == before
}

// The places are on a mark, on a ring, and either side of the line between two squares. A finger's
// second tap seldom lands just where its first did.
test "a double tap on the plate costs no more peepholes than a single one" {
  set_time_limit(120s)
  (x, y, left) = each((6.05, 6.05, "3"), (0.05, 1.2, "3"), (4.95, 1.5, "2"))
  tab = open_game()
  mark(tab, "G7")
  choose(tab, :scratch)
  for slip in [0.0, 0.12] {
    press(tab, x + slip, y + slip, by: :finger)
    wait(200ms)
  }

  expect text_of(tab, "#peepholes-left") == left
}

test "a press counts if it comes after a pause, or somewhere else" {
  (pause, x) = each((600ms, 5.05), (0ms, 5.5))
  tab = open_game()
  press(tab, 4.95, 1.5)
  wait(pause)
  press(tab, x, 1.5)
  expect text_of(tab, "#peepholes-left") == "1"
}

// The taps are either side of the line between the squares E2 to F3 and F2 to G3.
test "a second tap is free for half a second, and no longer" {
  set_time_limit(120s)
  (pause, left) = each((450ms, "2"), (495ms, "2"), (505ms, "1"), (550ms, "1"))
  pointer = each(Pointer.all)
  tab = open_game()
  (x, y) = (pixels(tab, 5.0), pixels(tab, 1.5))
  tap_at(tab, x - 4.0, y, pointer)
  wait(pause)
  tap_at(tab, x + 4.0, y, pointer)
  expect text_of(tab, "#peepholes-left") == left
}

// The taps are in two of the squares that meet at G7. On the slant, they're 18.4 or 22.6 apart.
test "a second tap is free within 20 pixels, whichever way it slips, and no farther" {
  set_time_limit(120s)
  (across, down, left) = each(
    (19.0, 0.0, "2"),
    (-21.0, 0.0, "1"),
    (0.0, -19.0, "2"),
    (0.0, 21.0, "1"),
    (-13.0, 13.0, "2"),
    (16.0, 16.0, "1"),
  )
  tab = open_game()
  (line_x, line_y) = if across == 0.0 { (6.5, 6.0) } else { (6.0, 6.5) }
  (x, y) = (pixels(tab, line_x) - across / 2.0, pixels(tab, line_y) - down / 2.0)
  tap_at(tab, x, y, :finger)
  wait(450ms)
  tap_at(tab, x + across, y + down, :finger)
  expect text_of(tab, "#peepholes-left") == left
}

test "the half second runs from the end of the last press, however long that was held" {
  tab = open_game()
  point(tab, 4.95, 1.5)
  tab.pointer_down()
  wait(1s)
  tab.pointer_up()
  for x in [5.05, 5.1] {
    wait(450ms)
    press(tab, x, 1.5)
  }

  expect text_of(tab, "#peepholes-left") == "2"
}

test "a slow double click on Cancel costs no peephole either" {
  (pause, left) = each((495ms, "3"), (505ms, "2"))
  tab = open_game()
  tab.click("Wipe the paint away")
  (cancel, canvas) = (tab.bounding_box("Cancel"), tab.bounding_box(css("canvas")))
  tab.click("Cancel")
  wait(pause)
  (x, y) = (cancel.x + cancel.width / 2.0, cancel.y + cancel.height / 2.0)
  tap_at(tab, x - canvas.x, y - canvas.y, :mouse)
  expect text_of(tab, "#peepholes-left") == left
}

test "a press that lands beside a ring, and slides onto it, marks it" {
  tab = open_game()
  drag(tab, (0.3, 1.2), (0.0, 1.0))
  expect text_of(tab, "#peepholes-left") == "3"
    and text_of(tab, "#on-plate").ends_with("Marked: A2.")
}

test "a mark that's tried on the next point, and brought back, stays" {
  tab = open_game()
  mark(tab, first_pins)
  drag(tab, (2.0, 6.0), (2.0, 6.0), via: [(2.0, 7.0)])
  expect text_of(tab, "#marks-left, #comparison") == "Same length|0"
}

// The fork is at the junction, where one of its arms rings C7.
test "a drag that ends where it began changes nothing, wherever it has been" {
  set_time_limit(120s)
  (tool, start) =
    each(("#tool-fork", (2.66, 3.94)), ("#tool-mark", (6.0, 6.0)), ("#tool-scratch", (6.0, 6.0)))
  detour = each([(0.6, 0.0)], [(0.0, 2.0), (0.01, 0.0)], [(6.5, 0.0), (1.0, 1.0)])
  tab = open_game()
  press(tab, 4.5, 3.5)
  mark(tab, "G7")
  choose(tab, :fork)
  press(tab, 2.6, 3.9)
  tab.click(css(tool))
  before = standing(tab)
  drag(tab, start, start, via: detour.map(((x, y)) => (start.0 + x, start.1 + y)))
  expect before.contains("Ringed: A2, C7 and H4. Marked: G7.") and standing(tab) == before
}

test "a press that wobbles still lifts a mark" {
  tab = open_game()
  mark(tab, first_pins)
  drag(tab, (2.0, 6.0), (2.1, 6.0), via: [(2.3, 6.3)])
  expect text_of(tab, "#on-plate").ends_with("Marked: A2 and H4.")
}

test "a right click scratches nothing" {
  tab = open_game()
  tab.right_click(css("canvas"))
  expect text_of(tab, "#peepholes-left") == "3"
}
