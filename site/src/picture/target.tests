// The suggested square, as it shows on the canvas.
import test_tabs
import ../helpers/canvas { drawn_outlines, drawn_targets }
import ../helpers/player { choose, open_marked, point, press, text_of }

with test_tabs

test "the suggested square alone has a target, which shows along with a look-alike's outline" {
  set_time_limit(120s)
  tab = open_marked(77, "E4 B3 F7", "A5 B1 E8 F7 G3")
  expect drawn_targets(tab) == ""
  tab.click("Suggest a square")
  expect drawn_targets(tab) == "E7" and drawn_outlines(tab) == ""
  tab.click("Show another answer")
  expect drawn_targets(tab) == "E7" and drawn_outlines(tab) == "E7 and G2"
  tab.click("Hide")
  expect drawn_targets(tab) == "E7"
}

test "the target stays while a mark is only held, and goes once it's put down elsewhere" {
  set_time_limit(120s)
  tab = open_marked(31, "", "A2 A7 G2 G6")
  tab.click("Suggest a square")
  point(tab, 0.0, 1.0)
  tab.pointer_down()
  point(tab, 3.0, 0.0)
  expect drawn_targets(tab) == "B4"
  tab.pointer_up()
  expect drawn_targets(tab) == ""
}

// There's a mark on the square's top left point.
test "a press on the target's very edge scratches its square, and leaves the marks alone" {
  set_time_limit(120s)
  tab = open_marked(99, "B2", "A7 B2 E6 F1 H7")
  tab.click("Suggest a square")
  choose(tab, :scratch)
  expect drawn_targets(tab) == "E6"
  press(tab, 4.23, 5.23)
  expect text_of(tab, "#peepholes-left, #marks-left") == "5|0" and drawn_targets(tab) == ""
  expect text_of(tab, "#on-plate").contains("Square E6 to F7 shows")
}

test "a wipe takes the suggestion and its button away" {
  set_time_limit(120s)
  tab = open_marked(31, "", "A2 A7 G2 G6")
  for label in ["Suggest a square", "Wipe the paint away"] { tab.click(label) }
  expect text_of(tab, "#suggestion") == "Try square B4 to C5."
  tab.click("Wipe it")
  expect drawn_targets(tab) == "" and text_of(tab, "#suggestion, .suggest") == ""
}
