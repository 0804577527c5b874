// The suggested square, as it shows on the canvas.
import test_tabs { BrowserTab, css, wait }
import ../helpers/player { choose, look_at, open_marked, point, press, text_of }
import ../rules/grid { Point, all_squares, names_of }
import ../views/look_alikes { outlined }

with test_tabs

// The dashed film can cross the ring, but never covers most of it.
fn targets(tab: BrowserTab) -> Text {
  wait(300ms)
  ways = [(0.3, 0.0), (0.0, 0.3), (-0.3, 0.0), (0.0, -0.3)]
  squares = all_squares().filter(square => {
    at = square.center()
    ways.count(((x, y)) => look_at(tab, at.x + x, at.y + y) == :target) >= 2
  })

  names_of(squares.map(square => Point { x: square.x, y: square.y }))
}

test "the suggested square alone has a target, which shows along with a look-alike's outline" {
  set_time_limit(120s)
  tab = open_marked(77, "E4 B3 F7", "A5 B1 E8 F7 G3")
  expect targets(tab) == ""
  tab.click("Suggest a square")
  expect targets(tab) == "E7" and outlined(tab) == ""
  tab.click("Show another answer")
  expect targets(tab) == "E7" and outlined(tab) == "E7 and G2"
  tab.click("Hide")
  expect targets(tab) == "E7"
}

test "the target stays while a mark is only held, and goes once it's put down elsewhere" {
  set_time_limit(120s)
  tab = open_marked(31, "", "A2 A7 G2 G6")
  tab.click("Suggest a square")
  point(tab, 0.0, 1.0)
  tab.pointer_down()
  point(tab, 3.0, 0.0)
  expect targets(tab) == "B4"
  tab.pointer_up()
  expect targets(tab) == ""
}

// There's a mark on the square's top left point.
test "a press on the target's very edge scratches its square, and leaves the marks alone" {
  set_time_limit(120s)
  tab = open_marked(99, "B2", "A7 B2 E6 F1 H7")
  tab.click("Suggest a square")
  choose(tab, :scratch)
  expect targets(tab) == "E6"
  press(tab, 4.23, 5.23)
  expect text_of(tab, "#peepholes-left, #marks-left") == "5|0" and targets(tab) == ""
  expect text_of(tab, "#on-plate").contains("Square E6 to F7 shows")
}

test "a wipe takes the suggestion and its button away" {
  set_time_limit(120s)
  tab = open_marked(31, "", "A2 A7 G2 G6")
  for label in ["Suggest a square", "Wipe the paint away"] { tab.click(label) }
  expect text_of(tab, "#suggestion") == "Try square B4 to C5."
  tab.click("Wipe it")
  expect targets(tab) == "" and text_of(tab, "#suggestion, .suggest") == ""
}
