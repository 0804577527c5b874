// Showing the look-alikes, and putting them away.
import test_tabs { BrowserTab, css, wait }
import ../helpers/canvas { drawn_outlines, drawn_pins, look_at }
import ../helpers/games { first_pins }
import ../helpers/player {
  choose, drag, mark, open_game, open_marked, point, press, scratch, text_of, wait_for_check,
}
import ../helpers/saves { save_unheard, saved_text }

with test_tabs

const show = "Show another answer"

fn next_answer(tab: BrowserTab) -> Text {
  tab.click(show)
  text_of(tab, "#answer")
}

test "there's no button while the check runs, or with no look-alike, or with many" {
  set_time_limit(120s)
  expect not open_marked(1, "", first_pins).is_visible(show)
  expect not open_marked(96, "C1 C6 D8 G5 H5", "A3 C9 F1 H7 I1").is_visible(show)
  tab = open_game("/?plate=31")
  mark(tab, "A2 A7 G2 G6")
  expect not tab.is_visible(show)
  wait_for_check()
  expect tab.is_visible(show) and not tab.is_visible("Hide")
}

test "each press draws the next look-alike and outlines where it differs, going round" {
  set_time_limit(120s)
  tab = open_marked(77, "E4 B3", "A5 B1 F7 G3 G8")
  expect next_answer(tab) == "Answer 1 of 2: A5, B1, E8, F7 and G3."
  expect drawn_pins(tab) == "A5, B1, E8, F7 and G3" and drawn_outlines(tab) == "E7 and F7"
  expect text_of(tab, "#outlined").ends_with(": E7 to F8 and F7 to G8.")
  expect look_at(tab, 4.5, 6.5) == :look_alike
  expect next_answer(tab) == "Answer 2 of 2: A5, B1, F7, G3 and H2."
  expect drawn_pins(tab) == "A5, B1, F7, G3 and H2" and drawn_outlines(tab) == "F7 and G2"
  expect text_of(tab, "#outlined").ends_with(": F7 to G8 and G2 to H3.")
  expect look_at(tab, 4.5, 6.5) == :paint and look_at(tab, 6.5, 1.5) == :look_alike
  expect next_answer(tab) == "Answer 1 of 2: A5, B1, E8, F7 and G3."
  tab.click("Hide")
  expect drawn_pins(tab) == ""
    and drawn_outlines(tab) == ""
    and text_of(tab, "#answer, #outlined") == ""
}

test "scratching the outlined squares rules the look-alikes out, and wins" {
  set_time_limit(120s)
  tab = open_marked(77, "E4 B3", "A5 B1 E8 F7 G3")
  tab.click(show)
  scratch(tab, "F7")
  expect text_of(tab, "#peepholes-left, #answer") == "4" and drawn_pins(tab) == ""
  expect text_of(tab, ".coach h2") == "It fits, but so does 1 other"
  expect next_answer(tab) == "Answer 1 of 1: A5, B1, F7, G3 and H2."
  expect drawn_outlines(tab) == "E7 and G2"
  scratch(tab, "G2")
  wait_for_check()
  expect text_of(tab, ".coach h2") == "It all fits" and not tab.is_visible(show)
  tab.click("Wipe the paint away")
  wait(2s)
  expect tab.attribute(css(".verdict .stars"), "aria-label") == "3 of 3 stars"
}

test "the first look-alike is the one that's most like the marks" {
  set_time_limit(120s)
  (plate, squares, marks, answer) = each(
    (53, "", "A4 C7 D1 H6 I2", "1: A1, B6, E2, H6 and I1"),
    (59, "", "B5 C1 D8 I1 I5", "1: B5, D1, E8, I1 and I5"),
    (96, "B8 G8 H2 H7", "A3 C9 F1 H7 I1", "9: A7, D1, G9, H6 and I1"),
    (96, "A8 B1 B5 C4 E8 G4 H7", "A3 C9 F1 H7 I1", "1: A1, A8, E8, I2 and I5"),
  )
  expect next_answer(open_marked(plate, squares, marks)) == "Answer 1 of {answer}."
}

test "a look-alike stays through other tools, a refused move and a wipe that's called off" {
  set_time_limit(120s)
  tab = open_marked(31, "", "A2 A7 G2 G6")
  answer = next_answer(tab)
  press(tab, 8.0, 8.0)
  drag(tab, (0.0, 1.0), (0.0, 1.0), via: [(3.0, 1.0)])
  for tool in ["fork", "scratch", "mark"] { tab.click(css("#tool-{tool}")) }
  tab.click("Wipe the paint away")
  tab.click("Cancel")
  expect text_of(tab, "#answer") == answer and drawn_pins(tab) == "A1, A7, G2 and G5"
}

type Change = mark_moved_back | peephole | other_plate | other_tab | reload | wipe

test "a look-alike goes with any change, and doesn't come back by itself" {
  set_time_limit(120s)
  tab = open_marked(31, "", "A2 A7 G2 G6")
  expect next_answer(tab) == "Answer 1 of 6: A1, A7, G2 and G5."
  match Change.all[each(0..6)] {
    :mark_moved_back => for _ in 0..2 { press(tab, 0.0, 1.0) }
    :peephole => scratch(tab, "H8")
    :other_plate => for label in ["Next plate", "Previous plate"] { tab.click(label) }
    :other_tab => drag(open_game("/?plate=31"), (0.0, 1.0), (1.0, 1.0))
    :reload => tab.reload()
    :wipe => for label in ["Wipe the paint away", "Wipe it"] { tab.click(label) }
  }

  wait(300ms)
  expect text_of(tab, "#answer") == "" and look_at(tab, 6.0, 4.0) != :look_alike
}

// Its ring is drawn out to 0.28 from the point.
test "a press on a look-alike's pin costs no peephole, and acts as Mark does" {
  set_time_limit(120s)
  tab = open_marked(77, "E4 B3", "A5 B1 F7 G3 G8")
  tab.click(show)
  choose(tab, :scratch)
  for (from, to) in [
    ((4.0, 7.0), (4.0, 7.0)), ((3.81, 7.19), (3.81, 7.19)), ((2.5, 7.5), (4.0, 7.0)),
  ] {
    wait(1s)
    drag(tab, from, to)
    expect text_of(tab, ".coach h2, #peepholes-left") == "5|No marks left"
  }

  // It isn't called a ring, and the same place is only paint once the look-alike has gone.
  expect tab.is_visible(css("#answer")) and not text_of(tab, "#on-plate").contains("E8")
  tab.click("Hide")
  press(tab, 3.81, 7.19)
  expect text_of(tab, "#peepholes-left") == "4"
}

test "a press on a look-alike's pin costs nothing, even if the pin goes before it ends" {
  set_time_limit(120s)
  tab = open_marked(31, "", "A2 A7 G2 G6")
  tab.click(show)
  choose(tab, :scratch)
  point(tab, 6.1, 4.1)
  tab.pointer_down()
  tab.fire_event(each(show, "Hide"), "click")
  tab.pointer_up()
  expect text_of(tab, "#peepholes-left, #marks-left") == "4|0"
}

test "a look-alike's marks can be used and are saved, and the old ones become a look-alike" {
  set_time_limit(120s)
  tab = open_marked(31, "", "A2 A7 G2 G6")
  expect List.filled_by(6, _ => next_answer(tab)) == [
    "Answer 1 of 6: A1, A7, G2 and G5.", "Answer 2 of 6: A3, A7, G2 and G7.",
    "Answer 3 of 6: A4, A7, G2 and G8.", "Answer 4 of 6: A5, A7, G2 and G9.",
    "Answer 5 of 6: A7, B2, G2 and H6.", "Answer 6 of 6: A7, B3, G2 and H7.",
  ]
  for _ in 0..2 { tab.click(show) }
  tab.click("Use these marks")
  if each(false, true) { tab.reload() }
  expect drawn_pins(tab) == "" and text_of(tab, "#on-plate").ends_with("Marked: A3, A7, G2 and G7.")
  expect text_of(tab, "#peepholes-left, .coach h2, #answer") == "4|It fits, but so do 6 others"
  tab.click(show)
  expect next_answer(tab) == "Answer 2 of 6: A2, A7, G2 and G6."
}

test "marks that were nearly tied don't become a look-alike" {
  set_time_limit(120s)
  tab = open_marked(59, "", "B5 C1 D8 I1 I5")
  tab.click(show)
  tab.click("Use these marks")
  wait_for_check()
  expect text_of(tab, ".coach h2") == "It all fits" and not tab.is_visible(show)
}

test "a look-alike isn't used if another tab has played since, even if this one hasn't heard" {
  set_time_limit(120s)
  tab = open_marked(31, "", "A2 A7 G2 G6")
  tab.click(show)
  (squares, marks) = each(("A3", "A2 A7 G2 G6"), ("", "I9 A7 G2 G6"))
  newer = save_unheard(tab, 31, squares, marks)
  tab.click("Use these marks")
  expect saved_text(tab) == newer
  expect text_of(tab, "#answer") == ""
}

test "the look-alikes can be shown, hidden and used by the keyboard" {
  set_time_limit(120s)
  tab = open_marked(31, "", "A2 A7 G2 G6")
  tab.focus("Wipe the paint away")
  for key in ["tab", "enter", "enter"] { tab.press(key) }
  expect text_of(tab, "#answer") == "Answer 2 of 6: A3, A7, G2 and G7."
  for key in ["tab", "tab", "tab", "enter"] { tab.press(key) }
  expect text_of(tab, "#answer") == "" and tab.is_focused(show)
  for key in ["enter", "tab", "tab", "enter"] { tab.press(key) }
  expect text_of(tab, "#on-plate").ends_with("Marked: A1, A7, G2 and G5.") and tab.is_focused(show)
}

test "the help explains the buttons" {
  tab = open_game()
  tab.click("How to play")
  expect tab.has_text(css("dialog"), each(show, "Use these marks", "Hide"))
}
