// Whether the page asks before it wipes, and in what words.
import test_tabs { BrowserTab, css, wait }
import ../helpers/canvas { look_at }
import ../helpers/games { first_pins }
import ../helpers/player {
  choose, drag, mark, open_game, point, press, scratch, stars, text_of, wait_for_check,
}
import ../helpers/saves { save_unheard, saved_text }

with test_tabs

const misfit = "Your film doesn’t match the peepholes, and the paint won’t go back on."
const not_alone = "Your marks aren’t the only ones that fit, and the paint won’t go back on."
const unchecked = "The check for other answers hasn’t finished, and the paint won’t go back on."

// Presses the button, and gives what's said under the question, or none if it isn't asked.
fn try_to_wipe(tab: BrowserTab) -> Text? {
  wait_for_check()
  tab.click("Wipe the paint away")
  wait(2s)
  if tab.is_visible("Wipe the paint already?") { text_of(tab, "dialog p") } else { none }
}

test "marks that don't match a peephole are asked about, and Cancel changes nothing" {
  set_time_limit(120s)
  tab = open_game()
  mark(tab, "A2 D7 H4")
  saved = saved_text(tab)
  expect try_to_wipe(tab) == misfit
  tab.click("Cancel")
  tab.reload()
  wait(1s)
  expect saved_text(tab) == saved and look_at(tab, 7.5, 7.5) == :paint
  expect text_of(tab, "#on-plate").ends_with("Marked: A2, D7 and H4.")
  expect text_of(tab, "#peepholes-left") == "3"
  drag(tab, (3.0, 6.0), (2.0, 6.0))
  expect try_to_wipe(tab) is none and stars(tab) == "3 of 3 stars"
}

test "the right length isn't enough, even while the advice is about forks" {
  tab = open_game()
  mark(tab, "B2 D7 I4")
  expect text_of(tab, "#comparison") == "Same length" and tab.count(css(".primary")) == 0
  choose(tab, :fork)
  expect try_to_wipe(tab) == misfit
  tab.click("Wipe it")
  wait(2s)
  expect text_of(tab, ".verdict h2") == "You found 0 of 3 pins"
}

test "a film of the wrong length is asked about, with the readout's figure" {
  tab = open_game("/?plate=77")
  mark(tab, "A5 B1 E9 F7 G3")
  expect text_of(tab, "#comparison") == "0.82 too long"
  expect try_to_wipe(tab) == "Your film is 0.82 too long, and the paint won’t go back on."
  tab.click("Cancel")
  wait(1s)
  press(tab, 4.0, 8.0)
  expect try_to_wipe(tab) == "You still have 1 pin to mark, and the paint won’t go back on."
}

// The pin is at E8.
test "marks that have a look-alike are asked about, whether they're right or wrong" {
  set_time_limit(120s)
  (last, result) = each(("G8", "You found 4 of 5 pins"), ("E8", "You found every pin"))
  tab = open_game("/?plate=77")
  press(tab, 4.5, 3.5)
  press(tab, 1.5, 2.5)
  mark(tab, "A5 B1 F7 G3 {last}")
  expect text_of(tab, "#hidden-length, #sketch-length, #peepholes-left") == "13.91|13.91|5"
  wait_for_check()
  expect text_of(tab, ".coach h2") == "It fits, but so do 2 others"
  expect tab.count(css(".primary")) == 0 and try_to_wipe(tab) == not_alone
  tab.click("Wipe it")
  wait(2s)
  expect text_of(tab, ".verdict h2") == result
}

test "a wipe is asked about until the check is over, and only then is its button highlighted" {
  tab = open_game()
  mark(tab, first_pins)
  expect tab.count(css(".primary")) == 0
  tab.click("Wipe the paint away")
  expect text_of(tab, "dialog p") == unchecked
  tab.click("Cancel")
  wait_for_check()
  expect text_of(tab, ".primary") == "Wipe the paint away"
  expect try_to_wipe(tab) is none and stars(tab) == "3 of 3 stars"
}

// With square A3 open, the pins are the only answer. Another tab then repaints and marks again.
test "a check of other peepholes doesn't let a wipe through, even if this tab hasn't heard" {
  tab = open_game("/?plate=31")
  mark(tab, "A3 A7 G2 G7")
  scratch(tab, "A3")
  wait_for_check()
  _ = save_unheard(tab, 31, "", "A3 A7 G2 G7")
  expect text_of(tab, ".coach h2") == "It all fits" and try_to_wipe(tab) == unchecked
}

// Plate 76's film is 17.23 long, and the peephole in its top left square shows nothing. A press on
// that square again is refused, and the advice says so.
test "the question is the same whichever tool is held, and whatever the advice says" {
  set_time_limit(120s)
  (marks, words) = each(
    ("A1 B2 C3 D4", "You still have 1 pin to mark, and the paint won’t go back on."),
    ("A1 B2 C3 D4 E5", misfit),
    ("A9 B9 C9 D9 E9", "Your film is 13.23 too short, and the paint won’t go back on."),
  )
  tab = open_game("/?plate=76")
  press(tab, 0.5, 0.5)
  mark(tab, marks)
  for tool in ["mark", "fork", "scratch"] {
    tab.click(css("#tool-{tool}"))
    expect try_to_wipe(tab) == words
    tab.click("Cancel")
  }

  press(tab, 0.5, 0.5)
  expect text_of(tab, ".coach h2") == "That one’s open already" and try_to_wipe(tab) == words
  tab.press("escape")
  expect text_of(tab, "#peepholes-left") == "6" and look_at(tab, 8.7, 8.7) == :paint
}

// The readout follows a mark that's being dragged, but it's the marks that are down that score.
test "a mark that's only held over the right point is asked about" {
  tab = open_game()
  mark(tab, "A2 D7 H4")
  point(tab, 3.0, 6.0)
  tab.pointer_down()
  point(tab, 2.0, 6.0)
  wait_for_check()
  expect text_of(tab, ".coach h2") == "It all fits" and tab.count(css(".primary")) == 0
  tab.fire_event("Wipe the paint away", "click")
  expect tab.is_visible(misfit)
}

test "marks that another tab has spoiled are asked about, even if this one hasn't heard" {
  tab = open_game()
  mark(tab, "A2 D7 H4")
  drag(tab, (3.0, 6.0), (2.0, 6.0))
  wait_for_check()
  _ = save_unheard(tab, 1, "", "A2 D7 H4")
  expect text_of(tab, ".coach h2") == "It all fits" and try_to_wipe(tab) == misfit
}

test "marks that couldn't be saved still count, when the save is read again for the wipe" {
  was_saving = each(false, true)
  tab = open_game()
  if was_saving { press(tab, 5.5, 5.5) }
  tab.set_storage_full(true)
  mark(tab, first_pins)
  expect try_to_wipe(tab) is none and stars(tab) == "3 of 3 stars"
}
