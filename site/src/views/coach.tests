// What the advice says, above all of marks that fit.
import test_tabs { css }
import ../helpers/games { first_pins }
import ../helpers/player {
  checked_headline, choose, drag, mark, open_game, open_marked, point, scratch, text_of,
  wait_for_check,
}

with test_tabs

test "it all fits only once the check has found nothing else" {
  tab = open_game()
  mark(tab, first_pins)
  expect text_of(tab, ".coach h2") == "Checking for other answers"
  expect checked_headline(tab) == "It all fits" and tab.has_text(css(".coach"), "Nothing else does")
}

test "the look-alikes are counted up to nine, with advice to scratch or to guess" {
  set_time_limit(120s)
  (squares, headline, advice) = each(
    ("B8 G8 H2 H7", "It fits, but so do 9 others", "Scratch another peephole"),
    ("C1 C6 D8 G5 H5", "It fits, but so do many others", "Scratch another peephole"),
    ("A8 B1 B5 C4 E8 G4 H7", "It fits, but so does 1 other", "you’ll have to guess"),
  )
  tab = open_game("/?plate=96")
  scratch(tab, squares)
  mark(tab, "A3 C9 F1 H7 I1")
  expect checked_headline(tab) == headline and tab.has_text(css(".coach"), advice)
}

test "marks that are nearly tied have the pins for a look-alike, even while they're only held" {
  set_time_limit(120s)
  tab = open_game("/?plate=59")
  mark(tab, "B5 D1 E8 I1 I5")
  expect checked_headline(tab) == "It all fits"
  drag(tab, (3.0, 0.0), (2.0, 0.0))
  point(tab, 4.0, 7.0)
  tab.pointer_down()
  point(tab, 3.0, 7.0)
  expect checked_headline(tab) == "It fits, but so does 1 other"
  tab.pointer_up()
  expect checked_headline(tab) == "It fits, but so does 1 other"
}

test "an answer for earlier peepholes is never shown, whether or not it had been found" {
  set_time_limit(120s)
  tab = open_game("/?plate=31")
  mark(tab, "A3 A7 G2 G7")
  if each(false, true) {
    expect checked_headline(tab) == "It fits, but so do 6 others"
  }

  always(
    () => not tab.is_visible("It fits, but so do 6 others")
      or text_of(tab, "#peepholes-left") == "4",
    () => {
      scratch(tab, "A3")
      expect text_of(tab, ".coach h2") == "Checking for other answers"
      expect checked_headline(tab) == "It all fits"
    },
  )
}

// Plates 92 and 94 have the same evidence.
test "each plate gets a check of its own, and so does a page that's reloaded" {
  set_time_limit(120s)
  tab = open_game("/?plate=94")
  mark(tab, "B2 C9 D6 F1 H5")
  for _ in 0..2 { tab.click("Previous plate") }
  mark(tab, "B2 C9 D6 F1 H5")
  expect checked_headline(tab) == "It fits, but so do many others"
  for _ in 0..2 { tab.click("Next plate") }
  expect text_of(tab, ".coach h2") == "Checking for other answers"
  expect checked_headline(tab) == "It fits, but so do many others"
  tab.reload()
  expect checked_headline(tab) == "It fits, but so do many others"
}

test "the advice on tied marks is the same after one is lifted and put back" {
  set_time_limit(120s)
  tab = open_game("/?plate=52")
  mark(tab, "F4 H9 E1 C4 B9")
  wait_for_check()
  before = tab.screen()
  mark(tab, "F4 F4")
  wait_for_check()
  expect text_of(tab, "#marks-left") == "0" and tab.screen() == before
}

test "with no head start, the advice follows each tool and each peephole to the last" {
  set_time_limit(120s)
  tab = open_game("/?plate=76")
  expect checked_headline(tab) == "Start in the dark"
  choose(tab, :fork)
  expect checked_headline(tab) == "There’s no ruler yet"
  choose(tab, :mark)
  expect checked_headline(tab) == "Mark the pins"
  for (squares, headline) in [
    ("A1", "Nothing there"),
    ("F2", "Follow the wall"),
    ("C5", "Two walls"),
    ("A7 A8 H7 H8", "That was the last peephole"),
  ] {
    scratch(tab, squares)
    expect checked_headline(tab) == headline
  }

  expect text_of(tab, "#peepholes-left") == "0"
}

test "marks of the wrong length are mended by a drag, but not by one onto another mark" {
  set_time_limit(120s)
  tab = open_marked(77, "", "A5 B1 E9 F7 G3")
  expect checked_headline(tab) == "Wrong length" and text_of(tab, "#comparison") == "0.82 too long"
  drag(tab, (4.0, 8.0), (5.0, 6.0))
  expect checked_headline(tab) == "That point has a mark"
  expect text_of(tab, "#on-plate") == "Marked: A5, B1, E9, F7 and G3."
  drag(tab, (4.0, 8.0), (4.0, 7.0))
  expect text_of(tab, "#comparison") == "Same length"
  expect checked_headline(tab) == "It fits, but so do many others"
}
