// Asking for a square, and how long the suggestion lasts.
import test_tabs { BrowserTab, css, wait }
import ../helpers/games { first_pins }
import ../helpers/player {
  checked_headline, choose, drag, mark, open_game, open_marked, press, scratch, stars, text_of,
  wait_for_check, wipe,
}
import ../helpers/saves { save_unheard, saved_text }

with test_tabs

const suggest = "Suggest a square"
const show = "Show another answer"

fn suggestion(tab: BrowserTab) -> Text { text_of(tab, "[role=status] #suggestion") }

fn ask(tab: BrowserTab) -> Text {
  tab.click(suggest)
  suggestion(tab)
}

test "a suggestion is free and keeps the tool, and scratching it can win three stars" {
  set_time_limit(120s)
  tab = open_marked(26, "", "B4 D9 G2 I8")
  expect checked_headline(tab) == "It fits, but so do 2 others" and suggestion(tab) == ""
  saved = saved_text(tab)
  expect ask(tab) == "Try square C4 to D5."
  screen = tab.screen()
  tab.click(suggest)
  expect tab.screen() == screen and saved_text(tab) == saved
  expect tab.attribute(css("#tool-mark"), "aria-pressed") == "true"
  expect text_of(tab, "#peepholes-left") == "4"
  choose(tab, :scratch)
  expect suggestion(tab) == "Try square C4 to D5."
  scratch(tab, "C4")
  expect text_of(tab, "#peepholes-left") == "3" and checked_headline(tab) == "It all fits"
  expect suggestion(tab) == "" and not tab.is_visible(suggest)
  wipe(tab)
  expect stars(tab) == "3 of 3 stars"
}

test "a suggestion stays while a look-alike comes and goes, and may rule out the marks" {
  set_time_limit(120s)
  tab = open_marked(26, "", "B4 C9 F2 I8")
  expect ask(tab) == "Try square C4 to D5."
  tab.click(show)
  expect text_of(tab, "#answer") == "Answer 1 of 2: B4, D8, G1 and I8."
  expect suggestion(tab) == "Try square C4 to D5."
  tab.click("Hide")
  expect suggestion(tab) == "Try square C4 to D5."
  scratch(tab, "C4")
  expect checked_headline(tab) == "Something’s off" and suggestion(tab) == ""
  expect not tab.is_visible(suggest)
}

test "a suggestion goes when a look-alike's marks are used, and at a reload" {
  set_time_limit(120s)
  tab = open_marked(99, "B2", "A7 B2 E6 F1 H7")
  expect checked_headline(tab) == "It fits, but so do 2 others"
    and ask(tab) == "Try square E6 to F7."
  tab.click(show)
  expect text_of(tab, "#answer") == "Answer 1 of 2: A7, B2, E6, F1 and F9."
  tab.click("Use these marks")
  expect suggestion(tab) == "" and ask(tab) == "Try square E6 to F7."
  tab.reload()
  wait_for_check()
  expect suggestion(tab) == "" and tab.is_visible(suggest)
  expect text_of(tab, "#peepholes-left") == "6"
}

test "a suggestion doesn't come back with a mark that was lifted" {
  set_time_limit(120s)
  tab = open_marked(77, "E4 B3 F7", "A5 B1 E8 F7 G3")
  expect checked_headline(tab) == "It fits, but so does 1 other"
    and ask(tab) == "Try square E7 to F8."
  mark(tab, "E8")
  expect not tab.is_visible(suggest)
  mark(tab, "E8")
  wait_for_check()
  expect tab.is_visible(suggest) and suggestion(tab) == ""
}

test "a suggestion doesn't come back with its plate, and an empty square can settle it" {
  set_time_limit(120s)
  tab = open_marked(53, "", "A4 C7 D1 H6 I2")
  expect ask(tab) == "Try square A1 to B2."
  for label in ["Next plate", "Previous plate"] { tab.click(label) }
  wait_for_check()
  expect tab.is_visible(suggest) and suggestion(tab) == ""
  scratch(tab, "A1")
  expect text_of(tab, "#on-plate").contains("Square A1 to B2 shows nothing.")
  expect checked_headline(tab) == "It all fits"
}

test "marks that are nearly tied are still in play" {
  set_time_limit(120s)
  tab = open_marked(59, "", "B5 C1 D8 I1 I5")
  expect checked_headline(tab) == "It fits, but so does 1 other"
    and ask(tab) == "Try square B4 to C5."
}

test "there's no button with no look-alike, or many, or no peephole left" {
  set_time_limit(120s)
  (plate, squares, marks, expected, can_show) = each(
    (1, "", first_pins, "It all fits", false),
    (92, "", "B2 C9 D6 F1 H5", "It fits, but so do many others", false),
    (96, "A8 B1 B5 C4 E8 G4 H7", "A3 C9 F1 H7 I1", "It fits, but so does 1 other", true),
  )
  tab = open_marked(plate, squares, marks)
  expect checked_headline(tab) == expected and tab.is_visible(show) == can_show
  expect not tab.is_visible(suggest)
}

test "the button comes when the check ends, and is there for the last peephole" {
  set_time_limit(120s)
  tab = open_game("/?plate=31")
  scratch(tab, "A8 B8 C8")
  mark(tab, "A2 A7 G2 G6")
  expect text_of(tab, "#peepholes-left") == "1" and not tab.is_visible(suggest)
  wait_for_check()
  expect tab.is_visible(suggest)
}

test "a suggestion stays through other tools, a refused move and a wipe that's called off" {
  set_time_limit(120s)
  tab = open_marked(31, "", "A2 A7 G2 G6")
  expect ask(tab) == "Try square B4 to C5."
  press(tab, 8.0, 8.0)
  expect checked_headline(tab) == "No marks left"
  drag(tab, (0.0, 1.0), (0.0, 1.0), via: [(3.0, 1.0)])
  for tool in ["fork", "scratch", "mark"] { tab.click(css("#tool-{tool}")) }
  for label in ["Wipe the paint away", "Cancel"] { tab.click(label) }
  expect suggestion(tab) == "Try square B4 to C5."
}

test "a suggestion and a look-alike stay through a fork on its pin, and a scratch that's refused" {
  set_time_limit(120s)
  tab = open_marked(77, "E4 B3", "A5 B1 F7 G3 G8")
  for label in [show, suggest] { tab.click(label) }
  always(
    () => text_of(tab, "#answer") == "Answer 1 of 2: A5, B1, E8, F7 and G3."
      and suggestion(tab) == "Try square E7 to F8."
      and text_of(tab, "#on-plate").ends_with("Marked: A5, B1, F7, G3 and G8.")
      and text_of(tab, "#peepholes-left") == "5",
    () => {
      choose(tab, :fork)
      press(tab, 4.0, 7.0)
      expect checked_headline(tab) == "Try a junction"
      scratch(tab, "E4")
      expect checked_headline(tab) == "That one’s open already"
    },
  )
}

// Each of these leaves marks that have look-alikes.
test "a suggestion goes when another square is opened, or another tab moves the marks" {
  set_time_limit(120s)
  tab = open_marked(31, "", "A2 A7 G2 G6")
  expect ask(tab) == "Try square B4 to C5."
  if each(false, true) {
    scratch(tab, "A8")
  } else {
    other = open_game("/?plate=31")
    wait_for_check()
    for label in [show, "Use these marks"] { other.click(label) }
  }

  wait(300ms)
  expect tab.is_visible(suggest) and suggestion(tab) == ""
}

test "a square that another tab has opened isn't suggested, even if this one hasn't heard" {
  set_time_limit(120s)
  tab = open_marked(31, "", "A2 A7 G2 G6")
  newer = save_unheard(tab, 31, "B4", "A2 A7 G2 G6")
  tab.click(suggest)
  wait_for_check()
  expect suggestion(tab) == "" and text_of(tab, "#peepholes-left") == "3"
  expect saved_text(tab) == newer
}

test "if another tab has moved the marks unheard, the suggestion is for the new ones" {
  set_time_limit(120s)
  tab = open_marked(31, "", "A2 A7 G2 G6")
  _ = save_unheard(tab, 31, "", "A1 A7 G2 G5")
  tab.click(suggest)
  wait(300ms)
  expect text_of(tab, "#on-plate").ends_with("Marked: A1, A7, G2 and G5.")
  expect suggestion(tab) == "Try square B4 to C5."
}

test "the keyboard can ask by Enter or Space, and keeps its place" {
  set_time_limit(120s)
  tab = open_marked(26, "", "B4 D9 G2 I8")
  tab.focus(show)
  for key in ["tab", each("enter", "space")] { tab.press(key) }
  expect suggestion(tab) == "Try square C4 to D5." and tab.is_focused(suggest)
}

test "the help explains the button" {
  tab = open_game()
  tab.click("How to play")
  expect tab.has_text(css("dialog"), suggest)
}
