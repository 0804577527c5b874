// What's shown and offered after the wipe.
import test_tabs { css, wait }
import ../helpers/canvas { color, look_at }
import ../helpers/games { first_pins }
import ../helpers/player { mark, open_game, open_marked, press, stars, text_of, wipe }

with test_tabs

test "the right marks win, with more stars for fewer peepholes" {
  set_time_limit(120s)
  (scratches, expected, words) = each(
    (1, "3 of 3 stars", "You had 2 peepholes to spare."),
    (2, "2 of 3 stars", "You had a peephole to spare. Two would earn the third star."),
    (3, "1 of 3 stars", "It took every peephole. Each one that you save earns another star."),
  )
  tab = open_game()
  for i in 0..scratches { press(tab, 4.5 + F64(i), 6.5) }
  mark(tab, first_pins)
  wipe(tab)
  expect text_of(tab, ".verdict h2") == "You found every pin"
  expect stars(tab) == expected and text_of(tab, "#score") == words
  expect tab.count(css(".verdict .earned")) == 4 - scratches
}

test "wiping shows the whole film and its pins, and then tells what was missed" {
  tab = open_game()
  mark(tab, "A2 H5 C7")
  tab.click("Wipe the paint away")
  tab.click("Wipe it")
  wait(500ms)
  expect look_at(tab, 7.5, 7.5) == :paint and tab.count(css(".verdict")) == 0
  wait(2s)
  expect text_of(tab, ".verdict h2, .verdict p")
    == "You found 2 of 3 pins|You missed H4.|The pins are at A2, C7 and H4."
  expect stars(tab) == "0 of 3 stars" and tab.count(css(".verdict .earned")) == 0
  expect look_at(tab, 8.7, 8.7) == :glass and look_at(tab, 4.831, 3.469) == :film
  expect look_at(tab, 7.16, 4.0) == :mark and look_at(tab, 2.16, 6.0) != :mark

  // The missed pin is brass, and only a pin that was found has a green ring.
  expect color(tab, 7.0, 3.0).r > color(tab, 7.0, 3.0).b + 80
  expect color(tab, 2.0, 6.3).g > 200 and color(tab, 7.0, 3.3).g < 90
}

test "wiping with pins unmarked asks first" {
  tab = open_game()
  mark(tab, "A2")
  tab.click("Wipe the paint away")
  expect tab.is_visible("You still have 2 pins to mark, and the paint won’t go back on.")
  tab.click("Cancel")
  wait(2s)
  expect look_at(tab, 7.5, 7.5) == :paint
  tab.click("Wipe the paint away")
  tab.click("Wipe it")
  wait(2s)
  expect text_of(tab, "#score") == "You missed C7 and H4."
}

test "a mark can't be moved onto a pin while the paint is coming off" {
  tab = open_game()
  mark(tab, "A2 H4 C8")
  tab.click("Wipe the paint away")
  tab.click("Wipe it")
  wait(750ms)
  press(tab, 2.0, 7.0)
  press(tab, 2.0, 6.0)
  wait(2s)
  expect text_of(tab, "#score") == "You missed C7."
}

test "a win offers a harder plate" {
  tab = open_game()
  mark(tab, first_pins)
  wipe(tab)
  tab.click("Try a harder one")
  expect text_of(tab, ".current strong") == "Plate 26"
}

test "a win on the last plate offers the first, and no harder one" {
  set_time_limit(120s)
  tab = open_marked(100, "", "B6 D1 H1 H5 H7")
  for label in ["Wipe the paint away", "Wipe it"] { tab.click(label) }
  wait(2s)
  expect stars(tab) == "3 of 3 stars" and text_of(tab, "#score") == "You had 7 peepholes to spare."
  expect text_of(tab, "aside > button") == "On to plate 1"
}

test "a wipe with no marks names the pins once, and offers the next plate but no harder one" {
  tab = open_game()
  for label in ["Wipe the paint away", "Wipe it"] { tab.click(label) }
  wait(2s)
  expect stars(tab) == "0 of 3 stars"
  expect text_of(tab, ".verdict h2, .verdict p")
    == "You found 0 of 3 pins|You missed A2, C7 and H4."
  expect text_of(tab, "aside > button") == "On to plate 2"
}

test "a new result takes the focus, but an old one leaves it where it is" {
  tab = open_game("/?plate=2")
  mark(tab, first_pins)
  tab.click("Wipe the paint away")
  tab.click("Wipe it")
  wait(2s)
  expect tab.is_focused(css(".verdict"))
  tab.click("Next plate")
  tab.click("Next plate")
  tab.click("Previous plate")
  tab.click("Previous plate")
  expect tab.count(css(".verdict")) == 1 and tab.is_focused("Previous plate")
}
