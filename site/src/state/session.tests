import test_tabs { css, open_blank_tab, wait }
import ../helpers/canvas { look_at }
import ../helpers/games { first_pins }
import ../helpers/player { mark, open_game, point, press, stars, text_of, wait_for_check, wipe }

with test_tabs

test "a reload keeps the peepholes and marks, and then the result" {
  tab = open_game()
  press(tab, 2.5, 3.5)
  mark(tab, first_pins)
  tab.reload()
  wait(1s)
  expect text_of(tab, "#sketch-length, #peepholes-left") == "10.57|2"
  expect look_at(tab, 2.7, 3.3) == :glass
  wipe(tab)
  tab.reload()
  wait(600ms)
  expect stars(tab) == "3 of 3 stars" and look_at(tab, 8.7, 8.7) == :glass
}

test "each plate keeps its own game, and the page comes back to the last one played" {
  tab = open_game()
  expect tab.is_disabled("Previous plate")
  mark(tab, first_pins)
  wipe(tab)
  tab.click("On to plate 2")
  wait(1s)
  expect text_of(tab, "#peepholes-left, #marks-left") == "3|3" and look_at(tab, 8.7, 8.7) == :paint
  press(tab, 0.5, 7.5)
  expect text_of(tab, "#peepholes-left") == "2"
  tab.back()
  expect stars(tab) == "3 of 3 stars"
  tab.reload()
  expect text_of(tab, ".current strong, #peepholes-left") == "Plate 2|2"
}

test "a link opens its plate, which can be won" {
  tab = open_game("/?plate=26")
  expect text_of(tab, ".current strong, .current small, #peepholes-left, #marks-left")
    == "Plate 26|Four pins|4|4"
  mark(tab, "G2 B4 D9 I8")
  expect text_of(tab, "#comparison") == "Same length"
  wipe(tab)
  tab.click("Wipe it")
  wait(2s)
  expect text_of(tab, "#pins") == "The pins are at B4, D9, G2 and I8."
}

test "a link to no plate opens the first" {
  tab = open_game(each("/?plate=0", "/?plate=101", "/?plate=soap"))
  expect text_of(tab, ".current strong") == "Plate 1"
}

test "two tabs share one allowance of peepholes, and each stays on its own plate" {
  set_time_limit(120s)
  (first, second) = (open_game(), open_game())
  for i, x in [4.5, 5.5, 6.5, 7.5] {
    press(if i % 2 == 0 { first } else { second }, x, 6.5)
  }

  wait(1s)
  expect text_of(first, "#peepholes-left") == "0" and text_of(second, "#peepholes-left") == "0"
  expect look_at(second, 6.5, 6.5) == :glass and look_at(second, 7.5, 6.5) == :paint
  second.click("Next plate")
  press(second, 0.5, 7.5)
  wait(1s)
  expect text_of(first, ".current strong") == "Plate 1"
}

test "a stroke that's under way in one tab can't change a plate that another has just wiped" {
  set_time_limit(120s)
  (first, second) = (open_game(), open_game())
  mark(first, first_pins)
  wait_for_check()
  point(second, 5.5, 5.5)
  second.pointer_down()
  first.click("Wipe the paint away")
  second.pointer_up()
  second.click("Next plate")
  press(second, 0.5, 7.5)
  wait(2s)
  first.visit("/?plate=1")
  expect text_of(first, "#score") == "You had 3 peepholes to spare."
  first.click("Next plate")
  expect text_of(first, "#peepholes-left") == "2"
}

test "going Back while asked about wiping doesn't wipe the other plate" {
  tab = open_game()
  tab.click("Next plate")
  tab.click("Wipe the paint away")
  tab.back()
  if tab.is_visible("Wipe it") { tab.click("Wipe it") }
  wait(2s)
  expect text_of(tab, ".current strong") == "Plate 1" and tab.count(css(".verdict")) == 0
}

test "the game can be played when nothing can be saved" {
  tab = open_game()
  tab.set_storage_full(true)
  press(tab, 2.5, 3.5)
  press(tab, 5.5, 5.5)
  expect text_of(tab, "#peepholes-left") == "1"
}

// A test can't kill the browser, but only this area outlasts that.
test "a move is saved where a crash can't undo it" {
  tab = open_game()
  press(tab, 2.5, 3.5)
  expect (tab.stored(:unsent, "peepholes") else "").contains(`"scratched":[{"x":2,"y":3}]`)
}

test "a game that an earlier release saved is carried on, and stays gone after a repaint" {
  set_time_limit(120s)
  tab = open_blank_tab()
  tab.set_frame_rate(4)
  tab.store(
    :local,
    "peepholes",
    `{"last_played":26,"attempts":[[1,{"is_wiped":true}],[26,{"scratched":[{"x":0,"y":7}]}]]}`,
  )
  tab.visit("/")
  press(tab, 7.5, 0.5)
  tab.reload()
  tab.click(css(".current"))
  expect text_of(tab, ".current strong, #wiped-count, #peepholes-left")
    == "Plate 26|1 of 100 wiped|2"
  tab.click("Repaint every plate")
  tab.click("Repaint")
  tab.reload()
  expect text_of(tab, ".current strong, #peepholes-left") == "Plate 1|3"
}
