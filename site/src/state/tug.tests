import test_tabs { wait }
import ../helpers/canvas { look_at }
import ../helpers/games { first_pins }
import ../helpers/player { mark, open_game, point, stars, text_of, wipe }

with test_tabs

test "a pulled pin takes the film with it, and springs back with the result unchanged" {
  set_time_limit(120s)
  tab = open_game()
  mark(tab, first_pins)
  wipe(tab)
  point(tab, 7.0, 3.0)
  tab.pointer_down()
  point(tab, 4.0, 1.0)
  wait(500ms)

  // A tripod on a base of 4 with a height of 5 is 5 + 2√3 long.
  expect text_of(tab, "#hidden-length") == "8.46"
  expect look_at(tab, 2.0, 4.5) == :film and look_at(tab, 4.831, 3.469) == :glass
  tab.pointer_up()
  wait(2s)
  expect text_of(tab, "#hidden-length") == "10.57" and look_at(tab, 4.831, 3.469) == :film
  expect stars(tab) == "3 of 3 stars"
}

test "a pin can be pulled right onto another" {
  tab = open_game()
  mark(tab, first_pins)
  wipe(tab)
  point(tab, 7.0, 3.0)
  tab.pointer_down()
  point(tab, -0.5, 1.0)
  wait(500ms)
  expect text_of(tab, "#hidden-length") == "5.39" and look_at(tab, 1.0, 3.5) == :film
}

test "pins can't be felt through the paint" {
  tab = open_game()
  point(tab, 7.0, 3.0)
  tab.pointer_down()
  point(tab, 4.0, 1.0)
  expect text_of(tab, "#hidden-length") == "10.57"
}
