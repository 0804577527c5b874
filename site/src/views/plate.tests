import test_tabs { BrowserTab, css, wait }
import ../helpers/canvas { color, look_at }
import ../helpers/games { first_pins }
import ../helpers/player {
  mark, named, open_game, phone, point, stars, text_of, type_keys, wait_for_check, wipe,
}

with test_tabs

test "a plate can be won with the keyboard alone, and is described as it goes" {
  set_time_limit(120s)
  tab = open_game()
  tab.focus(css("canvas"))
  type_keys(tab, "enter")
  expect text_of(tab, "#at-cursor, #peepholes-left") == "Square E5 to F6|3"
  type_keys(tab, "left left up space")
  expect text_of(tab, "#on-plate")
    == "Square B3 to C4 shows a wall. Square C4 to D5 shows a junction. Ringed: A2, C7 and H4."
  type_keys(tab, "3 down down down enter up up up up up left left left")
  expect text_of(tab, "#at-cursor") == "Point A2"
  type_keys(tab, "enter down down right right right right right right right enter")
  expect text_of(tab, "#on-plate").ends_with("Marked: A2, C7 and H4.")
  wipe(tab)
  expect stars(tab) == "3 of 3 stars"
}

test "the cursor stops at the edge with each tool, and a held Enter presses once" {
  set_time_limit(120s)
  tab = open_game()
  tab.focus(css("canvas"))
  type_keys(tab, "enter" + " right".repeat(9) + " down".repeat(9))
  expect text_of(tab, "#at-cursor") == "Square H8 to I9"
  type_keys(tab, "ctrl+left")
  expect text_of(tab, "#at-cursor") == "Square H8 to I9"
  type_keys(tab, "3")
  expect text_of(tab, "#at-cursor") == "Point H8"
  type_keys(tab, "right right down down")
  expect text_of(tab, "#at-cursor") == "Point I9"
  tab.key_down("enter")
  for _ in 0..3 { tab.key_repeat("enter") }
  tab.key_up("enter")
  expect text_of(tab, "#on-plate").ends_with("Marked: I9.")
  type_keys(tab, "2")
  expect text_of(tab, "#at-cursor, #peepholes-left") == "Near I9|3"
}

test "the keyboard can put a fork on a crossing" {
  tab = open_game()
  tab.focus(css("canvas"))
  type_keys(tab, "up up enter left left 2 down down down enter")
  expect text_of(tab, "#on-plate").ends_with("Ringed: A2, C7 and H4.")
}

// The cursor starts at E5. A tripod on a base of 4 with a height of 5 is 5 + 2√3 long.
test "after the wipe, the keyboard can pull a pin" {
  set_time_limit(120s)
  tab = open_game()
  mark(tab, first_pins)
  wipe(tab)
  tab.focus(css("canvas"))
  type_keys(tab, "enter up right right right enter left left left up up")
  wait(2s)
  expect text_of(tab, "#hidden-length, #at-cursor") == "Point E2|8.46"

  // The pointer takes over, and the pin isn't left hanging.
  point(tab, 6.0, 6.0)
  wait(2s)
  expect text_of(tab, "#hidden-length") == "10.57"
}

fn walk(tab: BrowserTab, from: (F64, F64), to: (F64, F64)) {
  (across, down) = ((to.0 - from.0).to_int_clamped(-8, 8), (to.1 - from.1).to_int_clamped(-8, 8))
  for _ in 0..across.abs() {
    tab.press(if across < 0 { "left" } else { "right" })
  }

  for _ in 0..down.abs() {
    tab.press(if down < 0 { "up" } else { "down" })
  }
}

// The second pin is pulled right onto the third.
test "the keyboard pulls each pin as the pointer does, whichever tool was last held" {
  set_time_limit(120s)
  (pull, tool, last_key) =
    each(("A2 I9", "1", "enter"), ("H4 C7", "2", "escape"), ("C7 A8", "3", "tab"))
  [pin, target] = named(pull) else panic("there are two points")
  tab = open_game()
  mark(tab, first_pins)
  tab.press(tool)
  wipe(tab)
  point(tab, pin.0, pin.1)
  tab.pointer_down()
  point(tab, target.0, target.1)
  pulled = text_of(tab, "#hidden-length")
  tab.pointer_up()
  wait(2s)

  type_keys(tab, "enter")
  walk(tab, (4.0, 4.0), pin)
  type_keys(tab, "space")
  walk(tab, pin, target)
  wait(2s)
  expect pulled != "10.57" and text_of(tab, "#hidden-length") == pulled

  // One of the cursor's ticks is above it, and is white at its edge.
  expect color(tab, target.0 + 0.033, target.1 - 0.35).r > 200
  type_keys(tab, last_key)
  wait(2s)
  expect text_of(tab, "#hidden-length") == "10.57" and stars(tab) == "3 of 3 stars"
}

test "Escape, or a change of tool, drops a stroke that's under way" {
  tab = open_game()
  point(tab, 5.5, 5.5)
  tab.pointer_down()
  tab.press(each("escape", "3"))
  tab.pointer_up()
  expect text_of(tab, "#peepholes-left, #marks-left") == "3|3"
}

test "the help opens by its button or its key" {
  tab = open_game()
  tab.click("How to play")
  expect tab.is_visible("Junctions are 120°")
  tab.press("escape")
  expect not tab.is_visible("Junctions are 120°")
  tab.press("?")
  expect tab.is_visible("Junctions are 120°")
}

test "with reduced motion, the paint goes at once and the colors keep still" {
  tab = open_game()
  tab.set_reduced_motion(true)
  mark(tab, first_pins)
  wait_for_check()
  tab.click("Wipe the paint away")
  wait(300ms)
  expect look_at(tab, 8.7, 8.7) == :glass
  before = color(tab, 4.831, 3.5)
  wait(1s)
  expect color(tab, 4.831, 3.5) == before
}

test "a stroke is dropped if the plate loses the focus" {
  tab = open_game()
  point(tab, 5.5, 5.5)
  tab.pointer_down()
  tab.press("tab")
  tab.pointer_up()
  expect text_of(tab, "#peepholes-left") == "3"
}

test "the plate is never blank while the window is resized" {
  tab = open_game()
  wait(1s)
  tab.resize(1000, 700)
  wait(250ms)
  expect look_at(tab, 7.5, 0.5) == :paint
}

// A new canvas is 300 by 150, so only its height is wrong here.
test "a plate that's just 300 pixels wide is drawn to its foot" {
  tab = open_game(on: phone(324, 640))
  wait(1s)
  expect tab.bounding_box(css("canvas")).width == 300.0
  expect tab.attribute(css("canvas"), "height") == "300" and look_at(tab, 7.5, 7.5) == :paint
}
