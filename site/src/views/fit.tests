// What shows together in a window, and above all on a phone, whichever way up it's held.
import test_tabs { BrowserTab, css, wait }
import ../helpers/player { mark, open_game, phone, text_of, wait_for_check }

with test_tabs

fn expect_fit(tab: BrowserTab, width: Int, height: Int) {
  boxes = tab.bounding_boxes(css("h1, nav button, .frame, .goal, .readouts > div, .toolbox button"))
  expect boxes.size == 12 and tab.bounding_box(css("canvas")).width >= 280.0

  // The title starts on the screen only if the page hasn't scrolled.
  for i, box in boxes {
    expect box.x >= 0.0 and box.x + box.width <= F64(width)
    expect box.y >= 0.0 and box.y + box.height <= F64(height)
    expect not boxes[..i].any(other => other.overlaps(box))
  }

  expect not tab.overflows_horizontally(css("html, .readouts > div, .toolbox button"))
}

test "on a phone on its side, the plate, the lengths and the tools stay in view as it's marked" {
  set_time_limit(120s)
  (width, height) = each((667, 375), (844, 390))
  tab = open_game("/?plate=60", on: phone(width, height))
  expect_fit(tab, width, height)
  mark(tab, "G9", by: :finger)
  expect text_of(tab, "#on-plate").ends_with("Marked: G9.")
  mark(tab, "A1 A9 I1 I9", by: :finger)
  expect text_of(tab, "#marks-left") == "0"
  expect_fit(tab, width, height)
}

// The plate's name and the readout are as long as they get.
test "every phone fits either way up, and on its side with the browser's bar showing" {
  set_time_limit(120s)
  tab = open_game("/?plate=100", on: phone(390, 844))
  mark(tab, "A1 A2 B1 B2 C1", by: :finger)
  expect text_of(tab, "#comparison") == "11.12 too short"
  phones = [(360, 640), (375, 667), (414, 736), (360, 780), (390, 844), (412, 915), (448, 998)]
  for (short, long) in phones {
    for (width, height) in [(short, long), (long, short), (long, short - 50)] {
      tab.resize(width, height)
      expect_fit(tab, width, height)
    }
  }
}

test "on a phone on its side, a scroll reaches the wipe, and a double tap on it isn't a yes" {
  set_time_limit(120s)
  (width, height) = each((667, 375), (844, 390), (640, 310), (998, 448))
  tab = open_game("/?plate=60", on: phone(width, height))
  tab.scroll_by(css(".goal"), 0.0, 999.0)
  wait(1s)
  button = tab.bounding_box("Wipe the paint away")
  expect button.y + button.height <= F64(height)
  tab.tap("Wipe the paint away")
  wait(1s)
  yes = tab.bounding_box("Wipe it")
  expect yes.y + yes.height <= F64(height) and not yes.overlaps(button)
}

test "on a phone, a scroll reaches the look-alikes' buttons, and the rest still fits together" {
  set_time_limit(120s)
  (width, height) = each((360, 640), (390, 844), (667, 375), (844, 390))
  tab = open_game("/?plate=31", on: phone(width, height))
  mark(tab, "A2 A7 G2 G6", by: :finger)
  wait_for_check()
  expect_fit(tab, width, height)
  for label in ["Show another answer", "Hide", "Show another answer", "Use these marks"] {
    tab.scroll_by(css(".toolbox"), 0.0, 999.0)
    wait(1s)
    button = tab.bounding_box(label)
    expect button.y + button.height <= F64(height) and button.height >= 44.0
    tab.tap(label)
    tab.scroll_by(css(".toolbox"), 0.0, -999.0)
    wait(1s)
    expect tab.is_visible(css("#answer")) == (label == "Show another answer")
    expect_fit(tab, width, height)
  }

  expect text_of(tab, "#on-plate").ends_with("Marked: A1, A7, G2 and G5.")
}

// The button has to stay put, or the second half of a double tap could land on "Use these marks".
test "on a phone, one scroll reaches the suggestion and its button, and the rest still fits" {
  set_time_limit(120s)
  (width, height) = each((360, 640), (390, 844), (640, 310), (844, 390))
  tab = open_game("/?plate=31", on: phone(width, height))
  mark(tab, "A2 A7 G2 G6", by: :finger)
  wait_for_check()
  tab.scroll_by(css(".toolbox"), 0.0, 999.0)
  wait(1s)
  button = tab.bounding_box("Suggest a square")
  expect button.height >= 44.0 and button.y == tab.bounding_box("Show another answer").y
  tab.tap("Suggest a square")
  expect text_of(tab, "#suggestion") == "Try square B4 to C5."

  // A button shrinks a little about its middle as it's pressed.
  pressed = tab.bounding_box("Suggest a square")
  expect (pressed.y + pressed.height / 2.0 - button.y - button.height / 2.0).abs() < 0.01
  for box in [button, tab.bounding_box(css("#suggestion"))] {
    expect box.x + box.width <= F64(width) and box.y + box.height <= F64(height)
  }

  tab.scroll_by(css(".toolbox"), 0.0, -999.0)
  wait(1s)
  expect_fit(tab, width, height)
}

test "the page fits a phone, a tablet and a laptop, with the tools in view" {
  set_time_limit(120s)
  (width, height) = each((320, 640), (390, 750), (768, 1024), (800, 600), (1366, 650))
  tab = open_game()
  tab.resize(width, height)
  mark(tab, "A1 I9 I1")
  expect not tab.overflows_horizontally(css("html"))
  expect not tab.overflows_horizontally(css(".readouts"))
  (plate, tools) = (tab.bounding_box(css("canvas")), tab.bounding_box(css(".toolbox")))
  expect plate.width >= 290.0 and not plate.overlaps(tools)
  expect max(plate.y + plate.height, tools.y + tools.height) <= F64(height)
}
