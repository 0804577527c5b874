// A painted plate shows nothing of its pins, beyond its peepholes, its length and its counts.
import test_tabs { BrowserTab, TestColor, css, wait }
import ./helpers/player {
  choose, mark, named, open_game, pixels, point, press, text_of, type_keys, wait_for_check,
}
import ./rules/plates { deal }

with test_tabs

// The colors at the middle of a mark, inside it, on its edge, and where the cursor's tick goes. A
// step is about 70 pixels.
fn colors_at(tab: BrowserTab, x: F64, y: F64) -> List<TestColor> {
  (left, top) = (pixels(tab, x), pixels(tab, y))
  offsets = [(0.0, 0.0), (8.0, 5.0), (11.0, 11.0), (0.0, 24.0)]
  offsets.map(((right, down)) => tab.color_at(css("canvas"), left + right, top + down))
}

// All that's written on the page, or told to a screen reader.
fn words(tab: BrowserTab) -> Text {
  names = ["class", "style", "title", "aria-label", "aria-describedby", "aria-description"]
  attributes = names.map(name => tab.attribute(css("canvas"), name) else "")
  "{tab.screen()} {attributes.join("|")} {text_of(tab, ".sr-only, .primary, .same")}"
}

// The paint is lighter toward the middle, and has brush marks, so two places differ a little.
fn are_alike(a: TestColor, b: TestColor) -> Bool {
  [a.r - b.r, a.g - b.g, a.b - b.b].all(difference => difference.abs() <= 12)
}

// B8 has a pin, and C8 hasn't. At this size a step is a whole number of pixels.
test "a pin gets the same faint mark as the point beside it, by the pointer or the keyboard" {
  set_time_limit(120s)
  is_keyboard = each(false, true)
  tab = open_game("/?plate=60")
  tab.resize(1280, 798)
  choose(tab, :mark)
  if is_keyboard {
    tab.focus(css("canvas"))
    type_keys(tab, "down down down down left left left left")
  }

  [on_pin, beside] = [("B8", 1.0), ("C8", 2.0)].map(((name, x)) => {
    if is_keyboard { tab.press("right") } else { point(tab, x, 7.0) }
    wait(1s)
    expect text_of(tab, "#at-cursor") == if is_keyboard { "Point {name}" } else { "" }
    (colors_at(tab, x, 7.0), words(tab).replace("Point {name}", "Point"))
  }) else panic("there are two points")

  faint = on_pin.0[1]
  expect 20 < faint.r - faint.g < 80
  expect every i in 0..4 { are_alike(on_pin.0[i], beside.0[i]) }
  expect on_pin.1 == beside.1
}

// Plates 92 and 94 have the same length and the same counts, no head start, and no pin in common.
// So until a peephole finds a wall, nothing but their numbers may tell them apart.
const twins = [92, 94]
const twin_pins: List<Text> = ["B2 C9 D6 F1 H5", "A8 B3 D7 F2 H6"]

expect twins.map(number => deal(number).layout.pins.map(pin => pin.name()).sorted().join(" "))
  == twin_pins

fn open_twins() -> List<BrowserTab> { twins.map(number => open_game("/?plate={number}")) }

fn expect_alike(tabs: [BrowserTab], near: [(F64, F64)]) {
  wait(300ms)
  expect words(tabs[0]).replace("92", "94") == words(tabs[1]).replace("92", "94")
  for (x, y) in near { expect colors_at(tabs[0], x, y) == colors_at(tabs[1], x, y) }
}

test "two plates with the same evidence look alike, at every half step" {
  set_time_limit(120s)
  tabs = open_twins()
  expect_alike(tabs, named(twin_pins.join(" ")))
  along = List.filled_by(17, half_steps => pixels(tabs[0], F64(half_steps) / 2.0))
  for y in along {
    rows = tabs.map(tab => along.map(x => tab.color_at(css("canvas"), x, y)))
    expect rows[0] == rows[1]
  }
}

// The last two places are in squares that have a junction on one plate, and none on the other.
test "two plates with the same evidence answer each tool alike, whether it hovers or is held down" {
  set_time_limit(120s)
  tool = each("scratch", "fork", "mark")
  tabs = open_twins()
  for tab in tabs { tab.click(css("#tool-{tool}")) }
  for (x, y) in named(twin_pins[0]) + [(3.5, 1.5), (4.5, 3.5)] {
    for tab in tabs { point(tab, x, y) }
    expect_alike(tabs, [(x, y)])
    for tab in tabs { tab.pointer_down() }
    expect_alike(tabs, [(x, y)])
    for tab in tabs {
      tab.press("escape")
      tab.pointer_up()
    }
  }
}

// The cursor starts at E5, and passes over D6 and D7.
test "two plates with the same evidence answer the keyboard alike" {
  set_time_limit(120s)
  tabs = open_twins()
  for tab in tabs { tab.focus(css("canvas")) }
  for key in "3 enter left down enter down enter 1 up 2 up".split(' ') {
    for tab in tabs { tab.press(key) }
    expect_alike(tabs, named("D6 D7"))
  }

  expect text_of(tabs[0], "#on-plate") == "Marked: D6 and D7."
}

// The marks are right for one plate and wrong for the other, or are one pin short of that.
test "two plates with the same evidence take the same marks alike, and ask alike about wiping" {
  set_time_limit(120s)
  (marks, reason) = each(
    (twin_pins[0], "Your marks aren’t the only ones that fit"),
    ("A8 B3 D7 F2 H7", "Your film is"),
  )
  tabs = open_twins()
  for tab in tabs { press(tab, 7.5, 7.5) }
  for name in marks.words() {
    for tab in tabs { mark(tab, name) }
    expect_alike(tabs, named(name))
  }

  expect_alike(tabs, named(twin_pins.join(" ")))
  for tab in tabs {
    tab.click("Wipe the paint away")
    expect text_of(tab, "dialog p").starts_with(reason)
  }

  expect_alike(tabs, [])
}

test "with nothing scratched, the pins of one twin have many look-alikes on both" {
  set_time_limit(120s)
  tab = open_game("/?plate={each(92, 94)}")
  mark(tab, twin_pins[0])
  expect text_of(tab, ".coach h2") == "Checking for other answers"
  tab.click("Wipe the paint away")
  expect tab.is_visible(
    "The check for other answers hasn’t finished, and the paint won’t go back on."
  )
  tab.click("Cancel")
  wait_for_check()
  expect text_of(tab, ".coach h2") == "It fits, but so do many others"
  tab.click("Wipe the paint away")
  expect tab.is_visible("Your marks aren’t the only ones that fit, and the paint won’t go back on.")
}
