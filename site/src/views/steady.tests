// A painted plate keeps its place and size on the screen. These tests have no scroll bars, so
// test/scroll_bar.mjs sees to those.
import test_tabs { BoundingBox, BrowserTab, css, wait }
import ../helpers/player {
  Pointer, choose, laptop, open_game, open_marked, phone, pixels, point, press, tap_at, text_of,
}

with test_tabs

// Plate 26's pins, which have two look-alikes.
const pins = "B4 D9 G2 I8"

fn plate(tab: BrowserTab) -> BoundingBox { tab.bounding_box(css("canvas")) }

// Returns where that leaves the plate.
fn scroll_to_foot(tab: BrowserTab) -> BoundingBox {
  tab.scroll_by(css(".toolbox"), 0.0, 999.0)
  wait(1s)
  plate(tab)
}

// Taps the spot on the screen that has this place if the plate is at `box`. A step that's aimed at
// the canvas would first scroll all of it into view.
fn tap_spot(tab: BrowserTab, box: BoundingBox, x: F64, y: F64, by: Pointer) {
  page = tab.bounding_box(css("html"))
  (across, down) = (box.x + pixels(tab, x) - page.x, box.y + pixels(tab, y) - page.y)
  tap_at(tab, across, down, by, target: "html")
}

test "at the foot of the page, a mark that's lifted goes back with a tap on the same spot" {
  set_time_limit(120s)
  device =
    each(phone(390, 664), phone(375, 667), phone(360, 640), laptop(1366, 650), laptop(1280, 600))
  tab = open_marked(26, "", pins, on: device)
  choose(tab, :scratch)
  at_top = plate(tab)
  before = scroll_to_foot(tab)
  expect before.y < at_top.y
  for marks in ["B4, D9 and G2", "B4, D9, G2 and I8"] {
    tap_spot(tab, before, 8.0, 7.0, device.pointer)
    wait(700ms)
    expect plate(tab) == before and text_of(tab, "#on-plate").ends_with("Marked: {marks}.")
  }

  expect text_of(tab, "#peepholes-left, .coach h2") == "4|It fits, but so do 2 others"
}

test "at the foot of the page, a double tap on a mark leaves it where it was" {
  set_time_limit(120s)
  tab = open_marked(26, "", pins, on: phone(390, 664))
  before = scroll_to_foot(tab)
  for _ in 0..2 {
    tap_spot(tab, before, 3.0, 8.0, :finger)
    wait(150ms)
  }

  expect text_of(tab, "#on-plate").ends_with("Marked: B4, D9, G2 and I8.")
}

test "the plate stays put when the suggested square is scratched" {
  set_time_limit(120s)
  tab = open_marked(26, "", pins, on: phone(390, 664))
  for target in [css("#tool-scratch"), "Suggest a square"] { tab.tap(target) }
  before = scroll_to_foot(tab)
  tap_spot(tab, before, 2.5, 3.5, :finger)
  wait(1s)
  expect text_of(tab, "#peepholes-left, .coach h2") == "3|It all fits" and plate(tab) == before
}

test "the plate stays put when a look-alike is hidden or used" {
  set_time_limit(120s)
  tab = open_marked(26, "", pins, on: phone(390, 664))
  tab.tap("Show another answer")
  before = scroll_to_foot(tab)
  tab.tap(each("Hide", "Use these marks"))
  wait(1s)
  expect not tab.is_visible("Hide") and plate(tab) == before
}

type Step = choose(tool: Str) | tap(x: F64, y: F64) | press(label: Str) | open_and_close(label: Str)

// The steps go through every tool, every button that leaves the plate painted, and two refusals.
// Between them, each thing that can come below the plate or beside it does so, and goes again.
const tour: List<Step> = [
  :press("Suggest a square"), :press("Show another answer"), :press("Hide"),
  :press("Show another answer"), :press("Use these marks"), :press("Suggest a square"),
  :open_and_close("Wipe the paint away"), :tap(0.0, 8.0), :tap(8.0, 7.0), :tap(8.0, 8.0),
  :tap(8.0, 8.0), :tap(8.0, 7.0), :choose("fork"), :tap(7.0, 6.7), :choose("scratch"),
  :press("Show another answer"), :tap(5.5, 6.5), :tap(0.5, 7.5), :tap(3.5, 7.5), :tap(4.5, 5.5),
  :tap(6.5, 5.5), :tap(7.5, 5.5),
]

fn take_step(tab: BrowserTab, step: Step, by: Pointer) {
  match step {
    :choose(tool) => tab.fire_event(css("#tool-{tool}"), "click")
    :tap(x, y) => tap_spot(tab, plate(tab), x, y, by)
    :press(label) => tab.fire_event(label, "click")
    :open_and_close(label) => {
      tab.fire_event(label, "click")
      tab.press("escape")
    }
  }
}

// A click would scroll to its button, so the tour only fires the buttons' events.
test "nothing but a scroll moves a painted plate, in any layout" {
  set_time_limit(120s)
  device =
    each(phone(320, 568), phone(390, 844), phone(667, 375), phone(800, 600), laptop(1280, 600))
  tab = open_marked(26, "", pins, on: device)
  for step in tour {
    // Each step starts afresh, in case an earlier one has left room to spare.
    tab.scroll_by(css(".coach"), 0.0, -999.0)
    wait(250ms)
    before = scroll_to_foot(tab)
    always(
      () => plate(tab) == before,
      () => {
        take_step(tab, step, device.pointer)
        wait(500ms)
      },
    )
  }

  expect text_of(tab, "#peepholes-left, .coach h2") == "0|No peepholes left"
}

test "the focus that a button hands back doesn't scroll the page" {
  set_time_limit(120s)
  tab = open_marked(26, "", pins, on: phone(390, 664))
  before = plate(tab)
  for label in ["Show another answer", each("Hide", "Use these marks")] {
    tab.fire_event(label, "click")
  }

  wait(1s)
  expect tab.is_focused("Show another answer") and plate(tab) == before
}

test "back at the top, the page gives back the room that it kept" {
  set_time_limit(120s)
  tab = open_marked(26, "", pins, on: phone(390, 664))
  tap_spot(tab, scroll_to_foot(tab), 8.0, 7.0, :finger)
  choose(tab, :scratch, by: :finger)
  tab.scroll_by(css(".coach"), 0.0, -999.0)
  wait(1s)
  page = tab.bounding_box(css("html"))
  tab.reload()
  expect tab.bounding_box(css("html")) == page
}

test "a press costs nothing if the plate moves under it" {
  set_time_limit(120s)
  tab = open_game("/?plate=26")
  tab.resize(1280, 500)
  point(tab, 4.5, 3.5)
  tab.pointer_down()
  before = plate(tab)
  if each(false, true) { tab.resize(1280, 700) } else { tab.scroll_by(css("canvas"), 0.0, 60.0) }
  wait(1s)
  tab.pointer_up()
  expect plate(tab) != before and text_of(tab, "#peepholes-left") == "4"
}
