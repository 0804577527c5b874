// Two fingers are for the browser, and one is for the tool. A page test can't read the zoom, so
// test/zoom.mjs sees to that.
import test_tabs { BrowserTab, css, wait }
import ../player { open_on_phone, pixels, tap_marks, text_of }

with test_tabs

// A finger's place is in the grid's units, and may be off the plate.
type Finger { number: Int, x: F64, y: F64 }

fn Finger.on_page(self, tab: BrowserTab) -> (F64, F64) {
  (page, plate) = (tab.bounding_box(css("html")), tab.bounding_box(css("canvas")))
  (plate.x - page.x + pixels(tab, @x), plate.y - page.y + pixels(tab, @y))
}

fn Finger.land(self, tab: BrowserTab) {
  (x, y) = @on_page(tab)
  tab.finger_down(css("html"), x, y, finger: @number)
}

fn Finger.slide(self, tab: BrowserTab, across: F64, down: F64) {
  (x, y) = @on_page(tab)
  tab.finger_move(css("html"), x + across, y + down, finger: @number)
}

fn Finger.lift(self, tab: BrowserTab) { tab.finger_up(finger: @number) }

fn pinch(tab: BrowserTab, upper: Finger, lower: Finger, lifts_upper_first: Bool) {
  upper.land(tab)
  lower.land(tab)
  upper.slide(tab, -70.0, -70.0)
  lower.slide(tab, 70.0, 70.0)
  for finger in if lifts_upper_first { [upper, lower] } else { [lower, upper] } { finger.lift(tab) }
}

const on_d4 = Finger { number: 1, x: 3.5, y: 3.5 }
const on_e5 = Finger { number: 2, x: 4.5, y: 4.5 }
const above_plate = Finger { number: 1, x: 3.5, y: -1.8 }
const below_plate = Finger { number: 2, x: 4.5, y: 11.8 }

test "a pinch costs no peephole, even if one finger is off the plate" {
  set_time_limit(120s)
  (upper, lower) = each((on_d4, on_e5), (above_plate, on_e5), (on_d4, below_plate))
  tab = open_on_phone("/?plate=26", 390, 664)
  pinch(tab, upper, lower, each(true, false))
  expect text_of(tab, "#peepholes-left") == "4"
}

test "a pinch that begins on a mark leaves it there" {
  set_time_limit(120s)
  tab = open_on_phone("/?plate=26", 390, 664)
  tap_marks(tab, "D9")
  wait(1s)
  pinch(tab, Finger { number: 1, x: 3.0, y: 8.0 }, Finger { number: 2, x: 4.5, y: 8.5 }, true)
  expect text_of(tab, "#on-plate").ends_with("Marked: D9.")
}

test "two fingers at rest cost nothing, and then one finger still aims and doesn't scroll" {
  set_time_limit(120s)
  tab = open_on_phone("/?plate=26", 390, 664)
  before = tab.bounding_box(css("canvas"))
  for finger in [on_d4, on_e5] { finger.land(tab) }
  for finger in [on_d4, on_e5] { finger.lift(tab) }
  expect text_of(tab, "#peepholes-left") == "4"
  wait(1s)
  finger = Finger { number: 1, x: 4.5, y: 7.5 }
  finger.land(tab)
  finger.slide(tab, 0.0, pixels(tab, 3.5) - pixels(tab, 7.5))
  finger.lift(tab)
  expect tab.bounding_box(css("canvas")) == before and text_of(tab, "#peepholes-left") == "3"
  expect text_of(tab, "#on-plate").ends_with("Square E4 to F5 shows a wall. Ringed: G2 and I8.")
}
