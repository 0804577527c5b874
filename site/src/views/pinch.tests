// Two fingers are for the browser, and one is for the tool. A page test can't read the zoom, or
// slide two fingers at once, so test/zoom.mjs sees to those.
import test_tabs { BrowserTab, css, wait }
import ../helpers/canvas { look_at }
import ../helpers/player { choose, mark, open_game, phone, pixels, pixels_per_step, press, text_of }

with test_tabs

// `x` and `y` are pixels from the page's top left corner.
type Finger { number: Int, x: F64, y: F64 }

// The place is in the grid's units, and may be off the plate.
fn Finger.new(tab: BrowserTab, number: Int, place: (F64, F64)) -> Finger {
  plate = tab.bounding_box(css("canvas"))
  Finger { number, x: plate.x + pixels(tab, place.0), y: plate.y + pixels(tab, place.1) }
}

fn Finger.land(self, tab: BrowserTab) { tab.finger_down(css("html"), @x, @y, finger: @number) }

fn Finger.slide(self, tab: BrowserTab, across: F64, down: F64) {
  tab.finger_move(css("html"), @x + across, @y + down, finger: @number)
}

fn Finger.lift(self, tab: BrowserTab) { tab.finger_up(finger: @number) }

// Only one finger slides, since the zoom may put the other's goal off the screen. The script moves
// both.
fn pinch(tab: BrowserTab, first: (F64, F64), second: (F64, F64), lifts_upper_first: Bool) {
  (upper, lower) = (Finger(tab, 1, first), Finger(tab, 2, second))
  upper.land(tab)
  lower.land(tab)
  upper.slide(tab, -70.0, -70.0)
  for finger in if lifts_upper_first { [upper, lower] } else { [lower, upper] } { finger.lift(tab) }
}

const on_d4 = (3.5, 3.5)
const on_e5 = (4.5, 4.5)
const above_plate = (3.5, -1.8)
const below_plate = (4.5, 10.0)

test "a pinch costs no peephole, even if one finger is off the plate" {
  set_time_limit(120s)
  (upper, lower) = each((on_d4, on_e5), (above_plate, on_e5), (on_d4, below_plate))
  tab = open_game("/?plate=26", on: phone(390, 664))
  pinch(tab, upper, lower, each(true, false))
  expect text_of(tab, "#peepholes-left") == "4"
}

test "a pinch that begins on a mark leaves it there" {
  set_time_limit(120s)
  tab = open_game("/?plate=26", on: phone(390, 664))
  mark(tab, "D9", by: :finger)
  wait(1s)
  pinch(tab, (3.0, 8.0), (4.5, 8.5), true)
  expect text_of(tab, "#on-plate").ends_with("Marked: D9.")
}

test "two fingers at rest cost nothing, and then one finger still aims and doesn't scroll" {
  set_time_limit(120s)
  tab = open_game("/?plate=26", on: phone(390, 664))
  before = tab.bounding_box(css("canvas"))
  fingers = [Finger(tab, 1, on_d4), Finger(tab, 2, on_e5)]
  for finger in fingers { finger.land(tab) }
  for finger in fingers { finger.lift(tab) }
  expect text_of(tab, "#peepholes-left") == "4"
  wait(1s)
  finger = Finger(tab, 1, (4.5, 7.5))
  finger.land(tab)
  finger.slide(tab, 0.0, -4.0 * pixels_per_step(tab))
  finger.lift(tab)
  expect tab.bounding_box(css("canvas")) == before and text_of(tab, "#peepholes-left") == "3"
  expect text_of(tab, "#on-plate").ends_with("Square E4 to F5 shows a wall. Ringed: G2 and I8.")
}

type Touch = land(Finger) | slide(Finger) | lift(Finger)

// Every order in which two fingers can overlap, with the one on the plate sliding at each point of
// its stay. In the last, it lands only after the other has been joined by a third, and left by it.
fn overlaps(own: Finger, other: Finger, third: Finger) -> List<List<Touch>> {
  var gestures = List<List<Touch>>()
  for landings in [[own, other], [other, own]] {
    for liftings in [[own, other], [other, own]] {
      still = landings.map(it => Touch.land(it)) + liftings.map(it => Touch.lift(it))
      gestures.push(still)
      for at in 1..still.size {
        if still[..at].has(:land(own)) and still[at..].has(:lift(own)) {
          gestures.push(still[..at] + [Touch.slide(own)] + still[at..])
        }
      }
    }
  }

  gestures.push([:land(third), :land(other), :lift(third), :land(own), :lift(other), :lift(own)])
  gestures
}

// The fork rings C7 and H4. The other finger is on the plate, or on a tool's button.
test "fingers that overlap change nothing, with any tool and in any order, and one alone does" {
  set_time_limit(120s)
  (tool, x, y) = each(("scratch", 5.5, 1.5), ("mark", 6.0, 6.0), ("fork", 2.66, 3.94))
  tab = open_game("/", on: phone(390, 664))
  mark(tab, "G7", by: :finger)
  choose(tab, :fork, by: :finger)
  press(tab, 2.66, 3.94, by: :finger)
  tab.tap(css("#tool-{tool}"))
  before = text_of(tab, "#peepholes-left, #on-plate")
  (own, third) = (Finger(tab, 1, (x, y)), Finger(tab, 3, (7.5, 0.5)))
  for other in [on_e5, below_plate].map(place => Finger(tab, 2, place)) {
    for gesture in overlaps(own, other, third) {
      wait(600ms)
      for touch in gesture {
        match touch {
          :land(finger) => finger.land(tab)
          :slide(finger) => finger.slide(tab, 32.0, 0.0)
          :lift(finger) => finger.lift(tab)
        }
      }

      expect text_of(tab, "#peepholes-left, #on-plate") == before
    }
  }

  wait(600ms)
  own.land(tab)
  own.lift(tab)
  expect text_of(tab, "#peepholes-left, #on-plate") != before
}

test "a touch that's canceled, or joined by a second finger, scratches nothing" {
  tab = open_game()
  canvas = css("canvas")
  tab.finger_down(canvas, pixels(tab, 5.5), pixels(tab, 1.5))
  tab.cancel_touch()
  expect text_of(tab, "#peepholes-left") == "3"
  tab.finger_down(canvas, pixels(tab, 5.5), pixels(tab, 1.5))
  tab.finger_down(canvas, pixels(tab, 7.5), pixels(tab, 1.5), finger: 2)
  tab.finger_up(finger: 2)
  expect text_of(tab, "#peepholes-left") == "3"
  tab.finger_up()
  wait(1s)
  expect text_of(tab, "#peepholes-left") == "3"
  expect look_at(tab, 5.5, 1.5) == :paint and look_at(tab, 7.5, 1.5) == :paint
}
