// A press on the plate by a mouse, a pen or a finger, from when it lands until it's lifted. It ends
// as a stroke, which rules/tools.stet and rules/forks.stet give a meaning, unless:
//
// - `press` ignores it, since it's another button, a second pointer, or the rest of a double click
//   that began off the plate.
// - `release` finds that the plate has moved under it.
// - `let_go` drops it first. That's for a second finger, a change of look-alike, a loss of the
//   focus or the browser's cancel. A key on the plate, or a choice of tool or plate, does it too.
import browser
import ../rules/brief { gap }
import ../rules/geometry { Vector }
import ../rules/grid { margin, plate_width }
import ../rules/stroke { Stroke }
import ./hand
import ./keyboard
import ./tug

// Where the pointer is, if it's over the plate.
var aim: Vector? = none

// The pointer that's down, and its stroke so far.
data Grip { pointer: Int, stroke: Stroke }
var grip: Grip? = none

pub live is_down = @grip is not none
pub live stroke: Stroke? = @grip?.stroke else @aim.map(at => Stroke { from: at, to: at })

// Where the plate was when the last press began.
var bounds_at_press = Bounds {}

var last_click: Click? = none

pub fn press(event: PointerEvent) {
  if event.button != 0 or is_second_pointer(event) { return }
  first_half = first_half_of(event)

  // The rest of a double click was meant for the dialog that its first half closed.
  if first_half is some(click) and not click.was_on_plate { return }
  if not @is_down { @bounds_at_press = Bounds.of_plate(event) }
  place = place_of(event)
  @grip = Grip {
    pointer: event.id,
    stroke: Stroke { from: place, to: place, is_repeat: first_half is not none },
  }

  keyboard.hide_cursor()
  tug.grab(place)
  move(event)
}

pub fn move(event: PointerEvent) {
  // A finger can't hover, so one that makes no stroke aims nothing.
  if is_second_pointer(event) or (event.touch and not @is_down) { return }
  keyboard.hide_cursor()
  place = place_of(event)
  @aim = place
  if edit @grip is some(grip) {
    grip.stroke.go_to(place)
    tug.pull_to(place)
  }
}

pub fn release(event: PointerEvent) {
  // If the plate has been scrolled or resized under a press, that's no longer where it was aimed.
  if Bounds.of_plate(event).differ_from(@bounds_at_press) { return cancel(event) }
  if @grip?.pointer != event.id { return }
  move(event)
  hand.finish_stroke()
}

pub fn cancel(event: PointerEvent) {
  if not is_second_pointer(event) { let_go() }
}

// A button that's let go in another window is never reported, so the press ends with the focus.
pub fn lose_focus() {
  keyboard.hide_cursor()
  let_go()
}

// Ends any press with no effect, and lets a pulled pin spring back.
pub fn let_go() {
  @grip = none
  @aim = none
  tug.spring_back()
}

// Two fingers are a pinch, wherever they are, so neither makes a stroke. Each finger's touchstart
// comes just after its pointerdown, so this also drops a stroke that the second has begun.
task hear_fingers {
  document.on_touchstart(event => if event.touches.size > 1 { let_go() })
}

// If another pointer or tab takes a pin from under a press, that press mustn't turn into a scratch.
task follow_look_alike {
  restart on hand.look_alike_pins

  let_go()
}

fn is_second_pointer(event: PointerEvent) -> Bool {
  @grip is some(grip) and grip.pointer != event.id
}

fn place_of(event: PointerEvent) -> Vector {
  Vector { x: event.x, y: event.y } * (plate_width / event.width) - Vector { x: margin, y: margin }
}

// A box in the window, in pixels.
data Bounds { top_left: Vector = Vector {}, bottom_right: Vector = Vector {} }

fn Bounds.of_plate(event: PointerEvent) -> Bounds {
  top_left = Vector { x: event.client_x - event.x, y: event.client_y - event.y }
  Bounds { top_left, bottom_right: top_left + Vector { x: event.width, y: event.height } }
}

fn Bounds.differ_from(self, other: Bounds) -> Bool {
  max(@top_left.distance_to(other.top_left), @bottom_right.distance_to(other.bottom_right)) > 1.0
}

// Where in the window a click or a tap ended, and when. A browser counts a tap's clicks only once
// the finger is lifted, which is too late for a stroke, so the page spots double ones itself.
data Click { pixel: Vector, time_stamp: F64, was_on_plate: Bool }

// The page's own handlers don't hear what happens in a dialog, so this listens to the document.
task hear_clicks {
  document.on_pointerup(event => @last_click = Click {
    pixel: Vector { x: event.client_x, y: event.client_y },
    time_stamp: window.performance.now(),
    was_on_plate: event.target?.as<HTMLCanvasElement>() is not none,
  })
}

// The click that this press would double, if there is one.
fn first_half_of(event: PointerEvent) -> Click? {
  click = try @last_click
  pixel = Vector { x: event.client_x, y: event.client_y }
  if click.is_doubled_by(pixel, event.time_stamp) { click } else { none }
}

const longest_pause_ms = 500.0
const widest_slip_pixels = 20.0

fn Click.is_doubled_by(self, pixel: Vector, time_stamp: F64) -> Bool {
  // It's any press within half a second and 20 pixels, wherever the first was.
  claim result == (time_stamp - @time_stamp < 500.0 and gap(@pixel, pixel) < 20.0)

  time_stamp - @time_stamp < longest_pause_ms and @pixel.distance_to(pixel) < widest_slip_pixels
}
