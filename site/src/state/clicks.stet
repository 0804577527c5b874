// Spots the second half of a double click or tap. A browser counts a tap's clicks only once the
// finger is lifted, which is too late for a stroke.
import browser
import ../rules/geometry { Vector }

const longest_pause_ms = 500.0
const widest_slip_pixels = 20.0

// Where in the window a click ended, and when.
pub data Click { pixel: Vector, time_stamp: F64, was_on_plate: Bool }

var latest: Click? = none

// The page's own handlers don't hear what happens in a dialog, so this listens to the document.
task hear_clicks {
  document.on_pointerup(event => @latest = Click {
    pixel: Vector { x: event.client_x, y: event.client_y },
    time_stamp: window.performance.now(),
    was_on_plate: event.target?.as<HTMLCanvasElement>() is not none,
  })
}

// The click that this press would double, if there is one.
pub fn first_half(press: PointerEvent) -> Click? {
  click = try @latest
  slip = click.pixel.distance_to(Vector { x: press.client_x, y: press.client_y })
  is_soon = press.time_stamp - click.time_stamp < longest_pause_ms
  if is_soon and slip < widest_slip_pixels { click } else { none }
}
