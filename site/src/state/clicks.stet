// Spots the second half of a double click or tap. A browser counts a tap's clicks only once the
// finger is lifted, which is too late for a stroke.
import browser
import ../rules/brief { gap }
import ../rules/geometry { Vector }

const longest_pause_ms = 500.0
const widest_slip_pixels = 20.0

// Where in the window a click ended, and when.
pub data Click { pixel: Vector, time_stamp: F64, was_on_plate: Bool }

var latest: Click? = none

// The page's own handlers don't hear what happens in a dialog, so this listens to the document.
task hear_clicks {
  document.on_pointerup(event => @latest = Click {
    pixel: Vector { x: event.client_x, y: event.client_y },
    time_stamp: window.performance.now(),
    was_on_plate: event.target?.as<HTMLCanvasElement>() is not none,
  })
}

// The click that this press would double, if there is one.
pub fn first_half(press: PointerEvent) -> Click? {
  click = try @latest
  pixel = Vector { x: press.client_x, y: press.client_y }
  if click.is_doubled_by(pixel, press.time_stamp) { click } else { none }
}

fn Click.is_doubled_by(self, pixel: Vector, time_stamp: F64) -> Bool {
  // It's any press within half a second and 20 pixels, wherever the first was.
  claim result == (time_stamp - @time_stamp < 500.0 and gap(@pixel, pixel) < 20.0)

  time_stamp - @time_stamp < longest_pause_ms and @pixel.distance_to(pixel) < widest_slip_pixels
}
