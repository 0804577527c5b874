// The keys that work on the plate. They move a cursor, which stands in for the pointer.
import browser
import ../rules/cursor { settled, stepped }
import ../rules/geometry { Vector }
import ../rules/tools { Tool }
import ./hand
import ./pointer
import ./session
import ./tug

// The cursor shows from the first key, until the pointer moves or the plate loses the focus.
var is_in_use = false
var place = Vector { x: 4.0, y: 4.0 }
pub live cursor: Vector? = if @is_in_use { settled(@place, @cursor_tool) } else { none }

// Once the paint is gone, the cursor goes from point to point, since that's where the pins are.
pub live cursor_tool: Tool = if session.game.is_wiped { :mark } else { hand.tool }

pub fn take_key(event: KeyEvent) {
  if event.alt or event.ctrl or event.meta { return }
  match event.key {
    "ArrowLeft" => step(Vector { x: -1.0 })
    "ArrowRight" => step(Vector { x: 1.0 })
    "ArrowUp" => step(Vector { y: -1.0 })
    "ArrowDown" => step(Vector { y: 1.0 })
    "Enter" | " " => if not event.repeat { press() }
    "Escape" => pointer.let_go()
    else => return
  }

  event.prevent_default()
}

fn step(direction: Vector) {
  if @is_in_use { @place = stepped(@place, direction, @cursor_tool) } else { pointer.let_go() }
  @is_in_use = true
  if tug.is_held { tug.pull_to(@place) }
}

// The first key only shows the cursor, so that a peephole isn't spent on a square that's unseen.
fn press() {
  at = @cursor else return step(Vector {})
  if session.outcome is not none and not tug.is_held { tug.grab(at) } else { hand.finish_stroke() }
}

// A pin that the keys were pulling is let go.
pub fn hide_cursor() {
  if @is_in_use { tug.spring_back() }
  @is_in_use = false
}
