// The canvas, and what the pointer does on it.
import browser
import ../picture/scene { animate }
import ../rules/cursor { describe_cursor, describe_plate }
import ../rules/geometry { Segment, Vector }
import ../rules/grid { margin, plate_width }
import ../state/clicks
import ../state/hand
import ../state/session
import ../state/showing

fn place_of(event: PointerEvent) -> Vector {
  Vector { x: event.x, y: event.y } * (plate_width / event.width) - Vector { x: margin, y: margin }
}

// The plate's top left and bottom right corners, in the window.
fn corners_of(event: PointerEvent) -> Segment {
  from = Vector { x: event.client_x - event.x, y: event.client_y - event.y }
  Segment { from, to: from + Vector { x: event.width, y: event.height } }
}

var corners_at_press = Segment { from: Vector {}, to: Vector {} }

fn take_press(event: PointerEvent) {
  first_half = clicks.first_half(event)

  // The rest of a double click was meant for the dialog that its first half closed.
  if first_half is some(click) and not click.was_on_plate { return }
  if not hand.is_pressing { @corners_at_press = corners_of(event) }
  hand.press(event.id, place_of(event), is_repeat: first_half is not none)
}

// If the plate has been scrolled or resized under a press, that's no longer where it was aimed.
fn take_release(event: PointerEvent) {
  (before, now) = (@corners_at_press, corners_of(event))
  has_moved = max(before.from.distance_to(now.from), before.to.distance_to(now.to)) > 1.0
  if has_moved { hand.cancel(event.id) } else { hand.release(event.id, place_of(event)) }
}

// Two fingers are a pinch, wherever they are, so neither makes a stroke. Each finger's touchstart
// comes just after its pointerdown, so this also drops a stroke that the second has begun.
task hear_fingers {
  document.on_touchstart(event => if event.touches.size > 1 { hand.let_go() })
}

// A finger can't hover, so one that makes no stroke aims nothing.
fn take_motion(event: PointerEvent) {
  if hand.is_pressing or not event.touch { hand.move_to(event.id, place_of(event)) }
}

fn take_key(event: KeyEvent) {
  if event.alt or event.ctrl or event.meta { return }
  match event.key {
    "ArrowLeft" => hand.step_cursor(Vector { x: -1.0 })
    "ArrowRight" => hand.step_cursor(Vector { x: 1.0 })
    "ArrowUp" => hand.step_cursor(Vector { y: -1.0 })
    "ArrowDown" => hand.step_cursor(Vector { y: 1.0 })
    "Enter" | " " => if not event.repeat { hand.press_at_cursor() }
    "Escape" => hand.let_go()
    else => return
  }

  event.prevent_default()
}

pub view Plate() {
  <div class="frame">
    <canvas
      class.bare={session.game.is_wiped}
      role="application"
      tabindex="0"
      aria-label="The plate. Use the arrow keys and Enter."
      aria-describedby="on-plate"
      on.mount={await animate(element, () => showing.scene)}
      on.pointerdown={if event.button == 0 { take_press(event) }}
      on.pointermove={take_motion(event)}
      on.pointerup={take_release(event)}
      on.pointercancel={hand.cancel(event.id)}
      on.pointerleave={hand.cancel(event.id)}
      on.keydown={take_key(event)}
      on.blur={hand.lose_focus()}
    ></canvas>
    <p id="at-cursor" class="sr-only" aria-live="polite">
      if hand.cursor is some(place) { {describe_cursor(place, hand.cursor_tool)} }
    </p>
    <p id="on-plate" class="sr-only" aria-live="polite">
      {describe_plate(session.sights, hand.ringed, session.game.marks)}
    </p>
  </div>
}
