// The canvas, and what the pointer does on it.
import browser
import ../picture/scene { animate }
import ../rules/geometry { Vector }
import ../rules/grid { margin, plate_width }
import ../state/hand
import ../state/showing

fn place_of(event: PointerEvent) -> Vector {
  Vector { x: event.x, y: event.y } * (plate_width / event.width) - Vector { x: margin, y: margin }
}

pub view Plate() {
  <div class="frame">
    <canvas
      aria-label="The plate"
      on.mount={await animate(element, () => showing.scene)}
      on.pointerdown={if event.button == 0 { hand.press(event.id, place_of(event)) }}
      on.pointermove={hand.move_to(event.id, place_of(event))}
      on.pointerup={hand.release(event.id, place_of(event))}
      on.pointercancel={hand.cancel(event.id)}
      on.pointerleave={hand.cancel(event.id)}
    ></canvas>
  </div>
}
