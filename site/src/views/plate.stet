// The canvas, and what the pointer does on it.
import browser
import ../picture/scene { Scene, animate }
import ../rules/geometry { Vector }
import ../rules/grid { margin, plate_width, square_under }
import ../rules/rulers { rulers_for }
import ../state/session

live sights = session.game.sights()
live scene = Scene { sights: @sights, rulers: rulers_for(@sights) }

fn place_of(event: PointerEvent) -> Vector {
  Vector { x: event.x, y: event.y } * (plate_width / event.width) - Vector { x: margin, y: margin }
}

pub view Plate() {
  <div class="frame">
    <canvas
      aria-label="The plate"
      on.mount={await animate(element, () => @scene)}
      on.pointerup={
        if square_under(place_of(event)) is some(square) { session.play(:scratch(square)) }
      }
    ></canvas>
  </div>
}
