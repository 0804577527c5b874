// The canvas, and the words that tell a screen reader what's on it.
import browser
import ../picture/scene { animate }
import ../rules/wording { describe_cursor, describe_plate }
import ../state/forking
import ../state/keyboard
import ../state/pointer
import ../state/session
import ../state/showing

pub view Plate() {
  <div class="frame">
    <canvas
      class.bare={session.game.is_wiped}
      role="application"
      tabindex="0"
      aria-label="The plate. Use the arrow keys and Enter."
      aria-describedby="on-plate"
      on.mount={await animate(element, () => showing.scene)}
      on.pointerdown={pointer.press(event)}
      on.pointermove={pointer.move(event)}
      on.pointerup={pointer.release(event)}
      on.pointercancel={pointer.cancel(event)}
      on.pointerleave={pointer.cancel(event)}
      on.keydown={keyboard.take_key(event)}
      on.blur={pointer.lose_focus()}
    ></canvas>
    <p id="at-cursor" class="sr-only" aria-live="polite">
      if keyboard.cursor is some(place) { {describe_cursor(place, keyboard.cursor_tool)} }
    </p>
    <p id="on-plate" class="sr-only" aria-live="polite">
      {describe_plate(session.sights, forking.ringed, session.game.marks)}
    </p>
  </div>
}
