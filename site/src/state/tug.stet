// Once the paint is gone, a pin can be pulled about to watch the film follow. It's only a toy: the
// pin springs back when it's let go, and the game knows nothing of it.
import ../rules/geometry { Vector }
import ../rules/grid { Point, places, squares_across }
import ./session

data Pull { pin: Point, offset: Vector }

var pull: Pull? = none
pub live is_held = @pull is not none and not spring_back.running

const grab_reach = 0.6

// Starts to pull the pin that's at this place, if there is one and the wipe is over.
pub fn grab(place: Vector) {
  outcome = session.outcome else return
  spring_back.stop()
  near = outcome.layout.pins.first_where(pin => pin.place().distance_to(place) < grab_reach)
  @pull = near.map(pin => Pull { pin, offset: Vector {} })
}

pub fn pull_to(place: Vector) {
  far = F64(squares_across)
  inside = Vector { x: place.x.clamp(0.0, far), y: place.y.clamp(0.0, far) }
  if edit @pull is some(pull) { pull.offset = inside - pull.pin.place() }
}

pub action spring_back() {
  skip if running

  let_go_at = @pull?.offset else return
  start = await Window.next_frame()
  while not Window.matches_media("(prefers-reduced-motion: reduce)") {
    seconds = ((await Window.next_frame()) - start) / 1000.0
    if seconds > 0.9 { break }
    swing = (-7.0 * seconds).exp() * (16.0 * seconds).cos()
    if edit @pull is some(pull) { pull.offset = let_go_at * swing }
  }

  @pull = none
}

// Where the pins stand just now.
pub fn places_of(pins: [Point]) -> List<Vector> {
  held = @pull else return places(pins)
  pins.map(pin => if pin == held.pin { pin.place() + held.offset } else { pin.place() })
}
