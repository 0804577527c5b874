// The tool that the player holds, and the stroke that they're making with it.
import ../rules/cursor { settled, stepped }
import ../rules/forks { Fork, forks_after, still_riding }
import ../rules/game { Move }
import ../rules/geometry { Vector }
import ../rules/grid { Point }
import ../rules/rulers { grazed_points }
import ../rules/stroke { Stroke }
import ../rules/tools { Tool, moves_for }
import ./comparing
import ./session
import ./tug

pub var tool = Tool.scratch

var placed_forks: List<Fork> = []
pub live forks = still_riding(@placed_forks, session.rulers)

pub live ringed =
  grazed_points(session.rulers.map(ruler => ruler.span) + @forks.flat_map(fork => fork.arms()))

// A press on one of a look-alike's pins is like a press on a ring.
live other_pins: List<Point> = comparing.shown?.pins else []

// Where the pointer is, if it's over the plate.
var aim: Vector? = none

// Where the arrow keys have got to. It stands in for the pointer until the pointer moves.
var key_place = Vector { x: 4.0, y: 4.0 }
var is_using_keys = false
pub live cursor: Vector? = if @is_using_keys { settled(@key_place, @cursor_tool) } else { none }

// Once the paint is gone, the cursor goes from point to point, since that's where the pins are.
pub live cursor_tool: Tool = if session.game.is_wiped { :mark } else { @tool }

// The pointer that's down, and its stroke so far. Any other is ignored until it's lifted.
data Grip { pointer: Int, stroke: Stroke }
var grip: Grip? = none

live stroke: Stroke? = if session.game.is_wiped {
  none
} else if @cursor is some(at) {
  Stroke { from: at, to: at }
} else if @grip is some(grip) {
  grip.stroke
} else {
  @aim.map(at => Stroke { from: at, to: at })
}

// What would happen if the stroke ended now.
pub live pending: List<Move> =
  @stroke.map(it => moves_for(@tool, it, session.game, @ringed + @other_pins)) else []

pub live pending_forks: List<Fork> = match @stroke {
  some(stroke) if @tool == :fork => forks_after(@forks, session.rulers, stroke)
  else => @forks
}

pub live is_pressing = @grip is not none

task follow_plate {
  restart on session.number

  start_afresh()
}

// If another finger or tab takes a pin from under a press, that press mustn't turn into a scratch.
task follow_look_alike {
  restart on @other_pins

  let_go()
}

pub fn start_afresh() {
  @placed_forks = []
  choose(:scratch)
}

pub fn choose(chosen: Tool) {
  @tool = chosen
  session.forget_refusal()
  let_go()
}

pub fn press(pointer: Int, place: Vector, is_repeat: Bool) {
  if is_other(pointer) { return }
  @grip = Grip { pointer, stroke: Stroke { from: place, to: place, is_repeat } }
  @is_using_keys = false
  if session.outcome is some(outcome) { tug.grab(outcome.layout.pins, place) }
  move_to(pointer, place)
}

pub fn move_to(pointer: Int, place: Vector) {
  if is_other(pointer) { return }

  // The pointer takes over, so a pin that the keys were pulling is let go.
  if @is_using_keys { tug.spring_back() }
  @is_using_keys = false
  @aim = place
  if edit @grip is some(grip) {
    grip.stroke.go_to(place)
    tug.pull_to(place)
  }
}

pub fn release(pointer: Int, place: Vector) {
  if @grip?.pointer != pointer { return }
  move_to(pointer, place)
  finish_stroke()
}

fn finish_stroke() {
  @placed_forks = @pending_forks
  session.play(@pending)
  let_go()
}

pub fn step_cursor(direction: Vector) {
  if @is_using_keys { @key_place = stepped(@key_place, direction, @cursor_tool) } else { let_go() }
  @is_using_keys = true
  if tug.is_held { tug.pull_to(@key_place) }
}

// The first key only shows the cursor, so that a peephole isn't spent on a square that's unseen.
pub fn press_at_cursor() {
  place = @cursor else return step_cursor(Vector {})
  if session.outcome is some(outcome) and not tug.is_held {
    tug.grab(outcome.layout.pins, place)
  } else {
    finish_stroke()
  }
}

// A button that's let go in another window is never reported, so the stroke ends with the focus.
pub fn lose_focus() {
  @is_using_keys = false
  let_go()
}

pub fn cancel(pointer: Int) {
  if not is_other(pointer) { let_go() }
}

// Ends the stroke with no effect.
pub fn let_go() {
  @grip = none
  @aim = none
  tug.spring_back()
}

fn is_other(pointer: Int) -> Bool { @grip is some(grip) and grip.pointer != pointer }
