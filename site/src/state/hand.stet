// The tool that the player holds, and the stroke that they're making with it.
import ../rules/game { Move }
import ../rules/geometry { Vector }
import ../rules/tools { Stroke, Tool, moves_for }
import ./session

pub var tool = Tool.scratch

// Where the pointer is, if it's over the plate.
var aim: Vector? = none

// The pointer that's down, and where it went down. Any other finger is ignored until it's lifted.
data Grip { pointer: Int, from: Vector }
var grip: Grip? = none

live stroke: Stroke? = @aim.map(to => Stroke { from: @grip?.from else to, to })

// What would happen if the stroke ended now.
pub live pending: List<Move> = @stroke.map(it => moves_for(@tool, it, session.game)) else []
pub live is_pressing = @grip is not none

pub fn choose(chosen: Tool) {
  @tool = chosen
  let_go()
}

pub fn press(pointer: Int, place: Vector) {
  if is_other(pointer) { return }
  @grip = Grip { pointer, from: place }
  @aim = place
}

pub fn move_to(pointer: Int, place: Vector) {
  if not is_other(pointer) { @aim = place }
}

pub fn release(pointer: Int, place: Vector) {
  if @grip?.pointer != pointer { return }
  @aim = place
  session.play(@pending)
  let_go()
}

pub fn cancel(pointer: Int) {
  if not is_other(pointer) { let_go() }
}

// Ends the stroke with no effect.
pub fn let_go() {
  @grip = none
  @aim = none
}

fn is_other(pointer: Int) -> Bool { @grip is some(grip) and grip.pointer != pointer }
