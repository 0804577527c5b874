// The tool that the player holds, and what it does with the stroke of the pointer or the keyboard.
import ../rules/forks { Fork, forks_after }
import ../rules/game { Move }
import ../rules/grid { Point }
import ../rules/stroke { Stroke }
import ../rules/tools { Tool, moves_for }
import ./comparing
import ./forking
import ./keyboard
import ./pointer
import ./session

pub var tool = Tool.scratch

live stroke: Stroke? = if session.game.is_wiped {
  none
} else if keyboard.cursor is some(at) {
  Stroke { from: at, to: at }
} else {
  pointer.stroke
}

// A press on one of a look-alike's pins is like a press on a ring.
pub live look_alike_pins: List<Point> = comparing.shown?.pins else []

// What would happen if the stroke ended now.
pub live pending: List<Move> =
  @stroke.map(it => moves_for(@tool, it, session.game, forking.ringed + @look_alike_pins)) else []

pub live pending_forks: List<Fork> = match @stroke {
  some(stroke) if @tool == :fork => forks_after(forking.forks, session.rulers, stroke)
  else => forking.forks
}

pub fn finish_stroke() {
  forking.replace_all(@pending_forks)
  session.play(@pending)
  pointer.let_go()
}

pub fn choose(chosen: Tool) {
  @tool = chosen
  session.forget_refusal()
  pointer.let_go()
}

pub fn start_afresh() {
  forking.replace_all([])
  choose(:scratch)
}

task follow_plate {
  restart on session.number

  start_afresh()
}
