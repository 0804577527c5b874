// The look-alike that the player has asked to see.
import ../rules/grid { Point, Square, in_order }
import ../rules/look_alike { LookAlike }
import ../rules/others { others_of }
import ./check
import ./session

// There are none to show if there are many. It goes by the marks that are down.
pub live listed: List<List<Point>> = match others_of(session.game, check.answers) {
  :few(look_alikes) if not session.game.is_wiped => look_alikes
  else => []
}

// A choice lasts only for as long as none of these changes.
pub data Position { plate: Int, scratched: List<Square>, marks: List<Point> }

pub live position = Position {
  plate: session.number,
  scratched: session.game.scratched,
  marks: in_order(session.game.marks),
}

data Choice { made_in: Position, index: Int }
var choice: Choice? = none

// Where it comes in the list.
pub live index: Int? = if @choice is some(it) and it.made_in == @position { it.index } else { none }

pub live shown: LookAlike? = if @index is some(index) and @listed.get(index) is some(pins) {
  LookAlike(pins, session.game.marks)
} else {
  none
}

// It doesn't come back if the marks do.
task follow_position {
  restart on @position

  hide()
}

pub fn show_next() {
  next = (@index else -1) + 1
  @choice = Choice { made_in: @position, index: if next < @listed.size { next } else { 0 } }
}

pub fn hide() { @choice = none }

// If another tab has played since, the look-alike goes, and the marks are left alone.
pub fn use_shown() {
  session.catch_up()
  if @shown is some(it) { session.play(it.moves_from(session.game.marks)) }
}
