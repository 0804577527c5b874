// The look-alike that the player has asked to see.
import ../rules/grid { Point }
import ../rules/look_alike { LookAlike }
import ../rules/others { others_of }
import ./check
import ./hints { Hints }
import ./session

// There are none to show if there are many. It goes by the marks that are down.
pub live listed: List<List<Point>> = match others_of(session.game, check.answers) {
  :few(look_alikes) if not session.game.is_wiped => look_alikes
  else => []
}

// Where it comes in the list.
pub live index: Int? = hints.current.look_alike

pub live shown: LookAlike? = if @index is some(index) and @listed.get(index) is some(pins) {
  LookAlike(pins, session.game.marks)
} else {
  none
}

pub fn show_next() {
  next = (@index else -1) + 1
  hints.keep(Hints { ..hints.current, look_alike: if next < @listed.size { next } else { 0 } })
}

pub fn hide() { hints.keep(Hints { ..hints.current, look_alike: none }) }

// If another tab has played since, the look-alike goes, and the marks are left alone.
pub fn use_shown() {
  session.catch_up()
  if @shown is some(it) { session.play(it.moves_from(session.game.marks)) }
}
