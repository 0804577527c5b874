// The hints that the player has asked for: a look-alike to see, and a square to scratch. Both last
// until the situation changes.
import ../rules/grid { Point, Square, in_order }
import ./session

// What a hint is about. It goes by the marks that are down.
data Situation { plate: Int, scratched: List<Square>, marks: List<Point> }

live situation = Situation {
  plate: session.number,
  scratched: session.game.scratched,
  marks: in_order(session.game.marks),
}

// There's no square if none would tell the answers apart.
pub data Suggestion { square: Square? }

// `look_alike` is where it comes in the list.
pub data Hints { look_alike: Int? = none, suggestion: Suggestion? = none }

data Asked { made_in: Situation, hints: Hints }
var asked: Asked? = none

pub live current = if @asked is some(it) and it.made_in == @situation { it.hints } else { Hints {} }

pub fn keep(take hints: Hints) { @asked = Asked { made_in: @situation, hints } }

// Hints that have gone are forgotten, so that they don't come back if the marks do. But asking
// reads the newest save, so the situation may change along with a hint that's about the new one.
task forget_stale {
  restart on @situation

  if @asked?.made_in != @situation { @asked = none }
}
