// The square that the player has asked to have suggested.
import ../rules/grid { Square }
import ../rules/suggestion { suggestion_for }
import ./comparing { Position }
import ./session

pub live is_offered = not comparing.listed.is_empty() and session.game.peepholes_left() > 0

// There's no square if none would tell the answers apart.
pub data Suggestion { made_in: Position, square: Square? }
var latest: Suggestion? = none

pub live shown: Suggestion? = if @is_offered and @latest?.made_in == comparing.position {
  @latest
} else {
  none
}

// One that has gone is forgotten, so it doesn't come back if the marks do.
task follow_position {
  restart on comparing.position

  @latest = @shown
}

pub fn ask() {
  // Asking saves nothing, so it can't cost a peephole or a star, or move a mark.
  claim never uses Storage.set

  // Another tab may have opened the square that would have been best.
  session.catch_up()
  if not @is_offered { return }
  square = suggestion_for(session.game, comparing.listed)
  @latest = Suggestion { made_in: comparing.position, square }
}
