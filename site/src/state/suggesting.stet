// The square that the player has asked to have suggested.
import ../rules/suggestion { suggestion_for }
import ./comparing
import ./hints { Hints, Suggestion }
import ./session

pub live is_offered = not comparing.listed.is_empty() and session.game.peepholes_left() > 0

pub live shown: Suggestion? = if @is_offered { hints.current.suggestion } else { none }

pub fn ask() {
  // Asking saves nothing, so it can't cost a peephole or a star, or move a mark.
  claim never uses Storage.set

  // Another tab may have opened the square that would have been best.
  session.catch_up()
  if not @is_offered { return }
  square = suggestion_for(session.game, comparing.listed)
  hints.keep(Hints { ..hints.current, suggestion: Suggestion { square } })
}
