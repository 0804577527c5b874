// What a press on the plate means. The preview and the press itself both ask here, so they agree.
import ./game { Game, Move }
import ./geometry { Vector }
import ./grid { nearest_point, square_under }
import ./rulers { grazed_points, rulers_for }

pub type Tool = scratch | mark

// The pointer went down at `from`, and is now at `to`. They're the same for a tap, or a hover.
pub data Stroke { from: Vector, to: Vector }

// A stroke takes effect where it ends, so a finger can slide to aim, or slide off to think again.
pub fn moves_for(tool: Tool, stroke: Stroke, game: Game) -> List<Move> {
  if tool == :mark or is_at_likely_pin(stroke.from, game) { return marking(stroke, game) }
  if square_under(stroke.to) is some(square) { [:scratch(square)] } else { [] }
}

// Someone who presses right on a ring or a mark is thinking of a pin, whichever tool they hold, and
// would be sorry to lose a peephole for it.
fn is_at_likely_pin(place: Vector, game: Game) -> Bool {
  point = nearest_point(place) else return false
  ringed = grazed_points(rulers_for(game.sights()).map(ruler => ruler.span))
  point.place().distance_to(place) < 0.28 and (game.marks.has(point) or ringed.has(point))
}

// A stroke that starts on a mark lifts it or moves it, and any other puts one down.
fn marking(stroke: Stroke, game: Game) -> List<Move> {
  target = nearest_point(stroke.to) else return []
  if nearest_point(stroke.from) is some(held) and game.marks.has(held) {
    if held == target { return [:unmark(held)] }
    if not game.marks.has(target) { return [:unmark(held), :mark(target)] }
  }

  [:mark(target)]
}
