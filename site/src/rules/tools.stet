// What a press on the plate means. The preview and the press itself both ask here, so they agree.
import ./brief { gap, spot }
import ./game { Game, Move }
import ./geometry { Vector }
import ./grid { Point, nearest_point, square_under }
import ./stroke { Stroke }

pub type Tool = scratch | fork | mark

// A stroke takes effect where it ends, so a finger can slide to aim, or slide off to think again.
pub fn moves_for(tool: Tool, stroke: Stroke, game: Game, ringed: [Point]) -> List<Move> {
  // No stroke wipes the paint, and only the scratching tool spends a peephole, one at a time.
  claim not result.has(:wipe)
  claim if result.any(move => move is :scratch(_)) { tool == :scratch and result.size == 1 }

  // A stroke that begins or ends right on a ring or a mark never costs a peephole. Both are drawn
  // smaller than this.
  claim every end in [stroke.from, stroke.to] {
    if (game.marks + ringed).any(point => gap(spot(point), end) <= 0.25) {
      not result.any(move => move is :scratch(_))
    }
  }

  // Nor does the second half of a double click.
  claim if stroke.is_repeat { not result.any(move => move is :scratch(_)) }

  // Forks are only an aid to thought, and aren't moves in the game.
  if tool == :fork { return [] }
  likely_pins = game.marks + ringed
  if tool == :mark or right_under(stroke.from, likely_pins) is not none {
    return marking(stroke, game)
  }

  if right_under(stroke.to, likely_pins) is some(point) { return [:mark(point)] }
  if stroke.is_repeat { return [] }
  if square_under(stroke.to) is some(square) { [:scratch(square)] } else { [] }
}

// Someone who presses right on a ring or a mark is thinking of a pin, whichever tool they hold, and
// would be sorry to lose a peephole for it.
fn right_under(place: Vector, likely_pins: [Point]) -> Point? {
  likely_pins.first_where(point => point.place().distance_to(place) < 0.28)
}

// A stroke that starts on a mark lifts it or moves it, and any other puts one down.
fn marking(stroke: Stroke, game: Game) -> List<Move> {
  target = nearest_point(stroke.to) else return []
  if nearest_point(stroke.from) is some(held) and game.marks.has(held) {
    if held == target {
      return if stroke.has_left_point { [] } else { [:unmark(held)] }
    }

    if not game.marks.has(target) { return [:unmark(held), :mark(target)] }
  }

  [:mark(target)]
}
