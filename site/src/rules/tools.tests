import ./grid { Square }
import ./plates { deal }

fn drag(x: F64, y: F64, to_x: F64, to_y: F64) -> Stroke {
  Stroke { from: Vector { x, y }, to: Vector { x: to_x, y: to_y } }
}

fn tap(x: F64, y: F64) -> Stroke { drag(x, y, x, y) }

const first = Point { x: 4, y: 1 }
const second = Point { x: 5, y: 1 }
const ringed = [Point { x: 0, y: 1 }]

fn marked_game() -> Game {
  var game = Game(deal(1))
  game.play(:mark(first))
  game.play(:mark(second))
  game
}

test "a scratch goes where the stroke ends, and nowhere if that's off the grid" {
  game = marked_game()
  expect moves_for(:scratch, drag(6.5, 6.5, 7.1, 5.9), game, ringed)
    == [:scratch(Square { x: 7, y: 5 })]
  expect moves_for(:scratch, drag(6.5, 6.5, 8.1, 5.9), game, ringed).is_empty()
}

test "a press on a ring or a mark never costs a peephole" {
  game = marked_game()
  expect moves_for(:scratch, tap(0.1, 1.1), game, ringed) == [:mark(Point { x: 0, y: 1 })]
  expect moves_for(:scratch, tap(4.1, 1.1), game, ringed) == [:unmark(first)]
  expect moves_for(:scratch, tap(4.0, 1.25), game, ringed) == [:unmark(first)]
  expect moves_for(:scratch, tap(0.3, 1.3), game, ringed) == [:scratch(Square { x: 0, y: 1 })]
}

test "a stroke that slides onto a ring marks it, and one that slides onto a mark doesn't lift it" {
  game = marked_game()
  expect moves_for(:scratch, drag(0.5, 1.5, 0.1, 1.1), game, ringed) == [:mark(ringed[0])]
  expect moves_for(:scratch, drag(4.3, 1.3, 4.0, 1.0), game, ringed) == [:mark(first)]
  expect moves_for(:scratch, drag(4.3, 1.3, 0.0, 1.0), game, ringed) == [:mark(ringed[0])]
}

test "a mark is dragged to a free point, but not onto another or off the plate" {
  game = marked_game()
  expect moves_for(:mark, drag(4.0, 1.0, 7.6, 8.4), game, ringed)
    == [:unmark(first), :mark(Point { x: 8, y: 8 })]
  expect moves_for(:mark, drag(4.0, 1.0, 5.0, 1.0), game, ringed) == [:mark(second)]
  expect moves_for(:mark, drag(4.0, 1.0, 4.0, -0.6), game, ringed).is_empty()
}
