import ./grid { Gap, Line, Point, Square, all_squares }
import ./plates { Plate, deal }
import ./sketch { sketch_of }

// Plate 1 has pins at (0, 1), (7, 3) and (2, 6), and its junction is in the square (2, 3).
fn advice_after(scratches: [(Gap, Gap)], marks: [(Line, Line)] = []) -> Advice {
  var game = Game(deal(1))
  for (x, y) in scratches { game.play(:scratch(Square { x, y })) }
  for (x, y) in marks { game.play(:mark(Point { x, y })) }
  advise(game, sketch_of(game), :unknown, :scratch, none)
}

test "the advice follows the latest peephole" {
  expect advice_after([]) == :follow_wall
  expect advice_after([(6, 6)]) == :found_nothing
  expect advice_after([(4, 3)]) == :rulers_cross
  expect advice_after([(6, 6), (2, 3)]) == :found_junction
  expect advice_after([(2, 3), (4, 3)]) == :follow_wall
  expect advice_after([(6, 6), (7, 7), (4, 3)]) == :no_peepholes
}

test "a plate with no head start has nothing to follow" {
  expect advise(Game(deal(76)), none, :unknown, :scratch, none) == :open_one
  expect advise(Game(deal(76)), none, :unknown, :fork, none) == :no_ruler
}

test "a copy of the pins that's been shifted has the right length, but doesn't fit" {
  expect advice_after([], marks: [(1, 1), (8, 3), (3, 6)]) == :misfit
}

test "a film that fits the peepholes may still have the wrong length" {
  var game = Game(deal(76))
  for x in 0..5 { game.play(:mark(Point { x, y: 0 })) }
  game.play(:scratch(Square { x: 0, y: 7 }))
  expect advise(game, sketch_of(game), :alone, :mark, none) == :wrong_length

  // A wall of the sketch that would show in an empty peephole is a misfit too.
  game.play(:scratch(Square { x: 1, y: 0 }))
  expect advise(game, sketch_of(game), :alone, :mark, none) == :misfit
}

test "on every plate, the right marks in any order agree with every possible peephole" {
  plate = deal(each(1..=100))
  var game = Game(Plate { ..plate, peepholes: 64, head_start: none })
  for square in all_squares() { game.play(:scratch(square)) }
  for pin in plate.layout.pins.reversed() { game.play(:mark(pin)) }
  expect advise(game, sketch_of(game), :alone, :mark, none) == :all_agrees
}
