import ./grid { Gap, Line, all_squares }

fn point(x: Line, y: Line) -> Point { Point { x, y } }
fn square(x: Gap, y: Gap) -> Square { Square { x, y } }

const pins = [point(0, 0), point(6, 0), point(3, 5)]

fn tripod_game() -> Game {
  Game(Plate { layout: Layout.of(pins), peepholes: 3, head_start: square(3, 3) })
}

test "the head start is open from the beginning, and costs nothing" {
  var game = tripod_game()
  expect game.sights().map(sight => sight.square) == [square(3, 3)]
  expect game.play(:scratch(square(3, 3))) fails Refusal.already_open
  expect game.peepholes_left() == 3
}

test "each peephole shows what's under it, until they run out" {
  var game = tripod_game()
  for place in [square(2, 1), square(7, 7), square(4, 0)] { game.play(:scratch(place)) }
  expect game.sights().map(sight => sight.finding()) == [:wall, :junction, :nothing, :wall]
  expect game.play(:scratch(square(0, 0))) fails Refusal.no_peepholes_left
}

test "every square that's paid for shows its own part of the hidden film" {
  layout = Layout.of(pins)
  squares = all_squares().reversed()
  var game = Game(Plate { layout, peepholes: 64 })
  for place in squares { game.play(:scratch(place)) }
  expect squares.size == 64 and game.sights() == squares.map(place => look(layout.film, place))
}

test "a mark has to be lifted before there can be more marks than pins" {
  var game = tripod_game()
  for x in 0..3 { game.play(:mark(point(x, 8))) }
  expect game.play(:mark(point(3, 8))) fails Refusal.no_marks_left
  game.play(:unmark(point(1, 8)))
  expect game.play(:mark(point(0, 8))) fails Refusal.already_marked
  game.play(:mark(point(3, 8)))
  expect game.marks == [point(0, 8), point(2, 8), point(3, 8)]
}

test "several moves are made in order, and one that's refused spoils them all" {
  game = tripod_game().after([:mark(pins[0]), :mark(pins[1])])
  expect game.after([:unmark(pins[0]), :mark(pins[0])]).marks == [pins[1], pins[0]]
  expect game.after([:unmark(pins[0]), :mark(pins[1])]) fails Refusal.already_marked
  expect game.after([:wipe, :mark(pins[2])]) fails Refusal.wiped
}

test "a preview moves the marks, but opens no peephole and wipes no paint" {
  game = tripod_game()
  foreseen = game.foresee([:scratch(square(2, 1)), :mark(pins[0]), :wipe]) else panic("refused")
  expect foreseen.marks == [pins[0]] and foreseen.sights() == game.sights()
  expect foreseen.outcome() is none and game.foresee([:scratch(square(3, 3))]) is none
}

test "finding every pin earns more stars the fewer peepholes it took" {
  (scratches, stars) = each((0, 3), (1, 3), (2, 2), (3, 1))
  var game = tripod_game()
  for x in 0..scratches { game.play(:scratch(square(x, 7))) }
  for pin in pins.reversed() { game.play(:mark(pin)) }
  expect game.outcome() is none
  game.play(:wipe)
  expect game.outcome().map(outcome => (outcome.found, outcome.stars)) == some((3, stars))
}

test "a mark that's one step off earns nothing, and can't be mended afterward" {
  var game = tripod_game()
  for mark in [pins[0], pins[1], point(3, 4)] { game.play(:mark(mark)) }
  game.play(:wipe)
  expect game.play(:unmark(point(3, 4))) fails Refusal.wiped
  expect game.outcome().map(outcome => (outcome.found, outcome.stars)) == some((2, 0))
}
