import ../helpers/games { played, points, searched }
import ./evidence { evidence_of }
import ./layout { Layout }
import ./others { others_of }
import ./plates { Plate, deal }

fn name_of(square: Square?) -> Text {
  square.map(it => Point { x: it.x, y: it.y }.name()) else "none"
}

fn look_alikes_of(game: Game) -> List<List<Point>> {
  :few(look_alikes) = others_of(game, searched(game)) else panic("there are one to nine")
  look_alikes
}

fn suggested(game: Game, look_alikes: [Str]) -> Text {
  name_of(suggestion_for(game, look_alikes.map(names => points(names))))
}

// On plate 46 the average would pick E5, and the real film D2. On plate 96 that would pick A2.
test "the best square is the one whose worst case leaves the fewest answers" {
  set_time_limit(120s)
  (number, squares, marks, best) = each(
    (26, "", "B4 D9 G2 I8", "C4"),
    (46, "", "A2 D7 G1 I7", "E3"),
    (96, "B8 G8 H2 H7", "A3 C9 F1 H7 I1", "C7"),
  )
  game = played(number, squares, marks)
  expect name_of(suggestion_for(game, look_alikes_of(game))) == best
}

// The first two films differ in A8 and H1, and the last two in A1, A2, C1 and C2.
test "ties go by the letter first, and then by the number" {
  expect suggested(played(1, "", "A9 B8 H2"), ["B8 C7 I1"]) == "A8"
  expect suggested(played(1, "", "A2 B2 C2"), ["B2 C2 D2"]) == "A1"
}

test "an open square is passed over, even if the films differ there" {
  expect suggested(played(77, "E7", "A5 B1 E8 F7 G3"), ["A5 B1 F7 G3 H2"]) == "G2"
  expect suggested(played(77, "E7 G2", "A5 B1 E8 F7 G3"), ["A5 B1 F7 G3 H2"]) == "none"
}

test "answers that hold the same film get no square, unless a third differs" {
  game = played(1, "", "A2 B2 E2")
  expect suggested(game, []) == "none" and suggested(game, ["A2 D2 E2"]) == "none"
  expect suggested(game, ["A2 D2 E2", "A2 B2 F2"]) == "E1"
}

// This plays the game out: each answer in turn is put under the paint, and every square is
// scratched for real.
test "whichever answer is hidden, the square is the same, and no other is sure to do better" {
  set_time_limit(120s)
  (number, marks) = each((27, "A5 D1 G8 H3"), (31, "A2 A7 G2 G6"), (46, "A2 D7 G1 I7"))
  game = played(number, "", marks)
  look_alikes = look_alikes_of(game)
  in_play = [game.marks] + look_alikes
  twins = in_play.map(pins => {
    Game(Plate { ..deal(number), layout: Layout.of(pins) }).after(game.marks.map(it => :mark(it)))
  })

  best = suggestion_for(game, look_alikes) else panic("the films differ")
  expect twins.all(twin => suggestion_for(twin, look_alikes) == best)
  fewest = worst_case(twins, in_play, best)
  expect 1 <= fewest < in_play.size
  for square in all_squares().filter(it => not game.is_open(it)) {
    expect (fewest, name_of(best)) <= (worst_case(twins, in_play, square), name_of(square))
  }
}

fn worst_case(twins: [Game], in_play: [List<Point>], square: Square) -> Int {
  var most = 0
  for twin in twins {
    evidence = evidence_of(twin.after([:scratch(square)]))
    most = max(most, in_play.count(pins => evidence.admits(pins)))
  }

  most
}

// A dealt film differs from an answer's by rounding, since its pins come in another order.
test "on each four-pin plate, taking the suggestions leaves only the pins, with peepholes to spare" {
  set_time_limit(120s)
  number = each(26..=50)
  var game = Game(deal(number)).after(deal(number).layout.pins.map(pin => :mark(pin)))
  var left = searched(game).sets
  while left.size > 1 {
    look_alikes = left.filter(set => set.any(point => not game.marks.has(point)))
    game.play(:scratch(suggestion_for(game, look_alikes) else panic("the films differ")))
    fitting = left.filter(set => evidence_of(game).admits(set))
    expect 1 <= fitting.size < left.size
    left = fitting
  }

  expect others_of(game, searched(game)) == :alone and game.peepholes_left() >= 2
}
