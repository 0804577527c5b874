// Points, squares and games for tests, given by name.
import ../rules/evidence { evidence_of }
import ../rules/game { Game, Move }
import ../rules/grid { Point, Square }
import ../rules/others { Answers }
import ../rules/plates { PlateNumber, deal }

// The pins of plate 1.
pub const first_pins = "A2 C7 H4"

pub fn points(names: Str) -> List<Point> {
  names.words().list().map(name => Point { x: name[0] - 'A', y: name[1] - '1' })
}

// A square goes by its top left point.
pub fn moves(squares: Str, marks: Str) -> List<Move> {
  points(squares).map(point => Move.scratch(Square { x: point.x, y: point.y }))
    + points(marks).map(point => Move.mark(point))
}

pub fn played(number: PlateNumber, squares: Str, marks: Str) -> Game {
  Game(deal(number)).after(moves(squares, marks))
}

pub fn searched(game: Game) -> Answers { Answers(evidence_of(game)) }
