// The rules of play, for claims to use. A game and a saved game are both proved to follow them.
import ./game { Move }
import ./grid { Point, Square }
import ./plates { Plate }

// How far a player has got with a plate.
pub spec data Standing {
  scratched: List<Square> = [],
  marks: List<Point> = [],
  is_wiped: Bool = false,
}

pub spec fn Standing.allows(self, move: Move, plate: Plate) -> Bool {
  not @is_wiped and match move {
    :scratch(square) => plate.head_start != square
      and not @scratched.has(square)
      and @scratched.size < plate.peepholes
    :mark(point) => not @marks.has(point) and @marks.size < plate.layout.pins.size
    :unmark(_) | :wipe => true
  }
}

pub spec fn Standing.after(self, move: Move) -> Standing {
  match move {
    :scratch(square) => Standing { ..self, scratched: @scratched + [square] }
    :mark(point) => Standing { ..self, marks: @marks + [point] }
    :unmark(point) => Standing { ..self, marks: @marks.filter(other => other != point) }
    :wipe => Standing { ..self, is_wiped: true }
  }
}

pub spec fn Standing.after_all(self, moves: [Move]) -> Standing {
  last = moves.last() else return self
  @after_all(moves[..moves.size - 1]).after(last)
}

// Each move is allowed when its turn comes.
pub spec fn Standing.allows_all(self, moves: [Move], plate: Plate) -> Bool {
  every turn, move in moves { @after_all(moves[..turn]).allows(move, plate) }
}
