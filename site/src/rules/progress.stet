// What's kept between visits: the player's moves on each plate, and never the answers.
import json { Json }
import ./game { Game, Move, Refusal }
import ./grid { Point, Square }
import ./plates { Level, Plate, PlateNumber, level_of, plate_count }

data Attempt { scratched: List<Square> = [], marks: List<Point> = [], is_wiped: Bool = false }
Attempt is Json

pub type Progress { pub last_played: PlateNumber = 1, attempts: Map<Int, Attempt> = Map() }
pub Progress is Json

pub fn Progress.new() -> Progress { Progress {} }

// The saved moves are played again, so that even a save that was edited by hand keeps the rules.
pub fn Progress.game(self, number: PlateNumber, plate: Plate) -> Game {
  var game = Game(plate)
  attempt = @attempts.get(number) else return game
  var moves = attempt.scratched.map(square => Move.scratch(square))
  moves.extend(attempt.marks.map(point => Move.mark(point)))
  if attempt.is_wiped { moves.push(:wipe) }
  for move in moves {
    game.play(move) catch _ { continue }
  }

  game
}

pub fn Progress.play(edit self, number: PlateNumber, plate: Plate, moves: [Move]) fails Refusal {
  game = @game(number, plate).after(moves)
  @attempts[number] = Attempt {
    scratched: game.scratched,
    marks: game.marks,
    is_wiped: game.is_wiped,
  }

  @last_played = number
}

pub fn Progress.is_wiped(self, number: Int) -> Bool { @attempts.get(number)?.is_wiped else false }

pub fn Progress.wiped_count(self) -> Size { @attempts.count((_, attempt) => attempt.is_wiped) }

// The next plate that still has its paint, going on from the last plate to the first.
pub fn Progress.next_painted(self, after: PlateNumber) -> PlateNumber? {
  for step in 1..plate_count {
    number = (after - 1 + step) % plate_count + 1
    if not @is_wiped(number) { return number }
  }

  none
}

// The first plate of the level above that still has its paint.
pub fn Progress.next_harder(self, than: PlateNumber) -> PlateNumber? {
  level = try Level.all.get(Int(level_of(than)) + 1)
  level.numbers().first_where(number => not @is_wiped(number))
}
