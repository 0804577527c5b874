// What's kept between visits: the player's moves on each plate, and never the answers.
import json { Json }
import ./game { Game, Move, Refusal }
import ./grid { Point, Square, are_distinct }
import ./plates { Level, Plate, PlateNumber, level_of, plate_count }
import ./standing { Standing }

data Attempt { scratched: List<Square> = [], marks: List<Point> = [], is_wiped: Bool = false }
Attempt is Json

pub type Progress { pub readonly last_played: PlateNumber = 1, attempts: Map<Int, Attempt> = Map() }
  // A wiped plate stays wiped. Only a new Progress has it painted again.
  claim every method {
    every number: Int {
      if old @is_wiped(number) { @is_wiped(number) }
    }
  }

pub Progress is Json

pub fn Progress.new() -> Progress {
  claim result.attempts.is_empty()

  Progress {}
}

// Whether the rules allow all that was saved, as they do unless it was edited by hand.
spec fn Attempt.is_legal(self, plate: Plate) -> Bool {
  @scratched.size <= plate.peepholes
    and are_distinct(@scratched)
    and @scratched.all(square => plate.head_start != square)
    and @marks.size <= plate.layout.pins.size
    and are_distinct(@marks)
}

// The saved moves are played again, so that even a save that was edited by hand keeps the rules.
fn Attempt.replay(self, plate: Plate) -> Game {
  claim result.is_on(plate) and result.is_wiped == @is_wiped
  claim if @is_legal(plate) { result.scratched == @scratched and result.marks == @marks }

  var game = Game(plate)
  for done, square in @scratched {
    invariant game.is_on(plate) and not game.is_wiped and game.marks.is_empty()
    invariant if @is_legal(plate) { game.scratched == @scratched[..done] }

    game.play(:scratch(square)) catch _ { continue }
  }

  for done, point in @marks {
    invariant game.is_on(plate) and not game.is_wiped
    invariant if @is_legal(plate) {
      game.scratched == @scratched and game.marks == @marks[..done]
    }

    game.play(:mark(point)) catch _ { continue }
  }

  if @is_wiped {
    game.play(:wipe) catch _ { panic("the first wipe is never refused") }
  }

  game
}

pub fn Progress.game(self, number: PlateNumber, plate: Plate) -> Game {
  claim result.is_on(plate) and result.is_wiped == @is_wiped(number)
  claim if not @attempts.has(number) { result.standing() == Standing {} }

  (@attempts.get(number) else Attempt {}).replay(plate)
}

pub fn Progress.play(edit self, number: PlateNumber, plate: Plate, moves: [Move]) fails Refusal {
  spec before = old @game(number, plate)

  // The saved game goes by the rules of play, and reads back just as the moves left it.
  claim succeeds == before.standing().allows_all(moves, plate)
  claim if succeeds {
    @game(number, plate).standing() == before.standing().after_all(moves)
  }

  claim if fails { identical(self, old self) } else { @last_played == number }

  // It never closes a peephole, and never changes once it's wiped.
  claim @game(number, plate).follows(before)

  // The games on the other plates are left alone.
  claim every other: PlateNumber {
    every its_plate: Plate {
      other == number or identical(@game(other, its_plate), old @game(other, its_plate))
    }
  }

  game = @game(number, plate).after(moves)
  @attempts[number] = Attempt {
    scratched: game.scratched,
    marks: game.marks,
    is_wiped: game.is_wiped,
  }

  @last_played = number
}

pub fn Progress.is_wiped(self, number: Int) -> Bool { @attempts.get(number)?.is_wiped else false }

pub fn Progress.wiped_count(self) -> Size { @attempts.count((_, attempt) => attempt.is_wiped) }

// The next plate that still has its paint, going on from the last plate to the first.
pub fn Progress.next_painted(self, after: PlateNumber) -> PlateNumber? {
  claim if result is some(number) { number != after and not @is_wiped(number) }

  // The page says that all hundred are wiped when there's none.
  claim if result is none {
    every other in 1..=100 { other == after or @is_wiped(other) }
  }

  for step in 1..plate_count {
    invariant every other in 1..=100 {
      if 0 < (other - after).floor_mod(100) < step { @is_wiped(other) }
    }

    number = (after - 1 + step) % plate_count + 1
    if not @is_wiped(number) { return number }
  }

  none
}

// The first plate of the level above that still has its paint.
pub fn Progress.next_harder(self, than: PlateNumber) -> PlateNumber? {
  level = try Level.all.get(Int(level_of(than)) + 1)
  level.numbers().first_where(number => not @is_wiped(number))
}
