// One player's try at one plate. The plate is private to this file, so until the paint is wiped, a
// Game gives only `sights`, `film_length` and the counts. The limits in package.stet keep the page
// from peeking by `after`, or by dealing the plate again.
import ./brief { keeps_off_pins, touching }
import ./grid { Point, Square, are_distinct }
import ./layout { Layout }
import ./peephole { Sight, look, rim_keeps_off_pins }
import ./plates { Plate }
import ./standing { Standing }

pub type Game {
  plate: Plate,
  pub readonly scratched: List<Square> = [],
  pub readonly marks: List<Point> = [],
  pub readonly is_wiped: Bool = false,
}
  // No more peepholes are scratched than the plate allows, and none is spent on an open one.
  claim @scratched.size <= @plate.peepholes
  claim are_distinct(@scratched) and every square in @scratched { @plate.head_start != square }
  // There's at most one mark for each pin, and one on each point.
  claim @marks.size <= @plate.layout.pins.size and are_distinct(@marks)
  // The pins never move, a peephole never closes, and nothing changes once the paint is gone.
  claim every method { identical(@plate, old @plate) }
  claim every method {
    every square in old @scratched { @scratched.has(square) }
  }
  claim every method {
    if old @is_wiped { identical(self, old self) }
  }

pub spec fn Game.is_on(self, plate: Plate) -> Bool { identical(@plate, plate) }

pub fn Game.new(take plate: Plate) -> Game {
  claim result.is_on(plate) and result.standing() == Standing {}

  Game { plate }
}

pub fn Game.pin_count(self) -> Size { @plate.layout.pins.size }
pub fn Game.film_length(self) -> F64 { @plate.layout.film.length() }
pub fn Game.peepholes_left(self) -> Size { @plate.peepholes - @scratched.size }
pub fn Game.marks_left(self) -> Size { @pin_count() - @marks.size }

pub fn Game.is_open(self, square: Square) -> Bool {
  claim result == (@plate.head_start == some(square) or any other in @scratched { other == square })

  @plate.head_start == square or @scratched.has(square)
}

// What each peephole shows, oldest first.
pub fn Game.sights(self) -> List<Sight> {
  // Every open square has one view, and no other square has any.
  claim result.map(sight => sight.square)
    == if @plate.head_start is some(square) { [square] + @scratched } else { @scratched }
  claim every square: Square {
    @is_open(square) == result.any(sight => sight.square == square)
  }

  claim every sight in result { @is_open(sight.square) }

  // Each view is of the hidden film.
  claim every sight in result { identical(sight, look(@plate.layout.film, sight.square)) }

  // No view reaches a pin, and a junction comes with its three walls.
  claim every sight in result {
    every piece in sight.pieces { keeps_off_pins(piece.from, piece.to) }
  } by {
    rim_keeps_off_pins(sight.square, piece.from, piece.to)
  }

  claim every sight in result {
    every junction in sight.junctions { touching(sight.pieces, junction).size >= 3 }
  }

  open = if @plate.head_start is some(square) { [square] + @scratched } else { @scratched }
  open.map(square => look(@plate.layout.film, square))
}

pub type Move = scratch(Square) | mark(Point) | unmark(Point) | wipe

pub type Refusal = wiped | already_open | no_peepholes_left | already_marked | no_marks_left

pub fn Game.play(edit self, move: Move) fails Refusal {
  claim succeeds == (old self).standing().allows(move, @plate)
  claim if succeeds { @standing() == (old self).standing().after(move) }
  claim if fails { identical(self, old self) }

  if @is_wiped { fail Refusal.wiped }
  match move {
    :scratch(square) => {
      if @is_open(square) { fail Refusal.already_open }
      if @peepholes_left() == 0 { fail Refusal.no_peepholes_left }
      @scratched.push(square)
    }
    :mark(point) => {
      if @marks.has(point) { fail Refusal.already_marked }
      if @marks_left() == 0 { fail Refusal.no_marks_left }
      @marks.push(point)
    }
    :unmark(point) => @marks.retain(other => other != point)
    :wipe => @is_wiped = true
  }
}

pub spec fn Game.standing(self) -> Standing {
  Standing { scratched: @scratched, marks: @marks, is_wiped: @is_wiped }
}

// No peephole of the earlier game has closed, and if its paint was gone, nothing has changed.
pub spec fn Game.follows(self, earlier: Game) -> Bool {
  earlier.scratched.all(square => @scratched.has(square))
    and if earlier.is_wiped { @standing() == earlier.standing() }
}

// The game as these moves would leave it. It fails if any of them is refused.
pub fn Game.after(self, moves: [Move]) -> Game fails Refusal {
  claim succeeds == @standing().allows_all(moves, @plate)
  claim if succeeds {
    result.is_on(@plate) and result.standing() == @standing().after_all(moves)
  }

  claim if succeeds { result.follows(self) }

  var next = copy self
  for done, move in moves {
    invariant next.standing() == @standing().after_all(moves[..done])

    next.play(move)
  }

  next
}

// The game with its marks as these moves would leave them, or none if they'd be refused. It opens
// no peephole and wipes no paint, so the page may use it for a preview.
pub fn Game.foresee(self, moves: [Move]) -> Game? {
  claim (result is none) == not @standing().allows_all(moves, @plate)
  claim if result is some(game) {
    game.marks == @standing().after_all(moves).marks
      and identical(game, Game { ..self, marks: game.marks })
  }

  next = @after(moves) catch _ { return none }
  Game { ..self, marks: next.marks }
}

pub data Outcome { layout: Layout, found: Size, stars: Size }

// There's a star for finding every pin, and then one for each peephole that's left, up to three.
pub fn Game.outcome(self) -> Outcome? {
  claim (result is none) == not @is_wiped
  claim if result is some(outcome) {
    identical(outcome.layout, @plate.layout)
      and outcome.found == @plate.layout.pins.count(pin => @marks.has(pin))
      and (outcome.stars > 0) == (every pin in @plate.layout.pins { @marks.has(pin) })
      and (outcome.stars == 0 or outcome.stars == min(1 + @plate.peepholes - @scratched.size, 3))
  }

  if not @is_wiped { return none }
  found = @plate.layout.pins.count(pin => @marks.has(pin))
  stars = if found == @pin_count() { min(1 + @peepholes_left(), 3) } else { 0 }
  Outcome { layout: @plate.layout, found, stars }
}
