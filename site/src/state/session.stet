// The plate that's on the bench, and the game that's being played on it.
import ../rules/game { Game, Move, Refusal }
import ../rules/plates { deal }

pub var game = Game(deal(1))

// Why the last move was refused, if it was.
pub var refusal: Refusal? = none

pub fn play(moves: [Move]) {
  @refusal = none
  @game = @game.after(moves) catch reason {
    @refusal = reason
    return
  }
}
