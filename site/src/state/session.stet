// The plate that's on the bench, and the game that's being played on it.
import ../rules/game { Game, Move, Refusal }
import ../rules/plates { deal }

pub var game = Game(deal(1))

// Why the last move was refused, if it was.
pub var refusal: Refusal? = none

pub fn play(move: Move) {
  @refusal = none
  @game.play(move) catch reason { @refusal = reason }
}
