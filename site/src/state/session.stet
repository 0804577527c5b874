// The plate that's on the bench, and the game that's being played on it.
import ../picture/motion { wipe_time }
import ../rules/game { Game, Move, Refusal }
import ../rules/plates { deal }
import ../rules/rulers { rulers_for }

pub var game = Game(deal(1))
pub live sights = @game.sights()
pub live rulers = rulers_for(@sights)

// Why the last move was refused, if it was.
pub var refusal: Refusal? = none

pub fn play(moves: [Move]) {
  @refusal = none
  @game = @game.after(moves) catch reason {
    @refusal = reason
    return
  }
}

// This runs for as long as the squeegee does, so that the result isn't told before it's seen.
pub action wipe() {
  restart if running

  play([:wipe])
  await sleep(wipe_time)
}

pub live outcome = if wipe.running { none } else { @game.outcome() }
