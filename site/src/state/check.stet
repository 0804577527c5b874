// The check for other answers. It runs in a worker, so that the player can play on meanwhile.
import worker
import ../rules/evidence { evidence_of }
import ../rules/others { Answers }
import ../rules/sketch { marks_fit }
import ./session
import ./showing

data Finished { plate: Int, answers: Answers }
var latest: Finished? = none

// These may be from before the last peephole, which `others_of` sees for itself.
pub live answers: Answers? = if @latest is some(it) and it.plate == session.number {
  it.answers
} else {
  none
}

live shown_evidence = evidence_of(session.game)

// The advice follows a mark that's being dragged, so marks that are only held are checked too.
live is_wanted =
  not session.game.is_wiped and (marks_fit(session.game) or marks_fit(showing.marked))

task search {
  run while @is_wanted
  restart on session.number, @shown_evidence

  (plate, evidence) = (session.number, @shown_evidence)
  while @answers?.evidence != evidence {
    match await worker.run(() => Answers(evidence)) {
      some(found) => @latest = Finished { plate, answers: found }

      // The worker couldn't be loaded, as when the network is down.
      none => await sleep(2s)
    }
  }
}
