// The advice for the player's next step.
import ../rules/coach { advise }
import ../rules/others { others_of }
import ../state/check
import ../state/hand
import ../state/session
import ../state/showing

pub view Coach() {
  // While a mark is dragged, all of this goes by where it's held.
  live others = others_of(showing.marked, check.answers)
  live advice = advise(showing.marked, showing.sketch, @others, hand.tool, session.refusal)

  (headline, detail) = @advice.words(@others)

  <div class="coach" class.refused={session.refusal is not none} role="status">
    <h2>{headline}</h2>
    <p>{detail}</p>
  </div>
}
