// The advice for the player's next step.
import ../rules/coach { advise }
import ../state/hand
import ../state/session
import ../state/showing

pub view Coach() {
  live advice = advise(session.game, showing.sketch, hand.tool, session.refusal)

  <div class="coach" class.refused={session.refusal is not none} role="status">
    <h2>{@advice.headline}</h2>
    <p>{@advice.detail}</p>
  </div>
}
