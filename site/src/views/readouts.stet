// The figures beside the plate.
import ../state/session

pub view Readouts() {
  <dl class="readouts">
    <div>
      <dt>"Hidden film"</dt><dd id="hidden-length">{session.game.film_length().to_fixed(2)}</dd>
    </div>
    <div>
      <dt>"Peepholes left"</dt><dd id="peepholes-left">"{session.game.peepholes_left()}"</dd>
    </div>
  </dl>
}
