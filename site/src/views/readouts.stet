// The two lengths that the player compares.
import ../rules/sketch { comparison, length_text }
import ../state/session
import ../state/showing

pub view Readouts() {
  live hidden = session.game.film_length()

  // After the wipe, the figure follows the film while a pin is pulled.
  live shown = showing.bare.map(bare => bare.film.length()) else @hidden
  live sketched = showing.sketch.map(film => film.length())

  <dl class="readouts">
    <div>
      <dt>
        if session.game.is_wiped { "The film" } else { "Hidden film" }
      </dt>
      <dd id="hidden-length" class="figure soapy">{length_text(@shown)}</dd>
      <dd>"in grid steps"</dd>
    </div>
    <div class.same={showing.is_length_right}>
      <dt>"Your film"</dt>
      if @sketched is some(length) {
        <dd id="sketch-length" class="figure">{length_text(length)}</dd>
        <dd id="comparison">{comparison(length, @hidden)}</dd>
      } else {
        <dd id="sketch-length" class="figure muted">"–"</dd>
        <dd id="comparison">"Mark all {session.game.pin_count()} pins"</dd>
      }
    </div>
  </dl>
}
