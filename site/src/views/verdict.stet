// The button that ends a game, and what's said afterward.
import icons { Icon }
import widgets/dialog
import ../rules/doubt { Doubt, doubt_about }
import ../rules/game { Outcome }
import ../rules/grid { names_of }
import ../state/check
import ../state/session
import ./stars { Stars }

pub action wipe_if_sure() {
  skip if running

  session.catch_up()
  number = session.number
  if doubt_about(session.game, check.answers) is some(doubt) {
    detail = "{wording(doubt)}, and the paint won’t go back on."
    if not await dialog.confirm("Wipe the paint already?", detail: detail, accept: "Wipe it") {
      return
    }
  }

  // The browser's Back button can change the plate while the question is open.
  if session.number == number { session.wipe() }
}

fn wording(doubt: Doubt) -> Text {
  match doubt {
    :unmarked(pins) => "You still have {pins.with_noun("pin", "pins")} to mark"
    :misfit => "Your film doesn’t match the peepholes"
    :wrong_length(by) => "Your film is {by}"
    :not_alone => "Your marks aren’t the only ones that fit"
    :unchecked => "The check for other answers hasn’t finished"
  }
}

pub view WipeButton() {
  live is_sure = doubt_about(session.game, check.answers) is none

  <button class.primary={@is_sure} on.click={wipe_if_sure()}>
    <Icon name={icons.brush_cleaning}/>"Wipe the paint away"
  </button>
}

pub view Verdict(outcome: Outcome) {
  live pins = outcome.layout.pins

  <section class="verdict" aria-label="Result" tabindex="-1" autofocus={session.is_newly_wiped}>
    <Stars count={outcome.stars}/>
    if outcome.found == @pins.size {
      <h2>"You found every pin"</h2>
      <p id="score">{praise(session.game.peepholes_left())}</p>
    } else {
      <h2>"You found {outcome.found} of {@pins.size} pins"</h2>
      <p id="score">
        "You missed {names_of(@pins.filter(pin => not session.game.marks.has(pin)))}."
      </p>
    }
    if outcome.found > 0 {
      <p id="pins" class="muted">"The pins are at {names_of(@pins)}."</p>
    }
  </section>
  <p class="toy muted">"Drag a pin, and watch the film follow."</p>
  if session.progress.next_painted(session.number) is some(next) {
    <button class="primary" on.click={session.open(next)}>
      "On to plate {next}"<Icon name={icons.arrow_right}/>
    </button>
  } else {
    <p class="alert success">"That’s all hundred plates wiped clean."</p>
  }
  if outcome.stars > 0 and session.progress.next_harder(session.number) is some(harder) {
    <button on.click={session.open(harder)}>"Try a harder one"</button>
  }
}

table praise(spare_peepholes: Size) -> Text {
  0    => "It took every peephole. Each one that you save earns another star."
  1    => "You had a peephole to spare. Two would earn the third star."
  else => "You had {spare_peepholes} peepholes to spare."
}
