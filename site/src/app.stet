// A puzzle in which the player finds hidden pins, through a few peepholes onto a soap film.
import browser
import widgets/dialog
import widgets/shortcuts
import ./rules/doubt { doubt_about }
import ./state/hand
import ./state/height
import ./state/session
import ./views/coach { Coach }
import ./views/header { Header }
import ./views/help { Help }
import ./views/keys { Shortcut, commands }
import ./views/look_alikes { LookAlikes }
import ./views/plate { Plate }
import ./views/readouts { Readouts }
import ./views/toolbox { Toolbox }
import ./views/verdict { Verdict, WipeButton }

// What's saved changes only by a move, or by repainting every plate once the player has said yes.
claim never uses Storage.set except [session.play, session.repaint_all]
claim before session.repaint_all() { dialog.confirm returned true }

// The paint comes off only if the player has said yes, or their marks are the only answer.
claim before session.play(moves) {
  not moves.has(:wipe) or dialog.confirm returned true or doubt_about returned none
}

view Page() {
  var listener = shortcuts.Listener()
  var is_helping = false

  fn run(shortcut: Shortcut) {
    match shortcut {
      :choose(tool) => hand.choose(tool)
      :help => @is_helping = true
    }
  }

  <div
    class="bench dark"
    style.min-height="{height.least}px"
    on.mount={height.hold(element)}
    on.keydown={if @listener.press(event, commands) is some(shortcut) { run(shortcut) }}
  >
    <Header on.help={@is_helping = true}/>
    <main>
      <Plate/>
      <aside>
        <p class="goal">
          "A soap film joins " <strong>"{session.game.pin_count()} pins"</strong>
          if session.game.is_wiped {
            " by the shortest way."
          } else {
            " under this paint. Find them."
          }
        </p>
        <Readouts/>
        if session.outcome is some(outcome) {
          <Verdict outcome={outcome}/>
        } else if not session.game.is_wiped {
          <Toolbox/>
          <Coach/>
          <WipeButton/>
          <LookAlikes/>
        }
      </aside>
    </main>
    if @is_helping { <Help on.close={@is_helping = false}/> }
    <dialog.ConfirmDialog/>
  </div>
}
