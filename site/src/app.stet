// A puzzle in which the player finds hidden pins, through a few peepholes onto a soap film.
import widgets/dialog
import ./state/session
import ./views/coach { Coach }
import ./views/header { Header }
import ./views/plate { Plate }
import ./views/readouts { Readouts }
import ./views/toolbox { Toolbox }
import ./views/verdict { Verdict, WipeButton }

view Page() {
  <div class="bench dark">
    <Header/>
    <main>
      <Plate/>
      <aside>
        <Readouts/>
        if session.outcome is some(outcome) {
          <Verdict outcome={outcome}/>
        } else if not session.game.is_wiped {
          <Toolbox/>
          <Coach/>
          <WipeButton/>
        }
      </aside>
    </main>
    <dialog.ConfirmDialog/>
  </div>
}
