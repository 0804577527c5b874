// A puzzle in which the player finds hidden pins, through a few peepholes onto a soap film.
import ./views/plate { Plate }
import ./views/readouts { Readouts }
import ./views/toolbox { Toolbox }

view Page() {
  <div class="bench dark">
    <header><h1>"Peepholes " <span>"on a Soap Film"</span></h1></header>
    <main>
      <Plate/>
      <aside>
        <Readouts/>
        <Toolbox/>
      </aside>
    </main>
  </div>
}
