// How to play, and why soap behaves as it does.
import widgets/shortcuts
import ./keys { commands }
import ./sheet { Sheet }

pub view Help(on.close) {
  <Sheet title="How to play" on.close={on.close()}>
    <p>
      "Dip two plates joined by pins in soapy water, and the film pulls itself as short as it can. "
      "Here the plates are painted over. Scratch a few peepholes, work out where the pins stand, "
      "mark them, and wipe the paint away."
    </p>
    <div class="laws">
      <Law title="Walls run straight" walls="M 14 74 L 86 26" guides="M -10 90 L 110 10">
        "A ruler carries each wall on, and rings the grid points that it grazes."
      </Law>
      <Law
        title="Junctions are 120°"
        walls="M 50 50 L 50 6 M 50 50 L 12 72 M 50 50 L 88 72"
        guides=""
      >
        "Walls meet in threes, anywhere. Slide a fork along a ruler to try one."
      </Law>
      <Law title="Pins are on the grid" walls="" guides="">
        "Peepholes go between the points, so they never show a pin. Some show nothing."
      </Law>
    </div>
    <p>
      "Once every pin has a mark, you’ll see the film that your marks would hold, and its length. "
      "Finding every pin earns a star, and each peephole that you save earns another, up to three."
    </p>
    <p>
      "Marks can fit the peepholes and the length, and still be wrong. So once yours fit, the page "
      "checks for other answers, and says “It all fits” only if there are none. If there are one to "
      "nine, “Show another answer” draws each in purple, and outlines the squares where a peephole "
      "would tell it from yours. “Use these marks” moves your marks to it, and “Hide” puts it away. "
      "Looking is free."
    </p>
    <p>
      "While you have a peephole left, “Suggest a square” picks for you. It puts a green target on "
      "the square that leaves the fewest of those answers, even if you’re unlucky. Asking is free "
      "too, and you still scratch the square yourself."
    </p>
    <shortcuts.Sheet commands={commands}/>
    <p class="muted">
      "On the plate, the arrow keys move a cursor, and Enter or Space presses. After the wipe, "
      "that picks up a pin or lets it go."
    </p>
  </Sheet>
}

// A picture of one peephole, with a caption.
view Law(title: Str, walls: Str, guides: Str, children: view()) {
  <figure>
    <svg viewBox="-12 -2 124 104" aria-hidden="true">
      <path class="ruler" d={guides}/>
      <path class="points" d="M 12 12 h 0 M 88 12 h 0 M 12 88 h 0 M 88 88 h 0"/>
      <circle cx="50" cy="50" r="44"/>
      <path class="glow" d={walls}/>
      <path class="wall" d={walls}/>
    </svg>
    <figcaption><strong>{title}</strong>children()</figcaption>
  </figure>
}
