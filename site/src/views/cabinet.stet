// A dialog with all the plates, in which each one that's been wiped shows its film.
import widgets/dialog
import widgets/tabs
import ../rules/game { Outcome }
import ../rules/layout { Layout }
import ../rules/plates { Level, PlateNumber, level_of, plate_count, plates_per_level }
import ../state/hand
import ../state/session
import ./sheet { Sheet }
import ./stars { Stars }

table about(level: Level) -> Str {
  :three => "One junction joins three pins."
  :four  => "Two junctions, with a wall between them that leads to no pin."
  :five  => "Three junctions in a chain."
  :dark  => "Five pins and no head start. The film bends round one pin."
}

pub view Cabinet(on.close) {
  var level = level_of(session.number)

  fn repaint_if_sure() {
    detail = "All your peepholes, marks and stars will be gone."
    if await dialog.confirm(
      "Repaint every plate?",
      detail: detail,
      accept: "Repaint",
      is_destructive: true,
    ) {
      session.repaint_all()
      hand.start_afresh()
    }
  }

  <Sheet title="All plates" on.close={on.close()}>
    <tabs.Tabs
      id="levels"
      aria-label="Levels"
      items={Level.all}
      selected={@level}
      on.select={@level = value}
    >
      view label(tab) { {tab.title} }
    </tabs.Tabs>
    <tabs.Panel id="levels">
      <p class="muted">"{about(@level)} You get {@level.peepholes} peepholes."</p>
      <div class="tiles">
        for number in @level.numbers() {
          <Tile
            number={number}
            on.choose={
              session.open(number)
              on.close()
            }
          />
        }
      </div>
    </tabs.Panel>
    <footer>
      <span id="wiped-count" class="muted">
        "{session.progress.wiped_count()} of {plate_count} wiped"
      </span>
      <button class="ghost small" on.click={await repaint_if_sure()}>"Repaint every plate"</button>
    </footer>
  </Sheet>
}

view Tile(number: PlateNumber, on.choose) {
  live is_wiped = session.progress.is_wiped(number)
  var outcome: Outcome? = none

  // Dealing a whole level at once could freeze the page for a second, so the tiles take turns.
  task find_outcome {
    restart on @is_wiped

    @outcome = none
    if not @is_wiped { return }
    await sleep(20ms * ((number - 1) % plates_per_level))
    @outcome = session.outcome_of(number)
  }

  <button
    id="plate-{number}"
    class="plain tile"
    class.wiped={@is_wiped}
    aria-current={if number == session.number { "true" }}
    on.click={on.choose()}
  >
    <span class="label"><span class="sr-only">"Plate "</span>"{number}"</span>
    if @outcome is some(outcome) {
      <Thumbnail layout={outcome.layout}/>
      <Stars count={outcome.stars}/>
    }
  </button>
}

view Thumbnail(layout: Layout) {
  <svg class="thumbnail" viewBox="-1 -1 10 10" aria-hidden="true">
    for i, wall in layout.film.walls key i {
      <line
        x1={wall.from.x}
        y1={wall.from.y}
        x2={wall.to.x}
        y2={wall.to.y}
        stroke="hsl({170 + i * 50} 90% 72%)"
      />
    }
    for i, pin in layout.pins key i { <circle cx={pin.x} cy={pin.y} r="0.42"/> }
  </svg>
}
