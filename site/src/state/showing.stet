// Gathers what there is to draw.
import ../picture/reveal { Bare }
import ../picture/scene { Scene }
import ../rules/game { Game }
import ../rules/grid { places }
import ../rules/sketch { is_same_length, sketch_of }
import ../rules/steiner { shortest_film }
import ./comparing
import ./forking
import ./hand
import ./keyboard
import ./pointer
import ./session
import ./suggesting
import ./tug

// The marks as the stroke would leave them, unless it would be refused.
live foreseen = session.game.foresee(hand.pending)

// Marks follow the pointer while it's down, and so do their film and its length.
pub live marked: Game = if pointer.is_down
    and @foreseen is some(game)
    and hand.pending is [.., :mark(_)] {
  game
} else {
  session.game
}

pub live sketch = sketch_of(@marked)

pub live is_length_right =
  @sketch is some(film) and is_same_length(film.length(), session.game.film_length())

pub live bare = session.game.outcome().map(outcome => {
  (pins, film) = (outcome.layout.pins, outcome.layout.film)
  standing = tug.places_of(pins)
  Bare {
    film: if standing == places(pins) { film } else { shortest_film(standing) },
    pins: standing,
    found: pins.filter(pin => session.game.marks.has(pin)),
  }
})

// Only the move is previewed. A peephole mustn't show anything until it has been paid for.
pub live scene = Scene {
  number: session.number,
  sights: session.sights,
  rulers: session.rulers,
  forks: if pointer.is_down { hand.pending_forks } else { forking.forks },
  ghost_fork: if pointer.is_down {
    none
  } else {
    hand.pending_forks.first_where(fork => not forking.forks.has(fork))
  },
  marks: @marked.marks,
  sketch: @sketch,
  look_alike: comparing.shown,
  suggested: suggesting.shown?.square,
  preview: if @foreseen is none { none } else { hand.pending.last() },
  cursor: keyboard.cursor,
  bare: @bare,
}
