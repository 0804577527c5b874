// The line of advice beside the plate. It goes by what the player can see, and knows nothing more.
import ./film { Film }
import ./game { Game, Refusal }
import ./others { Others }
import ./rulers { Ruler, rulers_for }
import ./sketch { fit_of }
import ./tools { Tool }

pub type Advice =
  | open_one
  | follow_wall
  | found_nothing
  | found_junction
  | rulers_cross
  | no_peepholes
  | slide_fork
  | no_ruler
  | place_marks
  | misfit
  | wrong_length
  | checking
  | all_agrees
  | scratch_more
  | must_guess
  | already_open
  | none_to_scratch
  | already_marked
  | none_to_mark

// The headline, and the detail below it.
pub table Advice.words(self, others: Others) -> (Text, Text) {
  :open_one        | _ => ("Start in the dark", "Scratch a peephole in any square. The film is likeliest to cross the middle.")
  :follow_wall     | _ => ("Follow the wall", "A wall runs straight until it meets a pin or a junction. Press a square along the ruler to scratch a peephole there.")
  :found_nothing   | _ => ("Nothing there", "That tells you something too: any wall that was heading this way has stopped short.")
  :found_junction  | _ => ("A junction", "Three walls always meet at 120°. Each leads to a pin or to another junction. Press a ringed point to mark it as a pin.")
  :rulers_cross    | _ => ("Two walls", "Where their rulers cross, there may be a junction. Put a fork there to see the third wall, and save a peephole.")
  :no_peepholes    | _ => ("That was the last peephole", "Use the fork to work out the walls that you haven’t seen, and then mark the pins.")
  :slide_fork      | _ => ("Try a junction", "Slide along a ruler, and the fork’s arms show where two more walls would run. Press a fork to take it off.")
  :no_ruler        | _ => ("There’s no ruler yet", "A fork slides along a ruler, so scratch until you find a wall.")
  :place_marks     | _ => ("Mark the pins", "A pin’s ruler goes right through it, so ringed points are the best bets. Press a mark to lift it, or drag it.")
  :misfit          | _ => ("Something’s off", "The dashed film is what your marks would hold, and it doesn’t match the peepholes. Try dragging a mark.")
  :wrong_length    | _ => ("Wrong length", "Your film matches every peephole, but the two lengths differ. Try dragging a mark.")
  :checking        | _ => ("Checking for other answers", "Your film has the right length, and matches every peephole. You can play on meanwhile.")
  :all_agrees      | _ => ("It all fits", "Your film has the right length, and matches every peephole. Nothing else does, so wipe the paint away.")
  :scratch_more    | _ => (others_fit_too(others), "Other pins would look just the same so far. Scratch another peephole to tell them apart.")
  :must_guess      | _ => (others_fit_too(others), "Other pins would look just the same. There’s no peephole left, so you’ll have to guess.")
  :already_open    | _ => ("That one’s open already", "It cost you nothing. Choose another square.")
  :none_to_scratch | _ => ("No peepholes left", "Choose Mark to put down your marks, or Fork to try a junction.")
  :already_marked  | _ => ("That point has a mark", "No two pins stand on the same point.")
  :none_to_mark    | _ => ("No marks left", "There’s one for each pin. Drag a mark to move it, or press it to lift it.")
}

fn others_fit_too(others: Others) -> Text {
  match others {
    :few([_]) => "It fits, but so does 1 other"
    :few(look_alikes) => "It fits, but so do {look_alikes.size} others"
    else => "It fits, but so do many others"
  }
}

// `sketch` and `others` are those of the marks in `game`.
pub fn advise(game: Game, sketch: Film?, others: Others, tool: Tool, refusal: Refusal?) -> Advice {
  claim if result == :all_agrees { others is :alone }
  claim if result is :scratch_more | :must_guess {
    others is :few(_) | :many and (result == :must_guess) == (game.peepholes_left() == 0)
  }

  match refusal {
    some(:already_open) => return :already_open
    some(:no_peepholes_left) => return :none_to_scratch
    some(:already_marked) => return :already_marked
    some(:no_marks_left) => return :none_to_mark
    some(:wiped) | none => {}
  }

  if tool == :fork {
    return if rulers_for(game.sights()).is_empty() { :no_ruler } else { :slide_fork }
  }

  match fit_of(game, sketch) {
    :unmarked => if tool == :mark { :place_marks } else { about_peepholes(game) }
    :misfit => :misfit
    :wrong_length(_) => :wrong_length
    :fits => about_others(game, others)
  }
}

fn about_others(game: Game, others: Others) -> Advice {
  match others {
    :unknown => :checking
    :alone => :all_agrees
    :few(_) | :many => if game.peepholes_left() > 0 { :scratch_more } else { :must_guess }
  }
}

fn about_peepholes(game: Game) -> Advice {
  sights = game.sights()
  latest = sights.last() else return :open_one
  match latest.finding() {
    :junction => :found_junction
    _ if game.peepholes_left() == 0 => :no_peepholes
    :nothing => :found_nothing
    :wall => if could_meet_unseen(rulers_for(sights)) { :rulers_cross } else { :follow_wall }
  }
}

// Whether two rulers cross, other than at a junction that has already cut them short.
fn could_meet_unseen(rulers: [Ruler]) -> Bool {
  rulers.any(a => rulers.any(b => {
    a.span.crossing(b.span) is some(place)
      and min(place.distance_to(a.span.from), place.distance_to(a.span.to)) > 0.01
  }))
}
