// Whether the player's marks are the only answer. Any other one is called a look-alike.
import ./evidence { Evidence, evidence_of }
import ./game { Game }
import ./grid { Point, are_distinct, names_of }
import ./search { find_answers }
import ./sketch { marks_fit }

// What a search found, and from what. It holds for any marks, but only for that evidence.
pub type Answers { pub readonly evidence: Evidence, pub readonly sets: List<List<Point>> }
  claim are_distinct(@sets) and every set in @sets { @evidence.admits(set) }

// This can take a second or two.
pub fn Answers.new(evidence: Evidence) -> Answers {
  Answers { evidence, sets: find_answers(evidence) }
}

// The answers that aren't the marks.
fn Answers.besides(self, marks: [Point]) -> List<List<Point>> {
  claim is_permutation(result, @sets.filter(set => set.any(point => not marks.has(point))))

  // Those that share the most points with the marks come first, and ties go alphabetically.
  claim every i in 1..result.size {
    (earlier, later) = (shared(result[i - 1], marks), shared(result[i], marks))
    earlier > later or (earlier == later and names_of(result[i - 1]) <= names_of(result[i]))
  }

  @sets
    .filter(set => set.any(point => not marks.has(point)))
    .sorted_by(set => (-shared(set, marks), names_of(set)))
}

fn shared(set: [Point], marks: [Point]) -> Int { set.count(point => marks.has(point)) }

pub type Others = unknown | alone | few(look_alikes: List<List<Point>>) | many

pub fn others_of(game: Game, answers: Answers?) -> Others {
  // Nothing is told of marks that don't fit, or from a search of other evidence.
  claim (result is not :unknown)
    == (marks_fit(game) and answers is some(found) and found.evidence == evidence_of(game))

  claim if answers is some(found) {
    match result {
      :unknown => true
      :alone => every set in found.sets { set.all(point => game.marks.has(point)) }
      :few(sets) => 1 <= sets.size <= 9 and sets == found.besides(game.marks)
      :many => found.besides(game.marks).size >= 10
    }
  }

  found = answers else return :unknown
  if not marks_fit(game) or found.evidence != evidence_of(game) { return :unknown }
  look_alikes = found.besides(game.marks)
  match look_alikes.size {
    0 => :alone
    1..=9 => :few(look_alikes)
    else => :many
  }
}
