// Whether the player's marks are the only answer. Any other one is called a look-alike.
import ./evidence { Evidence, evidence_of }
import ./game { Game }
import ./grid { Point, are_distinct, names_of }
import ./search { find_answers }
import ./sketch { marks_fit }

// What a search found, and from what. It holds for any marks, but only for that evidence.
pub type Answers { pub readonly evidence: Evidence, pub readonly sets: List<List<Point>> }
  claim are_distinct(@sets) and every set in @sets { @evidence.admits(set) }

// This can take a second or two.
pub fn Answers.new(evidence: Evidence) -> Answers {
  Answers { evidence, sets: find_answers(evidence) }
}

pub type Others = unknown | alone | few(look_alikes: List<List<Point>>) | many

pub fn others_of(game: Game, answers: Answers?) -> Others {
  // Nothing is told of marks that don't fit, or from a search of other evidence.
  claim (result is not :unknown)
    == (marks_fit(game) and answers is some(found) and found.evidence == evidence_of(game))

  claim if answers is some(found) {
    count = found.sets.count(set => set.any(point => not game.marks.has(point)))
    match result {
      :unknown => true
      :alone => count == 0
      :few(sets) => 1 <= count <= 9 and sets.size == count
      :many => count >= 10
    }
  }

  // Those that are listed are the answers that aren't the marks.
  claim if answers is some(found) and result is :few(sets) {
    is_permutation(sets, found.sets.filter(set => set.any(point => not game.marks.has(point))))
  }

  // Those that share the most points with the marks come first, and ties go alphabetically.
  claim if result is :few(sets) {
    every i in 1..sets.size {
      earlier = sets[i - 1].count(point => game.marks.has(point))
      later = sets[i].count(point => game.marks.has(point))
      earlier > later or (earlier == later and names_of(sets[i - 1]) <= names_of(sets[i]))
    }
  }

  found = answers else return :unknown
  if not marks_fit(game) or found.evidence != evidence_of(game) { return :unknown }
  sets = found.sets.filter(set => set.any(point => not game.marks.has(point)))
  match sets.size {
    0 => :alone
    1..=9 =>
      :few(sets.sorted_by(set => (-set.count(point => game.marks.has(point)), names_of(set))))
    else => :many
  }
}
