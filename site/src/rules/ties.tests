// Marks on which two films tie for shortest, in every order in which they can be put down.
import ../helpers/games { played, points, searched }
import ./coach { advise }
import ./doubt { doubt_about }
import ./grid { Line, are_distinct }
import ./others { Answers, others_of }
import ./sketch { length_text }
import ./suggestion { suggestion_for }

fn orders(marks: [Point]) -> List<List<Point>> {
  if marks.is_empty() { return [[]] }
  marks.flat_map(first => orders(marks.filter(it => it != first)).map(rest => [first] + rest))
}

fn marked(game: Game, marks: [Point]) -> Game { game.after(marks.map(point => :mark(point))) }

fn expect_same_answers(game: Game, other: Game, answers: Answers) {
  (sketch, others) = (sketch_of(game), others_of(game, answers))
  expect sketch_of(other) == sketch and others_of(other, answers) == others
  expect advise(other, sketch_of(other), others, :mark, none)
    == advise(game, sketch, others, :mark, none)
  expect doubt_about(other, answers) == doubt_about(game, answers)
  expect suggestion_for(other, answers.sets) == suggestion_for(game, answers.sets)
  for pins in answers.sets {
    expect LookAlike(pins, other.marks) == LookAlike(pins, game.marks)
  }
}

test "five tied marks get the same film and the same answers in all 120 orders" {
  set_time_limit(120s)
  (game, marks) = (played(52, "", ""), points("F4 H9 E1 C4 B9"))
  answers = searched(game)
  expect orders(marks).size == 120 and not answers.sets.is_empty()
  for order in orders(marks) {
    expect_same_answers(marked(game, marks), marked(game, order), answers)
  }
}

test "the corners of a square get the same film in all 24 orders" {
  (game, marks) = (played(26, "", ""), points("C3 C7 G3 G7"))
  film = sketch_of(marked(game, marks)) else panic("every pin has a mark")
  expect length_text(film.length()) == "10.93"
  for order in orders(marks) { expect sketch_of(marked(game, order)) == film }
}

// Marks that are their own mirror image often have two shortest films.
fn mirrored(first: Point, second: Point, on_axis: Line, is_slanting: Bool) -> List<Point> {
  images = [first, second].map(point => if is_slanting {
    Point { x: point.y, y: point.x }
  } else {
    Point { x: 8 - point.x, y: point.y }
  })

  [first, second, Point { x: if is_slanting { on_axis } else { 4 }, y: on_axis }] + images
}

test "marks that are symmetric get the same answers, whichever is put down first" (
  first: Point,
  second: Point,
  on_axis: Line,
  is_slanting: Bool,
) {
  set_time_limit(120s)
  (game, marks) = (played(52, "", ""), mirrored(first, second, on_axis, is_slanting))
  if not are_distinct(marks) { return }
  answers = searched(played(31, "", ""))
  for start in 1..5 {
    order = (marks[start..] + marks[..start]).reversed()
    expect_same_answers(marked(game, marks), marked(game, order), answers)
  }
}
