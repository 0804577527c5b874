// The words for what's on the plate. A suggestion's are shown, and the rest are for screen readers.
import ./geometry { Vector }
import ./grid { Point, Square, listed, names_of, nearest_point, square_under }
import ./peephole { Finding, Sight }
import ./tools { Tool }

fn square_name(square: Square) -> Text {
  "{Point { x: square.x, y: square.y }.name()} to {Point { x: square.x + 1, y: square.y + 1 }.name()}"
}

pub fn describe_cursor(place: Vector, tool: Tool) -> Text {
  if tool == :scratch and square_under(place) is some(square) {
    return "Square {square_name(square)}"
  }

  point = nearest_point(place) else return ""
  "{if tool == :mark { "Point" } else { "Near" }} {point.name()}"
}

table finding_words(finding: Finding) -> Str {
  :nothing  => "nothing"
  :wall     => "a wall"
  :junction => "a junction"
}

pub fn describe_plate(sights: [Sight], ringed: [Point], marks: [Point]) -> Text {
  var sentences = sights.map(
    sight => "Square {square_name(sight.square)} shows {finding_words(sight.finding())}."
  )
  if not ringed.is_empty() { sentences.push("Ringed: {names_of(ringed)}.") }
  if not marks.is_empty() { sentences.push("Marked: {names_of(marks)}.") }
  sentences.join(" ")
}

pub fn describe_telling(squares: [Square]) -> Text {
  if squares.is_empty() { return "No peephole would tell the two films apart." }
  "Outlined squares, where the two films differ: {listed(squares.map(square_name))}."
}

pub fn describe_suggestion(best: Square?) -> Text {
  square = best else return "No peephole would tell these answers apart."
  "Try square {square_name(square)}."
}

expect describe_suggestion(Square { x: 4, y: 6 }) == "Try square E7 to F8."
expect describe_suggestion(none) == "No peephole would tell these answers apart."
