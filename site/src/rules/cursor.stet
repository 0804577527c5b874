// The keyboard's stand-in for the pointer, and the words that tell a screen reader what's there.
import ./geometry { Vector }
import ./grid { Point, Square, listed, names_of, nearest_point, square_under, squares_across }
import ./peephole { Finding, Sight }
import ./tools { Tool }

// The cursor rests on squares to scratch and on points to mark, and goes finely for a fork.
pub fn settled(place: Vector, tool: Tool) -> Vector {
  Vector { x: settled_on_axis(place.x, tool), y: settled_on_axis(place.y, tool) }
}

fn settled_on_axis(at: F64, tool: Tool) -> F64 {
  far = F64(squares_across)
  match tool {
    :scratch => at.floor().clamp(0.0, far - 1.0) + 0.5
    :mark => at.floor().clamp(0.0, far)
    :fork => at.clamp(0.0, far)
  }
}

pub fn stepped(place: Vector, direction: Vector, tool: Tool) -> Vector {
  settled(settled(place, tool) + direction * (if tool == :fork { 0.125 } else { 1.0 }), tool)
}

fn square_name(square: Square) -> Text {
  "{Point { x: square.x, y: square.y }.name()} to {Point { x: square.x + 1, y: square.y + 1 }.name()}"
}

pub fn describe_cursor(place: Vector, tool: Tool) -> Text {
  if tool == :scratch and square_under(place) is some(square) {
    return "Square {square_name(square)}"
  }

  point = nearest_point(place) else return ""
  "{if tool == :mark { "Point" } else { "Near" }} {point.name()}"
}

table finding_words(finding: Finding) -> Str {
  :nothing  => "nothing"
  :wall     => "a wall"
  :junction => "a junction"
}

pub fn describe_plate(sights: [Sight], ringed: [Point], marks: [Point]) -> Text {
  var sentences = sights.map(
    sight => "Square {square_name(sight.square)} shows {finding_words(sight.finding())}."
  )
  if not ringed.is_empty() { sentences.push("Ringed: {names_of(ringed)}.") }
  if not marks.is_empty() { sentences.push("Marked: {names_of(marks)}.") }
  sentences.join(" ")
}

pub fn describe_telling(squares: [Square]) -> Text {
  if squares.is_empty() { return "No peephole would tell the two films apart." }
  "Outlined squares, where the two films differ: {listed(squares.map(square_name))}."
}

pub fn describe_suggestion(best: Square?) -> Text {
  square = best else return "No peephole would tell these answers apart."
  "Try square {square_name(square)}."
}

expect describe_suggestion(Square { x: 4, y: 6 }) == "Try square E7 to F8."
expect describe_suggestion(none) == "No peephole would tell these answers apart."
