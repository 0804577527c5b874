import ./film { Film }
import ./grid { Gap, Square, all_squares, places }
import ./peephole { look }
import ./plates { deal }
import ./steiner { shortest_film }

// The junction is at (3, √3), and one wall runs straight down from it to (3, 5).
fn tripod_rulers(squares: [(Gap, Gap)]) -> List<Ruler> {
  film = shortest_film(places([Point { x: 0, y: 0 }, Point { x: 6, y: 0 }, Point { x: 3, y: 5 }]))
  rulers_for(squares.map(((x, y)) => look(film, Square { x, y })))
}

fn ends(ruler: Ruler) -> Text {
  both = [ruler.span.from, ruler.span.to].map(end => "{end.x.to_fixed(2)},{end.y.to_fixed(2)}")
  both.sorted().join(" to ")
}

test "an empty peephole has no ruler" { expect tripod_rulers([(6, 6)]).is_empty() }

test "a ruler runs on past a junction and a pin that haven't been seen" {
  expect tripod_rulers([(3, 3)]).map(ends) == ["3.00,-0.30 to 3.00,8.30"]
}

// A ruler's body is drawn to the right of its span, as you go from `from` to `to`.
test "the side that a ruler lies on doesn't tell which end of its wall has the pin" {
  (pin, junction) = (Vector { x: 0.0, y: 1.0 }, Vector { x: 4.0, y: 2.2 })
  headings = [Segment { from: pin, to: junction }, Segment { from: junction, to: pin }].flat_map(
    wall => {
      rulers = rulers_for([look(Film { walls: [wall] }, Square { x: 1, y: 1 })])
      rulers.map(ruler => ruler.span.direction().x > 0.0)
    }
  )

  expect headings.size == 2 and headings[0] == headings[1]
}

test "two views of one wall share a ruler" { expect tripod_rulers([(3, 3), (2, 4)]).size == 1 }

test "rulers stop at a junction, even one that was seen later" {
  rulers = tripod_rulers([(3, 3), (2, 1)])
  expect rulers.map(ends).sorted()
    == ["-0.30,-0.17 to 3.00,1.73", "3.00,1.73 to 3.00,8.30", "3.00,1.73 to 6.52,-0.30"]
}

test "the points on a ruler are grazed, and those behind its junction aren't" {
  spans = tripod_rulers([(2, 1)]).map(ruler => ruler.span)
  grazed = grazed_points(spans).map(point => (point.x, point.y))
  expect grazed == [(0, 0), (6, 0), (3, 2), (3, 3), (3, 4), (3, 5), (3, 6), (3, 7), (3, 8)]
}

test "a ring means that a line passes within 0.05, beside the point or short of it" {
  (miss, is_ringed) = each((0.0499, true), (0.0501, false))
  beside = Segment { from: Vector { x: 3.5, y: 2.0 + miss }, to: Vector { x: 4.5, y: 2.0 + miss } }
  short = Segment { from: Vector { x: 3.5, y: 2.0 }, to: Vector { x: 4.0 - miss, y: 2.0 } }
  expect grazed_points([each(beside, short)]) == if is_ringed { [Point { x: 4, y: 2 }] } else { [] }
}

test "on every plate, a wall that shows anywhere lies along a ruler from end to end" {
  film = deal(each(1..=100)).layout.film
  for square in all_squares() {
    sight = look(film, square)
    rulers = rulers_for([sight])
    expect film.walls.count(wall => rulers.any(ruler => ruler.span.covers(wall)))
      >= sight.pieces.size
  }
}

test "on every plate, three rulers start at each junction that shows, however near the rim" {
  film = deal(each(1..=100)).layout.film
  for sight in all_squares().map(square => look(film, square)) {
    spans = rulers_for([sight]).map(ruler => ruler.span)
    for junction in sight.junctions {
      expect spans.count(span => span.other_end(junction) is not none) == 3
    }
  }
}

test "on every plate, the peepholes allowed are enough to point a ruler at every pin" {
  plate = deal(each(1..=100))
  film = plate.layout.film
  var sights = List<Sight>()
  for _ in 0..plate.peepholes {
    views = all_squares().map(square => look(film, square))
    sights.push(views.max_by(view => rulers_for(sights + [view]).size) else panic("no squares"))
  }

  grazed = grazed_points(rulers_for(sights).map(ruler => ruler.span))
  expect plate.layout.pins.all(pin => grazed.has(pin))
}
