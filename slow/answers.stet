// Compares the search for answers with a plain one, on every plate. The plain one lists every film
// on every set of points, and shares none of the search's short cuts but sliding. It takes about
// 25 minutes of one core: stet build slow/answers.stet && tmp/answers
import parallel
import random
import ../site/src/rules/evidence { Evidence, evidence_of }
import ../site/src/rules/film { Film }
import ../site/src/rules/game { Game }
import ../site/src/rules/geometry { Segment, Vector }
import ../site/src/rules/grid { Point, Square, all_points, all_squares, in_order, places }
import ../site/src/rules/peephole { look }
import ../site/src/rules/plates { Plate, deal }
import ../site/src/rules/quick { has_length_within }
import ../site/src/rules/search { find_answers }
import ../site/src/rules/sketch { fits_peepholes, hundredths }
import ../site/src/rules/steiner { all_films }

data Candidate { points: List<Point>, film: Film, length: Int }

// Every set that touches the left and the top, has one of these lengths, and isn't nearly tied.
fn candidates(pin_count: Int, lengths: [Int]) -> List<Candidate> {
  points = in_order(all_points())
  by_start = parallel.filled_by(9 * 81, start => {
    (first, second) = (start % 9, start / 9)
    var found = List<Candidate>()
    if first < second {
      grow([points[first], points[second]], points[second + 1..], pin_count, lengths, edit found)
    }

    found
  })

  by_start.flat_map(found => found)
}

fn grow(
  points: [Point],
  rest: [Point],
  pin_count: Int,
  lengths: [Int],
  edit found: List<Candidate>,
) {
  if points.size < pin_count {
    for i, next in rest {
      grow(points + [next], rest[i + 1..], pin_count, lengths, edit found)
    }

    return
  }

  if not points.any(point => point.y == 0) { return }
  films = all_films(places(points))
  film = films.min_by(it => it.length()) else panic("there's always a film")
  length = film.length()
  if not has_length_within(places(points), length - 1e-9, length + 1e-9) {
    panic("a quick length is wrong")
  }

  is_tied = films.count(it => it.length() < length * 1.01) > 1
  if lengths.has(hundredths(length)) and not is_tied {
    found.push(Candidate { points, film, length: hundredths(length) })
  }
}

fn slid(film: Film, by: Vector) -> Film {
  Film {
    walls: film.walls.map(wall => Segment { from: wall.from + by, to: wall.to + by }),
    junctions: film.junctions.map(junction => junction + by),
  }
}

fn plain_answers(evidence: Evidence, all: [Candidate]) -> List<List<Point>> {
  var answers = List<List<Point>>()
  for candidate in all.filter(it => it.length == evidence.length) {
    for by in all_points() {
      if candidate.points.any(point => point.x + by.x > 8 or point.y + by.y > 8) { continue }
      if fits_peepholes(slid(candidate.film, by.place()), evidence.sights) {
        answers.push(candidate.points.map(point => Point { x: point.x + by.x, y: point.y + by.y }))
      }
    }
  }

  answers
}

// The plate's peepholes are spent one by one, at random. Gives how many of those games disagree.
fn disagreements(number: Int, plate: Plate, all: [Candidate]) -> Int {
  var rng = random.new(number), squares = all_squares(), evidence = evidence_of(Game(plate))
  rng.shuffle(edit squares)
  var count = 0
  for square in squares[..plate.peepholes + 1] {
    (found, expected) = (find_answers(evidence), plain_answers(evidence, all))
    agrees = found.size == min(expected.size, 11) and found.all(set => expected.has(set))
    if not (agrees and expected.has(in_order(plate.layout.pins))) { count += 1 }
    evidence.sights.push(look(plate.layout.film, square))
  }

  count
}

fn main() -> u8 {
  var total = 0
  for pin_count in 3..=5 {
    plates = List
      .filled_by(100, i => (i + 1, deal(i + 1)))
      .filter(((_, plate)) => plate.layout.pins.size == pin_count)
    all = candidates(pin_count, plates.map(((_, plate)) => hundredths(plate.layout.film.length())))
    counts = parallel.map(plates, ((number, plate)) => disagreements(number, plate, all))
    Console.print("{pin_count} pins: {plates.size} plates, {counts.sum()} disagreements")
    total += counts.sum()
  }

  if total == 0 { 0 } else { 1 }
}
