import ./evidence { evidence_of }
import ./game { Game }
import ./grid { all_points, all_squares, in_order, names_of, places }
import ./peephole { look }
import ./plates { deal }
import ./sketch { hundredths }
import ./steiner { shortest_film }

// It's what lets the page say that nothing else fits. Fewer peepholes only let more through.
test "on every plate, the search comes upon the pins, even with every square open" {
  set_time_limit(120s)
  plate = deal(each(1..=100))
  pins = in_order(plate.layout.pins)
  sights = all_squares().map(square => look(plate.layout.film, square))
  evidence = Evidence { ..evidence_of(Game(plate)), sights }
  (xs, ys) = (pins.map(pin => pin.x).sorted(), pins.map(pin => pin.y).sorted())
  (wide, tall) = (xs[xs.size - 1] - xs[0], ys[ys.size - 1] - ys[0])
  frame = Frame { width: max(wide, tall), height: min(wide, tall) }
  expect all_frames().has(frame) and proposals(evidence, frame).has(pins)
  expect evidence.admits(pins)
}

// slow/answers.stet does the same for every plate.
test "on three pins, the search finds what trying every set of points does" {
  set_time_limit(120s)
  var by_length = Map<Int, List<List<Point>>>()
  points = in_order(all_points())
  for i, a in points {
    for j in i + 1..points.size {
      for c in points[j + 1..] {
        length = hundredths(shortest_film(places([a, points[j], c])).length())
        by_length.get_or_insert(length, []).push([a, points[j], c])
      }
    }
  }

  for number in 1..=25 {
    plate = deal(number)
    for step in [1, 3, 7, 13, 63] {
      squares = all_squares().chunks(step).map(run => run[0])
      sights = squares.map(square => look(plate.layout.film, square))
      evidence = Evidence { ..evidence_of(Game(plate)), sights }
      expected = (by_length.get(evidence.length) else []).filter(set => evidence.admits(set))
      found = find_answers(evidence)
      expect found.size == min(expected.size, 11) and found.all(set => expected.has(set))
    }
  }
}

test "plate 31 has seven answers until a peephole is spent" {
  expect find_answers(evidence_of(Game(deal(31)))).map(set => names_of(set)).sorted() == [
    "A1, A7, G2 and G5", "A2, A7, G2 and G6", "A3, A7, G2 and G7", "A4, A7, G2 and G8",
    "A5, A7, G2 and G9", "A7, B2, G2 and H6", "A7, B3, G2 and H7",
  ]
}

// The tripod on a base of 8 is 9.93 long with a height of 3, and 10.93 with a height of 4.
test "points that fit are no answer if they're nearly tied" {
  tripods = [3, 4].map(y => [Point { x: 0, y: 0 }, Point { x: 4, y }, Point { x: 8, y: 0 }])
  expect not Evidence { pin_count: 3, length: 993, sights: [] }.admits(tripods[0])
  expect Evidence { pin_count: 3, length: 1093, sights: [] }.admits(tripods[1])
  expect not Evidence { pin_count: 3, length: 1094, sights: [] }.admits(tripods[1])
}
