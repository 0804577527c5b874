import ./grid { are_distinct }
import ./steiner { shortest_film }

// Every set of points that a pose of one of these frames' shapes lands on, each as one number.
fn reached(frames: [Frame], pin_count: Int) -> Set<Int> {
  var sets = Set<Int>()
  for frame in frames {
    poses = frame.poses()
    for shape in frame.shapes(pin_count, _ => true) {
      for pose in poses {
        points = pose.points(shape)
        expect points.size == pin_count and are_distinct(points)
        var number = 0
        for point in points { number = number * 81 + point.x * 9 + point.y }
        sets.add(number)
      }
    }
  }

  sets
}

test "every set of three points is some shape in some pose" {
  set_time_limit(120s)
  expect reached(all_frames(), 3).size == 81 * 80 * 79 / 6
}

// Of the 126 ways to take four of nine points, 15 miss a given side, and 1 misses two that meet.
// For five, 6 miss a side. The frame has 49 places to stand.
test "every set of four or five points that fills a small frame is some shape in some pose" {
  frames = [Frame { width: 2, height: 2 }]
  expect reached(frames, 4).size == (126 - 4 * 15 + 4) * 49
  expect reached(frames, 5).size == (126 - 4 * 6) * 49
}

test "five points in a row are a shape too, on any row or column" {
  expect reached(all_frames().filter(frame => frame.height == 0), 5).size == 126 * 18
}

test "a film goes with its pins into any pose" (pins: [Point; 3], turn: u16) {
  if not are_distinct(pins) { return }
  poses = Frame { width: 8, height: 8 }.poses()
  pose = poses[turn % poses.size]
  moved = pose.film(shortest_film(places(pins)))
  direct = shortest_film(places(pose.points(places(pins))))
  expect moved.walls.size == direct.walls.size
  expect moved.walls.all(wall => direct.walls.any(it => it.covers(wall) and wall.covers(it)))
  expect moved.junctions.all(at => direct.junctions.any(it => it.distance_to(at) < 1e-9))
}
