// A film only moves with its pins when they're slid, flipped or turned on the grid. So the 25
// million sets of five points come down to under 800,000 shapes, which are few enough to try.
import ./film { Film }
import ./geometry { Segment, Vector }
import ./grid { Line, Point, all_points, in_order, nearest_point, places, squares_across }

// The box that just holds a shape. Its top left corner is at A1.
pub data Frame { width: Line, height: Line }

// A shape that's taller than it's wide is another one, turned.
pub fn all_frames() -> List<Frame> {
  var frames = List<Frame>()
  for width in reverse 0..=squares_across {
    for height in reverse 0..=width { frames.push(Frame { width, height }) }
  }

  frames
}

// The shapes of this many pins that just fill the frame, and are wanted. A few that are mirror
// images of each other both come up.
pub fn Frame.shapes(self, pin_count: Int, is_wanted: fn([Vector]) -> Bool) -> List<List<Vector>> {
  var spots = List<Vector>(), shapes = List<List<Vector>>()
  for x in 0..=@width {
    for y in 0..=@height { spots.push(Vector { x: F64(x), y: F64(y) }) }
  }

  // The spots go column by column, so the first pin is in the first, and the last is in the last.
  var pins = List.filled(pin_count, Vector {})
  for first in 0..=@height {
    for last in max(spots.size - @height - 1, first + 1)..spots.size {
      pins[0] = spots[first]
      pins[pin_count - 1] = spots[last]
      choose(spots[first + 1..last], edit pins, 1, shape => {
        if @holds_upright(shape) and is_wanted(shape) { shapes.push(shape) }
      })
    }
  }

  shapes
}

// Tries every way to take the pins from `next` to the last but one from among the spots.
fn choose(spots: [Vector], edit pins: [Vector], next: Int, visit: fn([Vector])) {
  if next == pins.size - 1 { return visit(pins) }
  for i, spot in spots {
    pins[next] = spot
    choose(spots[i + 1..], edit pins, next + 1, visit)
  }
}

// Whether the pins reach the top and the bottom, and lean to the left and to the top. Any shape can
// be flipped until it does, and in a square frame, until it leans no less to the left.
fn Frame.holds_upright(self, pins: [Vector]) -> Bool {
  (x, y) = (pins.sum(pin => pin.x), pins.sum(pin => pin.y))
  2.0 * x <= F64(pins.size * @width)
    and 2.0 * y <= F64(pins.size * @height)
    and (@width > @height or x <= y)
    and pins.any(pin => pin.y == 0.0)
    and pins.any(pin => pin.y == F64(@height))
}

// A way to lay a shape on the grid: where its frame's corner goes, and which ways its sides run.
pub data Pose { corner: Vector, across: Vector, down: Vector }

// Every pose that keeps the frame on the grid.
pub fn Frame.poses(self) -> List<Pose> {
  ways = [Vector { x: 1.0 }, Vector { y: 1.0 }, Vector { x: -1.0 }, Vector { y: -1.0 }]
  var poses = List<Pose>()
  for corner in places(all_points()) {
    for across in ways {
      for down in ways.filter(way => way.dot(across) == 0.0) {
        far_corner = corner + across * F64(@width) + down * F64(@height)
        if nearest_point(far_corner) is not none { poses.push(Pose { corner, across, down }) }
      }
    }
  }

  poses
}

fn Pose.place(self, at: Vector) -> Vector {
  Vector {
    x: @corner.x + @across.x * at.x + @down.x * at.y,
    y: @corner.y + @across.y * at.x + @down.y * at.y,
  }
}

// The points that the shape's pins land on, in alphabetical order.
pub fn Pose.points(self, shape: [Vector]) -> List<Point> {
  in_order(shape.map(pin => nearest_point(@place(pin)) else panic("the frame is on the grid")))
}

pub fn Pose.film(self, film: Film) -> Film {
  Film {
    walls: film.walls.map(wall => Segment { from: @place(wall.from), to: @place(wall.to) }),
    junctions: film.junctions.map(junction => @place(junction)),
  }
}
