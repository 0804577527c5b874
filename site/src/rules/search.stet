// Finds the answers. It's given the evidence and nothing else, so it can't favor the real pins.
import ./evidence { Evidence }
import ./geometry { hair }
import ./grid { Point, are_distinct }
import ./layout { clear_winner }
import ./quick { has_length_within }
import ./shapes { Frame, all_frames }
import ./sketch { fits_peepholes }
import ./steiner { all_films }

// The page stops counting at ten look-alikes, and one more answer may be the player's own.
const enough = 11

// Every answer, or else enough of them. Each has its points in alphabetical order.
pub fn find_answers(evidence: Evidence) -> List<List<Point>> {
  claim are_distinct(result) and every points in result { evidence.admits(points) }

  var found = List<List<Point>>()
  for frame in all_frames() {
    for points in proposals(evidence, frame) {
      if not found.has(points) and evidence.admits(points) { found.push(points) }
      if found.size == enough { return found }
    }
  }

  found
}

// The sets of points that fill a frame of this size, and seem to be answers.
fn proposals(evidence: Evidence, frame: Frame) -> List<List<Point>> {
  (length, slack) = (F64(evidence.length) / 100.0, 0.005 + hair)
  shapes = frame.shapes(
    evidence.pin_count,
    pins => has_length_within(pins, length - slack, length + slack),
  )

  poses = frame.poses()
  var sets = List<List<Point>>()
  for shape in shapes {
    film = clear_winner(all_films(shape)) else continue
    for pose in poses {
      if fits_peepholes(pose.film(film), evidence.sights) { sets.push(pose.points(shape)) }
    }
  }

  sets
}
