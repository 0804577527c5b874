// A fork is a guess at a junction. It slides along a ruler, and its two arms show where the other
// walls would have to run.
import ./brief { gap }
import ./geometry { Segment, Turn, Vector, hair }
import ./grid { ray_to_edge }
import ./rulers { Ruler }
import ./stroke { Stroke }

// `heading` is the way that the ruler's wall runs as it arrives.
pub data Fork { at: Vector, heading: Vector }

pub fn Fork.arms(self) -> List<Segment> {
  Turn.all.map(turn => ray_to_edge(@at, @heading.turned_60(turn)))
}

fn Fork.rides(self, ruler: Ruler) -> Bool {
  ruler.span.distance_to(@at) < hair and ruler.span.direction().cross(@heading).abs() < hair
}

// A ruler is cut short when its junction is found, and a fork that's left beyond it falls off.
pub fn still_riding(forks: [Fork], rulers: [Ruler]) -> List<Fork> {
  forks.filter(fork => rulers.any(ruler => fork.rides(ruler)))
}

// How near a press has to be to pick up a fork or a ruler, and how near a fork snaps to a crossing.
const fork_reach = 0.3
const ruler_reach = 0.5
const snap_reach = 0.22

// A stroke along a ruler puts that ruler's one fork where it ends. One that begins on a fork
// slides it as far as the pointer goes, and a tap takes it off.
pub fn forks_after(forks: [Fork], rulers: [Ruler], stroke: Stroke) -> List<Fork> {
  // A drag that begins anywhere on a fork, and ends where it began, changes no fork.
  claim if forks.any(fork => gap(fork.at, stroke.from) < 0.3)
      and stroke.has_moved
      and gap(stroke.from, stroke.to) < 0.1 {
    identical(result, forks)
  }

  held = forks.first_where(fork => fork.at.distance_to(stroke.from) < fork_reach)
  in_reach = rulers.filter(ruler => match held {
    some(fork) => fork.rides(ruler)
    none => ruler.span.distance_to(stroke.from) < ruler_reach
  })

  ruler = in_reach.min_by(it => it.span.distance_to(stroke.from)) else return forks
  others = forks.filter(fork => not fork.rides(ruler))
  if held is not none and stroke.is_at_start() {
    return if stroke.has_moved { forks } else { others }
  }

  place = if held is some(fork) { fork.at + (stroke.to - stroke.from) } else { stroke.to }
  lines = rulers.map(it => it.span) + others.flat_map(fork => fork.arms())
  others + [fork_on(ruler, place, lines)]
}

fn fork_on(ruler: Ruler, place: Vector, lines: [Segment]) -> Fork {
  span = ruler.span

  // At the very edge of the plate, an arm would have no length.
  free = span.at(span.distance_along(place).clamp(0.01, span.length() - 0.01))
  crossings = lines.filter_map(line => span.crossing(line))
  near = crossings.filter(crossing => crossing.distance_to(free) < snap_reach)
  at = near.min_by(crossing => crossing.distance_to(free)) else free
  is_ahead = (at - ruler.seen).dot(span.direction()) >= 0.0
  Fork { at, heading: if is_ahead { span.direction() } else { -span.direction() } }
}
