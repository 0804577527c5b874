// A slow second opinion on the shortest film, which shares no geometry with steiner.stet. It tries
// every way of wiring the pins through junctions, and lets the junctions slide until they settle.
// A junction that isn't needed slides onto a pin.

// Nodes are numbered with the pins first, and then the junctions.
type Wiring = List<(Int, Int)>

// Each further pin is wired to a new junction in the middle of some wall.
fn wirings(pin_count: Int) -> List<Wiring> {
  var all: List<Wiring> = [[(0, 1)]]
  for pin in 2..pin_count {
    junction = pin_count + pin - 2
    var grown = List<Wiring>()
    for wiring in all {
      for i, (a, b) in wiring {
        grown.push(wiring[..i] + wiring[i + 1..] + [(a, junction), (b, junction), (pin, junction)])
      }
    }

    all = grown
  }

  all
}

fn gap(a: (F64, F64), b: (F64, F64)) -> F64 { (a.0 - b.0).hypot(a.1 - b.1) }

// Each junction moves to an average of its neighbors, in which nearer ones weigh more. The slack
// keeps two junctions from sticking together early, and fades as they settle.
fn settled_length(pins: [(F64, F64)], wiring: Wiring) -> F64 {
  var nodes = pins + List.filled(pins.size - 2, (4.1, 3.9)), slack = 1.0
  for _ in 0..1500 {
    for junction in pins.size..nodes.size {
      var x = 0.0, y = 0.0, total = 0.0
      for (a, b) in wiring {
        if a != junction and b != junction { continue }
        neighbor = nodes[a + b - junction]
        weight = 1.0 / gap(neighbor, nodes[junction]).hypot(slack)
        x += neighbor.0 * weight
        y += neighbor.1 * weight
        total += weight
      }

      nodes[junction] = (x / total, y / total)
    }

    slack *= 0.992
  }

  wiring.sum(((a, b)) => gap(nodes[a], nodes[b]))
}

// The length that each wiring settles to, shortest first. There have to be two pins or more.
pub fn settled_lengths(pins: [(F64, F64)]) -> List<F64> {
  wirings(pins.size).map(wiring => settled_length(pins, wiring)).sorted()
}
