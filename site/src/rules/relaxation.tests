// A slow second opinion on the shortest film, which shares no geometry with steiner.stet. It tries
// every way of wiring the pins through junctions, and lets the junctions slide until they settle.
// A junction that isn't needed slides onto a pin.

// Nodes are numbered with the pins first, and then the junctions.
type Wiring = List<(Int, Int)>

// Each further pin is wired to a new junction in the middle of some wall.
fn wirings(pin_count: Int) -> List<Wiring> {
  var all: List<Wiring> = [[(0, 1)]]
  for pin in 2..pin_count {
    junction = pin_count + pin - 2
    var grown = List<Wiring>()
    for wiring in all {
      for i, (a, b) in wiring {
        grown.push(wiring[..i] + wiring[i + 1..] + [(a, junction), (b, junction), (pin, junction)])
      }
    }

    all = grown
  }

  all
}

fn gap(a: (F64, F64), b: (F64, F64)) -> F64 { (a.0 - b.0).hypot(a.1 - b.1) }

// Each junction moves to an average of its neighbors, in which nearer ones weigh more. The slack
// keeps two junctions from sticking together early, and fades as they settle.
fn settled_nodes(pins: [(F64, F64)], wiring: Wiring) -> List<(F64, F64)> {
  var nodes = pins + List.filled(wiring.size + 1 - pins.size, (4.1, 3.9)), slack = 1.0
  for _ in 0..1500 {
    for junction in pins.size..nodes.size {
      var x = 0.0, y = 0.0, total = 0.0
      for (a, b) in wiring {
        if a != junction and b != junction { continue }
        neighbor = nodes[a + b - junction]
        weight = 1.0 / gap(neighbor, nodes[junction]).hypot(slack)
        x += neighbor.0 * weight
        y += neighbor.1 * weight
        total += weight
      }

      nodes[junction] = (x / total, y / total)
    }

    slack *= 0.992
  }

  nodes
}

fn length_of(nodes: [(F64, F64)], wiring: Wiring) -> F64 {
  wiring.sum(((a, b)) => gap(nodes[a], nodes[b]))
}

// The length that each wiring settles to, shortest first. There have to be two pins or more.
pub fn settled_lengths(pins: [(F64, F64)]) -> List<F64> {
  wirings(pins.size).map(wiring => length_of(settled_nodes(pins, wiring), wiring)).sorted()
}

// Every tree on the pins whose junctions have three walls, however few junctions that is. Each
// further pin hangs from a node, splits a wall, hangs from a wall's middle, or replaces a junction.
fn trees(pin_count: Int) -> List<Wiring> {
  var all: List<Wiring> = [[(0, 1)]]
  for pin in 2..pin_count {
    var grown = List<Wiring>()
    for tree in all {
      spare = pin_count + tree.size + 1 - pin
      for node in 0..spare {
        if node < pin or node >= pin_count { grown.push(tree + [(node, pin)]) }
      }

      for i, (a, b) in tree {
        rest = tree[..i] + tree[i + 1..]
        grown.push(rest + [(a, pin), (b, pin)])
        grown.push(rest + [(a, spare), (b, spare), (pin, spare)])
      }

      for junction in pin_count..spare {
        grown.push(renamed(renamed(tree, junction, pin), spare - 1, junction))
      }
    }

    all = grown
  }

  all.filter(tree => every junction in pin_count..=tree.size {
    tree.count(((a, b)) => a == junction or b == junction) == 3
  })
}

fn renamed(tree: Wiring, from: Int, to: Int) -> Wiring {
  tree.map(((a, b)) => (if a == from { to } else { a }, if b == from { to } else { b }))
}

// By Prüfer sequences, five pins have 125, 150, 75 and 15 trees with none to three junctions.
expect [2, 3, 4, 5].map(pin_count => trees(pin_count).size) == [1, 4, 31, 365]

pub data Settled { junctions: List<(F64, F64)>, length: F64 }

// The trees that settle with every junction clear of its neighbors, and so at 120°. A junction
// that's nearer than a tenth of a step might still be sliding, so those are left out.
pub fn settled_films(pins: [(F64, F64)]) -> List<Settled> {
  trees(pins.size).filter_map(tree => {
    nodes = settled_nodes(pins, tree)
    if tree.any(((a, b)) => gap(nodes[a], nodes[b]) < 0.1) { return none }
    Settled { junctions: nodes[pins.size..], length: length_of(nodes, tree) }
  })
}
