// The hundred plates. Each is dealt from its number, so it's the same for everyone.
import random
import ./brief { gap, total_length }
import ./film { Film }
import ./geometry { Vector }
import ./grid { Point, Square, all_squares }
import ./layout { Layout }
import ./peephole { look }
import ./proposal { propose_pins }

// In the first three levels, every pin is at the end of one wall. In the last there's a junction
// fewer, so the film has to bend round a pin. `peepholes` are the player's own, and leave out the
// one that a plate with a head start comes with.
pub table Level | title: Str    | pins: Int | junctions: Int | peepholes: Size | has_head_start: Bool {
  three         | "Three pins"  | 3         | 1              | 3               | true
  four          | "Four pins"   | 4         | 2              | 4               | true
  five          | "Five pins"   | 5         | 3              | 5               | true
  dark          | "In the dark" | 5         | 2              | 7               | false
}

pub const plates_per_level = 25
pub const plate_count = 100
pub type PlateNumber = Int where 1 <= it <= plate_count

pub fn level_of(number: PlateNumber) -> Level { Level.all[(number - 1) / plates_per_level] }

pub fn Level.numbers(self) -> List<PlateNumber> {
  List.filled_by(plates_per_level, i => Int(self) * plates_per_level + i + 1)
}

// `head_start` is a peephole that's open before the player begins.
pub data Plate { layout: Layout, peepholes: Size, head_start: Square? = none }

pub fn deal(number: PlateNumber) -> Plate {
  claim result.peepholes == [3, 4, 5, 7][(number - 1) / 25]
  claim (result.head_start is none) == (number > 75)
  claim total_length(result.layout.film) >= 9.0
  claim every wall in result.layout.film.walls { gap(wall.from, wall.to) >= 1.3 }

  level = level_of(number)
  var rng = random.new(number)
  loop {
    pins = propose_pins(level.pins, level.junctions, edit rng) else continue
    layout = Layout.of(pins) catch _ { continue }
    if layout.film.junctions.size != level.junctions or not is_fair(layout.film) { continue }
    if pins.any(pin => is_lost_in_wall(layout.film, pin)) { continue }
    if not level.has_head_start { return Plate { layout, peepholes: level.peepholes } }
    head_start = rng.choice(plain_views(layout.film)) else continue
    return Plate { layout, peepholes: level.peepholes, head_start }
  }
}

// The film isn't tucked away in a corner, every wall is longer than a peephole is wide, and every
// junction is well inside some peephole.
fn is_fair(film: Film) -> Bool {
  film.length() >= 9.0
    and film.walls.all(wall => wall.length() >= 1.3)
    and film.junctions.all(is_in_plain_view)
}

// A pin that the film runs almost straight past could stand anywhere along it, for all that the
// player can tell. The cosine of 160° is about -0.94.
fn is_lost_in_wall(film: Film, pin: Point) -> Bool {
  film.directions_from(pin.place()) is [a, b] and a.dot(b) < -0.94
}

fn is_in_plain_view(junction: Vector) -> Bool {
  all_squares().any(square => square.center().distance_to(junction) <= 0.5)
}

// The squares away from the edge that would show one long piece of wall, and at most slivers of
// others. Counting the slivers would deal other head starts than the ones that people have played.
fn plain_views(film: Film) -> List<Square> {
  inner = all_squares().filter(square => [square.x, square.y].all(gap => 1 <= gap <= 6))
  inner.filter(square => {
    pieces = look(film, square).pieces.filter(piece => piece.length() >= 0.05)
    pieces is [piece] and piece.length() >= 1.0
  })
}
