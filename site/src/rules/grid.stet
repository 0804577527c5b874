// The grid that's ruled on every plate. Pins stand on its points, and peepholes go in its squares.
import ./geometry { Vector }

pub const squares_across = 8

pub type Line = Int where 0 <= it <= squares_across
pub data Point { x: Line, y: Line }

pub fn Point.place(self) -> Vector { Vector { x: F64(@x), y: F64(@y) } }

pub fn places(points: [Point]) -> List<Vector> { points.map(point => point.place()) }

pub fn are_distinct<T: Equal>(items: [T]) -> Bool {
  every later in 0..items.size {
    every earlier in 0..later { items[earlier] != items[later] }
  }
}
