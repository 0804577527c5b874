import ./geometry { Segment, Vector }
import ./grid { Square }

fn wall_to(x: F64, y: F64) -> Film {
  Film { walls: [Segment { from: Vector {}, to: Vector { x, y } }] }
}

test "a sketch fits only if its wall lies just where the one that's seen does" {
  sights = [look(wall_to(8.0, 1.0), Square { x: 0, y: 0 })]
  expect fits_peepholes(wall_to(8.0, 1.0), sights)
  expect not fits_peepholes(wall_to(7.0, 1.0), sights)

  // This one runs the right way, but stops inside the peephole.
  expect not fits_peepholes(wall_to(0.56, 0.07), sights)
}

test "two lengths are the same just when they're shown alike" (a: u8, b: u8) {
  (sketched, hidden) = (10.0 + F64(a % 32) / 1000.0, 10.0 + F64(b % 32) / 1000.0)
  are_alike = length_text(sketched) == length_text(hidden)
  expect is_same_length(sketched, hidden) == are_alike
  expect (comparison(sketched, hidden) == "Same length") == are_alike
}
