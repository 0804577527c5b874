// Where the keyboard's stand-in for the pointer can go.
import ./geometry { Vector }
import ./grid { squares_across }
import ./tools { Tool }

// The cursor rests on squares to scratch and on points to mark, and goes finely for a fork.
pub fn settled(place: Vector, tool: Tool) -> Vector {
  Vector { x: settled_on_axis(place.x, tool), y: settled_on_axis(place.y, tool) }
}

fn settled_on_axis(at: F64, tool: Tool) -> F64 {
  far = F64(squares_across)
  match tool {
    :scratch => at.floor().clamp(0.0, far - 1.0) + 0.5
    :mark => at.floor().clamp(0.0, far)
    :fork => at.clamp(0.0, far)
  }
}

pub fn stepped(place: Vector, direction: Vector, tool: Tool) -> Vector {
  settled(settled(place, tool) + direction * (if tool == :fork { 0.125 } else { 1.0 }), tool)
}
