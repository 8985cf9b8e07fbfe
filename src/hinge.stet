// How one crease moves the panel that hangs from it.

import vectors { vec3 }
import extra/space
import ./design { degree }
import ./polygon { Edge }

// A rigid motion. It applies to a panel as it lies in the flat sheet, where z is 0 in the middle of
// the board and grows toward the front.
pub type Placement = space.Affine<F64>

pub fn inverse(placement: Placement) -> Placement {
  linear = placement.linear.transpose()
  Placement { linear, at: -linear.apply(placement.at) }
}

// A crease in the tree of panels. Its parent is the panel nearer the base, and lies to the left of
// `line`. It turns about an axis on the inside of the bend, `lift` from the middle of the board, so
// its own two panels never overlap.
pub data Hinge { crease: Size, parent: Size, line: Edge, lift: F64 }

// Places the child relative to the parent.
pub fn Hinge.turn(self, degrees: F64) -> Placement {
  pivot = vec3(@line.start.x, @line.start.y, if degrees < 0.0 { -@lift } else { @lift })
  axis = vec3(-@line.direction.x, -@line.direction.y, 0.0)
  linear = space.Mat3.from_axis_cos_sin(axis, space.direction_from_degrees(degrees))
    else panic("an edge's direction has a length of 1")
  Placement { linear, at: pivot - linear.apply(pivot) }
}

pub fn in_degrees(angle: Int) -> F64 { F64(angle) / F64(degree) }
