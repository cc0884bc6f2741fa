// Turns parts off their axes, for the tests and the scripts.

import math { tau }
import random { Rng }
import vectors { Vec3, vec3 }
import ../../demo/shapes { Shape }

// Rotates about the x, y and z axes in that order, by radians, and then moves.
pub data Turn { x: F64 = 0.0, y: F64 = 0.0, z: F64 = 0.0, shift: Vec3<F64> = Vec3.zero() }

pub fn any_turn(edit rng: Rng) -> Turn {
  Turn { x: tau * rng.float(), y: tau * rng.float(), z: tau * rng.float() }
}

// It works in F64 and rounds once, as an exporter does.
pub fn Turn.apply(self, shape: Shape) -> Shape {
  positions = shape.positions.map(position => {
    (y, rolled_z) = spun(F64(position.y), F64(position.z), @x)
    (z, x) = spun(rolled_z, F64(position.x), @y)
    flat = spun(x, y, @z)
    (vec3(flat.0, flat.1, z) + @shift).to_f32()
  })

  Shape { positions, triangles: shape.triangles }
}

fn spun(a: F64, b: F64, radians: F64) -> (F64, F64) {
  (a * radians.cos() - b * radians.sin(), a * radians.sin() + b * radians.cos())
}
