// A ball as an exporter writes it. Its seam misses by rounding, and triangles collapse at its
// poles.

import math { pi }
import vectors { Vec3, vec3 }

// It has 4 * bands * bands triangles, and a radius of 50.
pub fn ball(bands: Size) -> List<[Vec3<F32>; 3]> {
  var triangles = List<[Vec3<F32>; 3]>(), upper = circle(0, bands)
  for i in 0..bands {
    lower = circle(i + 1, bands)
    for j in 0..2 * bands {
      triangles.push([upper[j], lower[j], lower[j + 1]])
      triangles.push([upper[j], lower[j + 1], upper[j + 1]])
    }

    upper = lower
  }

  triangles
}

fn circle(i: Size, bands: Size) -> List<Vec3<F32>> {
  a = pi * F64(i) / F64(bands)
  List.filled_by(2 * bands + 1, j => {
    b = 2.0 * pi * F64(j) / F64(2 * bands)
    vec3(a.sin() * b.cos(), a.sin() * b.sin(), a.cos()).scale(50.0).to_f32()
  })
}
