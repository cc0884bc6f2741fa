// Turned parts for the demo, the benchmark and the tests.

import math { tau }
import vectors { Vec3, vec3 }

// What a mesh is built from.
pub data Shape { positions: List<Vec3<F32>> = [], triangles: List<[u32; 3]> = [] }

// Spins a closed outline of (radius, height) points around the z axis. A point on the axis becomes
// one vertex, with a fan of triangles around it. The triangles follow the outline's order.
pub fn revolve(outline: [(F64, F64)], segments: Size) -> Shape {
  var positions = List<Vec3<F32>>(), circles = List<Circle>()
  for (radius, height) in outline {
    circle = Circle { first: positions.size, size: if radius == 0.0 { 1 } else { segments } }
    circles.push(circle)
    for step in 0..circle.size {
      angle = tau * F64(step) / F64(segments)
      positions.push(vec3(radius * angle.cos(), radius * angle.sin(), height).to_f32())
    }
  }

  var triangles = List<[u32; 3]>()
  for i, near in circles {
    far = circles[(i + 1) % circles.size]
    for step in 0..segments {
      if near.size > 1 {
        triangles.push([near.at(step), near.at(step + 1), far.at(step + 1)])
      }

      if far.size > 1 {
        triangles.push([near.at(step), far.at(step + 1), far.at(step)])
      }
    }
  }

  Shape { positions, triangles }
}

type Circle { first: Size, size: Size }

fn Circle.at(self, step: Size) -> u32 { u32(@first + step % @size) }

// Its triangles are `segments` for the bottom, twice that for the side, and `segments` for the top.
pub fn cylinder(segments: Size) -> Shape {
  revolve([(0.0, 0.0), (1.0, 0.0), (1.0, 1.0), (0.0, 1.0)], segments)
}

// A pipe flange with five smooth faces: the bottom, the rim, the top of the plate with its fillet
// and the hub, the end of the hub, and the bore. It has 14 * steps * segments triangles.
pub fn flange(steps: Size, segments: Size) -> Shape {
  fillet = List.filled_by(steps, step => {
    angle = tau / 4.0 * F64(step) / F64(steps)
    (30.0 - 6.0 * angle.sin(), 16.0 - 6.0 * angle.cos())
  })

  plate = polyline([(15.0, 0.0), (50.0, 0.0), (50.0, 10.0), (30.0, 10.0)], steps)
  hub = polyline([(24.0, 16.0), (24.0, 40.0), (15.0, 40.0), (15.0, 0.0)], steps)
  revolve(plate + fillet + hub, segments)
}

// Divides each line into steps, and leaves out the last point.
fn polyline(points: [(F64, F64)], steps: Size) -> List<(F64, F64)> {
  List.filled_by((points.size - 1) * steps, i => {
    (from, to) = (points[i / steps], points[i / steps + 1])
    share = F64(i % steps) / F64(steps)
    (from.0 + (to.0 - from.0) * share, from.1 + (to.1 - from.1) * share)
  })
}
