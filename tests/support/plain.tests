// Slow and obvious answers, from a plain list of triangles. Nothing here calls the package.

import vectors { Vec3 }
import ../../demo/shapes { Shape }
import ./surfaces { rotated }
import ./whole_geometry { degrees_between, exact_normal, exact_verdict }

// Starts a triangle at its lowest vertex, which keeps its winding.
pub fn canonical(triangle: [u32; 3]) -> [u32; 3] {
  rotated(triangle, triangle.find_min_by(vertex => vertex) else panic("a triangle isn't empty"))
}

// Two lists give the same result if they differ only in their order and their rotations.
pub fn in_order(triangles: [[u32; 3]]) -> List<[u32; 3]> {
  triangles.map(canonical).sorted_by(t => (t[0], t[1], t[2]))
}

// The surface can have no triangles without an area.
pub fn plain_face(surface: Shape, clicked: [u32; 3], max_degrees: F64) -> List<[u32; 3]> {
  var face: List<[u32; 3]> = [clicked], done = 0
  while done < face.size {
    inside = face[done]
    done += 1
    for other in surface.triangles {
      if other.count(vertex => inside.has(vertex)) != 2 or face.has(other) { continue }
      if degrees_between(normal(surface, inside), normal(surface, other)) <= max_degrees {
        face.push(other)
      }
    }
  }

  face
}

// Finds a face by position alone. It throws away the triangles with no area, and joins the others
// wherever their edges run against each other. So the coordinates have to be whole numbers below
// 2^24, and edges mustn't overlap by chance. The normals are those of `placed`, which is the same
// surface, and may have been turned.
pub fn face_by_touch(
  surface: Shape,
  placed: Shape,
  clicked: [u32; 3],
  max_degrees: F64,
) -> List<[u32; 3]> {
  if not has_area(surface, clicked) { return [clicked] }
  var unreached = surface.triangles.filter(other => other != clicked and has_area(surface, other))
  var face: List<[u32; 3]> = [clicked], done = 0
  while done < face.size {
    inside = face[done]
    done += 1
    unreached.retain(other => {
      joins = touch(surface, inside, other)
        and degrees_between(normal(placed, inside), normal(placed, other)) <= max_degrees
      if joins { face.push(other) }
      not joins
    })
  }

  face
}

pub fn has_area(surface: Shape, triangle: [u32; 3]) -> Bool {
  p = triangle.map(vertex => surface.positions[vertex])
  exact_normal(p[0], p[1], p[2]) is not none
}

// Says whether the slivers in `placed` are just the triangles that have no area in `surface`.
pub fn has_same_slivers(surface: Shape, placed: Shape) -> Bool {
  surface.triangles.all(triangle => {
    p = triangle.map(vertex => placed.positions[vertex])
    exact_verdict(p[0], p[1], p[2]) == not has_area(surface, triangle)
  })
}

fn touch(surface: Shape, first: [u32; 3], second: [u32; 3]) -> Bool {
  for i in 0..3 {
    for j in 0..3 {
      start = surface.positions[first[i]].to_f64()
      along = surface.positions[first[(i + 1) % 3]].to_f64() - start
      from = surface.positions[second[j]].to_f64() - start
      to = surface.positions[second[(j + 1) % 3]].to_f64() - start
      if along.cross(from) == Vec3.zero()
          and along.cross(to) == Vec3.zero()
          and max(along.dot(to), 0.0) < min(along.dot(from), along.dot(along)) {
        return true
      }
    }
  }

  false
}

fn normal(surface: Shape, triangle: [u32; 3]) -> Vec3<F64> {
  p = triangle.map(vertex => surface.positions[vertex])
  exact_normal(p[0], p[1], p[2]) else panic("the triangle has an area")
}

// Counts the triangles that wind from one vertex straight to another.
pub fn count_sides(surface: Shape, from: u32, to: u32) -> Int {
  surface.triangles.count(t => [0, 1, 2].any(i => t[i] == from and t[(i + 1) % 3] == to))
}

pub fn is_open(surface: Shape, from: u32, to: u32) -> Bool {
  count_sides(surface, to, from) == 0 and count_sides(surface, from, to) == 1
}

// Says whether some of a vertex's triangles can't be reached from the others by its edges.
pub fn is_pinched(surface: Shape, center: u32) -> Bool {
  var unreached = surface.triangles.filter(triangle => triangle.has(center))
  var fan = copy unreached[0][..]
  while unreached.find_where(t => t.any(vertex => vertex != center and fan.has(vertex)))
      is some(i) {
    fan.extend(unreached.remove(i))
  }

  not unreached.is_empty()
}
