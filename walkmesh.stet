// A closed triangle mesh that stores no vertex numbers, only the links between opposite corners.
// README.md has an example.

pub module

import vectors { Vec3 }
import ./src/corners
import ./src/opposite_table { OppositeTable }
import ./src/problem

pub type Vertex = corners.Vertex
pub type Edge = corners.Edge
pub type Problem = problem.Problem

// A triangle's place in the mesh, from 0 up to `triangle_count()`. The mesh reorders its triangles,
// so this isn't its place in the list that the mesh was built from.
pub type Triangle = distinct u32

pub type Mesh { pub readonly positions: List<Vec3<F32>>, links: OppositeTable }

// Builds a mesh in which each triangle is three places in `positions`. It may have any number of
// shells and handles, but each edge needs exactly two triangles, which wind the same way.
pub fn Mesh.new(take positions: List<Vec3<F32>>, triangles: [[Vertex; 3]]) -> Mesh fails Problem {
  links = OppositeTable.new(triangles, positions.size)
  Mesh { positions, links }
}

pub fn Mesh.triangle_count(self) -> Size { @links.triangle_count() }

// The size of all that the mesh stores, apart from its positions.
pub fn Mesh.link_bytes(self) -> Int { @links.bytes() }

// Returns a triangle's vertices in the winding that they were given in. Any of them may be first.
pub fn Mesh.vertices(self, triangle: Triangle) -> [Vertex; 3] {
  require Int(triangle) < @triangle_count()

  first = 3 * Int(triangle)
  [@links.vertex(first), @links.vertex(first + 1), @links.vertex(first + 2)]
}
