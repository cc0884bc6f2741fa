// What the proofs about a Mesh need, beyond those about its table.

part of walkmesh

spec fn spokes_at(triangles: [[Vertex; 3]], corners: [Int]) -> [Spoke] {
  opaque

  claim result.size == corners.size
  claim every i, corner in corners { result[i] == spoke_at(triangles, corner) }

  corners.map(corner => spoke_at(triangles, corner))
}

spec fn spoke_at(triangles: [[Vertex; 3]], corner: Int) -> Spoke {
  if not (0 <= corner < 3 * min(triangles.size, max_triangles)) {
    return Spoke { vertex: 0, triangle: Triangle(0) }
  }

  Spoke { vertex: triangles[corner / 3][(corner + 1) % 3], triangle: Triangle(u32(corner / 3)) }
}

spec fn has_vertex(triangles: [[Vertex; 3]], vertex: Int) -> Bool {
  any triangle in triangles {
    triangle[0] == vertex or triangle[1] == vertex or triangle[2] == vertex
  }
}

proof fn ring_shows_use(links: OppositeTable, vertex: Vertex) {
  require links.has_whole_rings()
  claim links.ring_at(vertex).is_empty() != has_vertex(links.triangles, vertex)

  ring_is_whole(links, vertex)
  prove every t, triangle in links.triangles {
    every slot in 0..3 { vertex_at(links.triangles, 3 * t + slot) == triangle[slot] }
  }
}

// If the mesh has the triangle, then the ring of its vertex i has yet to come to it.
spec fn Mesh.may_find(self, vertices: [Vertex; 3], i: Int, ring: CornerRing) -> Bool {
  require 0 <= i < 3

  identical(ring.owner, @links)
    and (every corner in ring.remaining() { vertex_at(@listed(), corner) == vertices[i] })
    and every corner in 0..3 * @listed().size {
      if starts_at(@listed(), corner, vertices, i) { ring.remaining().has(corner) }
    }
}

spec fn starts_at(triangles: [[Vertex; 3]], corner: Int, vertices: [Vertex; 3], i: Int) -> Bool {
  require 0 <= i < 3

  vertex_at(triangles, corner) == vertices[i]
    and vertex_at(triangles, after(corner)) == vertices[(i + 1) % 3]
    and vertex_at(triangles, after(after(corner))) == vertices[(i + 2) % 3]
}

proof fn empty_ring_finds_nothing(mesh: Mesh, vertices: [Vertex; 3], i: Int, ring: CornerRing) {
  require 0 <= i < 3, mesh.may_find(vertices, i, ring)
  claim if ring.remaining().is_empty() {
    every other in mesh.listed() { not is_rotation(other, vertices) }
  }

  if ring.remaining().is_empty() {
    prove every t, other in mesh.listed() { not is_rotation(other, vertices) } by {
      prove not starts_at(mesh.listed(), 3 * t, vertices, i)
      prove not starts_at(mesh.listed(), 3 * t + 1, vertices, i)
      prove not starts_at(mesh.listed(), 3 * t + 2, vertices, i)
    }
  }
}

proof fn spokes_cover(triangles: [[Vertex; 3]], center: Vertex, ring: [Int]) {
  require is_whole_ring(triangles, center, ring), triangles.size <= max_triangles

  spec spokes = spokes_at(triangles, ring)
  claim every t, vertices in triangles {
    if vertices.has(center) {
      any spoke in spokes { Int(spoke.triangle) == t }
    }
  }

  prove every t, vertices in triangles {
    if vertices.has(center) {
      any spoke in spokes { Int(spoke.triangle) == t }
    }
  } by {
    corner = 3 * t + if vertices[0] == center { 0 } else if vertices[1] == center { 1 } else { 2 }
    prove vertex_at(triangles, corner) == center and ring.has(corner)
  }
}
