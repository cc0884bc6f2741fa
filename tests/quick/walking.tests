import random
import walkmesh { Mesh, Triangle }
import ../support/plain { canonical, in_order }
import ../support/surfaces { add_vertex, random_surface, rotated }

test "each neighbor has the edge opposite its vertex, the other way round" (seed: u32) {
  surface = random_surface(seed)
  mesh = Mesh.new(surface.positions, surface.triangles)
  for index, vertices in mesh.triangles() {
    for i, neighbor in mesh.neighbors(Triangle(u32(index))) {
      [_, from, to] = rotated(vertices, i)
      expect [0, 1, 2].any(start => rotated(mesh.vertices(neighbor), start)[..2] == [to, from])
    }
  }
}

test "a ring has each of its vertex's triangles once, in winding order" (seed: u32) {
  surface = random_surface(seed)
  mesh = Mesh.new(surface.positions, surface.triangles)
  for center in u32(0)..u32(surface.positions.size) {
    spokes = mesh.ring(center).list()
    expect in_order(spokes.map(spoke => mesh.vertices(spoke.triangle)))
      == in_order(surface.triangles.filter(triangle => triangle.has(center)))
    for i, spoke in spokes {
      following = spokes[(i + 1) % spokes.size].vertex
      expect canonical(mesh.vertices(spoke.triangle))
        == canonical([center, spoke.vertex, following])
    }
  }
}

test "a vertex that isn't used has an empty ring" {
  var rng = random.new(1), surface = random_surface(1)
  unused = add_vertex(edit surface, edit rng)
  mesh = Mesh.new(surface.positions, surface.triangles)
  expect mesh.ring(unused).count() == 0
}

test "a triangle is found by its vertices, but not in the other winding" (seed: u32) {
  surface = random_surface(seed)
  mesh = Mesh.new(surface.positions, surface.triangles)
  for given in surface.triangles {
    [a, b, c] = given
    expect mesh.find_triangle(given) is some(found)
      and canonical(mesh.vertices(found)) == canonical(given)
    expect mesh.find_triangle([a, c, b]) is none
    expect mesh.find_triangle([a, b, 1_000_000]) is none
  }
}
