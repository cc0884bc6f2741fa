// Packs a pipe flange, walks on it, clicks it, and then shows how a damaged copy is refused.

import walkmesh { Mesh }
import ./shapes { flange }

fn main() {
  model = flange(8, 48)
  mesh = Mesh.new(model.positions, model.triangles)
  count = mesh.triangle_count()
  Console.print("{count} triangles take {mesh.link_bytes()} bytes, and not {24 * count}")

  // A viewer knows which of its own triangles was clicked. This one is on top of the plate.
  clicked = mesh.find_triangle(model.triangles[2000]) else panic("the mesh has every triangle")
  vertices = mesh.vertices(clicked)
  Console.print("triangle {Int(clicked)} has vertices {vertices}")
  Console.print("its neighbors are {mesh.neighbors(clicked).map(neighbor => Int(neighbor))}")
  Console.print(
    "around vertex {vertices[0]} are {mesh.ring(vertices[0]).map(spoke => spoke.vertex)}"
  )

  // These select the flat top, then the fillet and the hub with it, and then the whole part.
  for angle in [1.0, 30.0, 100.0] {
    Console.print(
      "a click at {angle} degrees selects {mesh.select_face(clicked, angle).size} triangles"
    )
  }

  _ = Mesh.new(model.positions, model.triangles[1..]) catch problem {
    Console.print("with a triangle missing, {problem}")
  }
}
