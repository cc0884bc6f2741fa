// README.md's example of a click. It reads bracket.stl from the folder that it's run in.

import io
import walkmesh { Degrees, Part, Triangle }

fn main() {
  // The second argument is the widest gap that may be closed in the part's seams.
  part = Part.from_stl(io.read("bracket.stl"), 0.0001)
  Console.print("the bracket has {part.mesh.triangle_count()} triangles")

  // The mesh reorders the triangles, and `places` has each one's number in the file.
  clicked = part.places.find(0) else panic("the file's first triangle was left out")
  for angle in [5.0, 30.0] {
    face = part.mesh.select_face(Triangle(u32(clicked)), Degrees(angle))
    places = face.map(triangle => part.places[Int(triangle)]).sorted()
    Console.print("at {angle} degrees, the face is {places}")
  }
}
