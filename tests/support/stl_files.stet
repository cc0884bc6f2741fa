// Writes STL files for the tests and the scripts.

import vectors { Vec3 }

// Its normals are 0.
pub fn binary_file(triangles: [[Vec3<F32>; 3]], title: Str = "solid part") -> List<u8> {
  var bytes = copy title.pad_end(80).bytes
  bytes.reserve(4 + 50 * triangles.size)
  bytes.put_le32(u32(triangles.size))
  for corners in triangles {
    bytes.grow_by(12, 0)
    for at in corners {
      for coordinate in [at.x, at.y, at.z] { bytes.put_le32(coordinate.bits()) }
    }

    bytes.put_le16(0)
  }

  bytes
}

// One solid, in which each facet takes seven lines.
pub fn text_file(triangles: [[Vec3<F32>; 3]], name: Str = "part") -> Text {
  var text = "solid {name}\n"
  for corners in triangles {
    text.add("  facet normal 0 0 0\n    outer loop\n")
    for at in corners { text.add("      vertex {at.x} {at.y} {at.z}\n") }
    text.add("    endloop\n  endfacet\n")
  }

  text.add("endsolid {name}\n")
  text
}
