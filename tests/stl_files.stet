// Writes STL files for the tests.

import vectors { Vec3 }

// Its normals are 0.
pub fn binary_file(triangles: [[Vec3<F32>; 3]], title: Str = "solid part") -> List<u8> {
  var bytes = copy title.pad_end(80).bytes
  bytes.reserve(4 + 50 * triangles.size)
  bytes.put_le32(u32(triangles.size))
  for corners in triangles {
    bytes.grow_by(12, 0)
    for at in corners {
      for coordinate in [at.x, at.y, at.z] { bytes.put_le32(coordinate.bits()) }
    }

    bytes.put_le16(0)
  }

  bytes
}
