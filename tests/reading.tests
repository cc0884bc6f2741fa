import walkmesh { Part }
import ./plain_merging { check_answer, random_triangles }
import ./stl_files { binary_file }
import ./tetrahedra { is_the_tetrahedron, tetrahedron }

test "a file of the right length is binary, whatever it begins with" {
  file = binary_file(tetrahedron(), each("solid part", "solid\nendsolid\n", ""))
  expect file.size == 284
  expect is_the_tetrahedron(Part.from_stl(file, each(0.0, 1000.0)))
}

test "a binary file's normals and spare bytes are ignored" {
  var file = binary_file(tetrahedron())
  for start in 84..284 by 50 {
    file[start..start + 12].fill(0xff)
    file[start + 48..start + 50].fill(0xff)
  }

  expect is_the_tetrahedron(Part.from_stl(file, 0.0))
}

test "a binary file of the wrong length is unreadable, with no line" {
  file = binary_file(tetrahedron(), each("solid part", "solid a endsolid a", "solid\nendsolid"))
  expect Part.from_stl(file[..each(0, 83, 84, 234, 283)], 0.0) fails :unreadable(none)
  expect Part.from_stl(file + [0], 0.0) fails :unreadable(none)

  var miscounted = copy file
  miscounted.store_le32(80, each(3, 4_000_000_000, 4 + (1 << 31)))
  expect Part.from_stl(miscounted, 0.0) fails :unreadable(none)
}

test "a binary file may have no triangles" {
  expect binary_file([]).size == 84
  expect Part.from_stl(binary_file([]), 0.0).mesh.triangle_count() == 0
}

test "a binary file gives what its triangles do" (seed: u32) {
  given = random_triangles(seed)
  check_answer(given, 0.5, () => Part.from_stl(binary_file(given), 0.5))
}
