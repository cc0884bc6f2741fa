// Files that stop too soon, or have a little too much.

import vectors { vec3 }
import walkmesh { Part }
import ./stl_files { text_file }
import ./tetrahedra { is_the_tetrahedron, moved, tetrahedron }

fn second_body() -> Text { text_file(moved(tetrahedron(), vec3(20, 0, 0)), "b") }

fn on_one_line(text: Str) -> Text { text.words().list().join(" ") }

test "a line of two solids is refused if it stops anywhere among the second's facets" {
  text = on_one_line(text_file(tetrahedron(), "a") + second_body())
  expect Part.from_stl(text, 0.0).mesh.triangle_count() == 8

  begun = "solid b facet normal"
  first_cut = (text.find_bytes(begun) else panic("it has a second solid")) + begun.size
  for size in first_cut..text.size - " b".size {
    expect Part.from_stl(text[..size], 0.0) fails :unreadable(1)
  }
}

test "a last name that could begin another solid is still a name" {
  expect is_the_tetrahedron(Part.from_stl(on_one_line(text_file(tetrahedron(), "Solid 1")), 0.0))
}
