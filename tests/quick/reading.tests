// The forms that a whole file may take, and wrong words in one. file_ends.tests has the rest.

import walkmesh { Part, Refusal }
import ../support/plain_merging { check_answer, random_triangles }
import ../support/stl_files { binary_file, text_file }
import ../support/tetrahedra { is_the_tetrahedron, tetrahedron }
import ../support/unreadable { unreadable_line }

test "a file of the right length is binary, whatever it begins with" {
  file = binary_file(tetrahedron(), each("solid part", "solid\nendsolid\n", ""))
  expect file.size == 284
  expect is_the_tetrahedron(Part.from_stl(file, each(0.0, 1000.0)))
}

test "a binary file's normals and spare bytes are ignored" {
  var file = binary_file(tetrahedron())
  for start in 84..284 by 50 {
    file[start..start + 12].fill(0xff)
    file[start + 48..start + 50].fill(0xff)
  }

  expect is_the_tetrahedron(Part.from_stl(file, 0.0))
}

test "a binary file may have no triangles" {
  expect binary_file([]).size == 84
  expect Part.from_stl(binary_file([]), 0.0).mesh.triangle_count() == 0
}

test "a file gives what its triangles do" (seed: u32) {
  given = random_triangles(seed)
  file = each(binary_file(given), text_file(given).into_bytes())
  check_answer(given, 0.5, () => Part.from_stl(file, 0.5))
}

// The tetrahedron's text, with one of its lines replaced.
fn with_line(number: Int, line: Str, take text: Text = text_file(tetrahedron())) -> Text {
  var lines = text.lines()
  lines[number - 1] = line
  lines.join("\n")
}

fn two_solids(name: Str) -> Text {
  text_file(tetrahedron()[..2], name) + text_file(tetrahedron()[2..], name)
}

test "text may be in capitals, with CR LF, two solids, exponents and normals of nan" {
  text = two_solids("part").replace("10", "1.0E+01").upper_ascii().replace("\n", "\r\n")
  file =
    text.replace("NORMAL 0 0 0", each("NORMAL nan nan nan", "NORMAL -1.#IND00 1e999 -nan(ind)"))
  expect is_the_tetrahedron(Part.from_stl(file, each(0.0, 1000.0)))
}

test "text may have any spacing and line ends, or be all on one line" {
  text = two_solids(each("", "part")).replace(" ", each(" ", "\t \u{b}\u{c}"))
  file = each("", "\n ", "\u{feff}") + text.replace("\n", each("\n", "\r", "\n\n \r\n", " "))
  expect is_the_tetrahedron(Part.from_stl(file, 0.0))
  expect is_the_tetrahedron(Part.from_stl(two_solids("").replace(" ", "\n"), 0.0))
}

test "a name may be anything, even keywords" {
  name = each("Solid 1", "endsolid", "facet", "facet normal test", "vertex 1 2 3", "pièce n° 2")
  expect is_the_tetrahedron(Part.from_stl(two_solids(name), 0.0))
}

test "a name can't hold a zero byte or the end of a facet" {
  (name, line) = each(("a\u{0}b", none), ("endloop endfacet", some(1)))
  expect unreadable_line(text_file(tetrahedron(), name)) == line
}

test "a solid may be empty" {
  text = each("solid\nendsolid", "solid a endsolid a", "solid a\nendsolid b solid c\nendsolid")
  expect Part.from_stl(text, 0.0).mesh.triangle_count() == 0
}

test "a number is rounded once, to the nearest F32" {
  // By way of an F64, the first would be a tie, and go down to 1.
  for (written, nearest) in [
    ("1.00000005960464477539062500001", F32.from_bits(0x3f80_0001)),
    ("1.000000059604644775390625", F32(1)),
    ("+.5", F32(0.5)),
    ("-7.", F32(-7)),
    ("3.4028235e38", F32.max_value()),
    ("1e-45", F32.from_bits(1)),
  ] {
    text = text_file(tetrahedron()).replace("10", written).replace(" 0 ", " -1e-999 ")
    expect Part.from_stl(text, 0.0).mesh.positions[2].x == nearest
  }
}

test "text is unreadable at the line of its first wrong word" {
  (number, line) = each(
    (1, "hello"),
    (2, "facet 0 0 0"),
    (3, "outer lop"),
    (5, "vertex 0 ten 0"),
    (5, "vertex 0 1,5 0"),
    (5, "vertex 0 10 0 0"),
    (6, "endloop"),
    (7, "vertex 0 0 0"),
    (9, "solid part"),
  )
  text = with_line(number, line)
  expect unreadable_line(text.replace("\n", each("\n", "\r\n", "\r"))) == number
}

test "a damaged facet on a name's line isn't taken for the name" {
  text = with_line(each(2, 3), "oops").replace("\n", " ")
  expect Part.from_stl(text, 0.0) fails :unreadable(1)
}

test "a number that's too large is refused as not finite, unless the text is unreadable" {
  text = with_line(20, "vertex 0 0 {each("1e39", "-1e999", "nan", "-INF")}")
  expect Part.from_stl(text, 0.0) fails :not_finite(2)
  expect Part.from_stl(with_line(29, "endfaucet", text), 0.0) fails :unreadable(29)
}

test "an unreadable file is refused in a sentence" {
  expect "{Refusal.unreadable(5)}" == "the file can't be read as STL text at line 5"
  expect "{Refusal.unreadable(none)}"
    == "the file isn't STL text, and its length doesn't fit a binary STL file"
}
