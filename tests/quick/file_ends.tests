// Files that stop too soon, or have a little too much.

import random { Rng }
import vectors { vec3 }
import walkmesh { Part }
import ../support/plain_merging { check_answer, random_triangles }
import ../support/stl_files { binary_file, text_file }
import ../support/tetrahedra { is_the_tetrahedron, moved, tetrahedron }
import ../support/unreadable { unreadable_line }

const ctrl_z = "\u{1a}"
const mark = "\u{feff}"

fn second_body() -> Text { text_file(moved(tetrahedron(), vec3(20, 0, 0)), "b") }

fn on_one_line(text: Str) -> Text { text.words().list().join(" ") }

test "text that's cut short is unreadable at its last word" {
  text = text_file(tetrahedron())
  expect Part.from_stl(text.replace("endsolid part\n", ""), 0.0) fails :unreadable(29)
  expect Part.from_stl(" \n", 0.0) fails :unreadable(1)
  for size in 1..text.size - " part\n".size {
    expect unreadable_line(text[..size]) == text[..size].trim().lines().size
  }
}

test "a line of two solids is refused if it stops anywhere among the second's facets" {
  text = on_one_line(text_file(tetrahedron(), "a") + second_body())
  expect Part.from_stl(text, 0.0).mesh.triangle_count() == 8

  begun = "solid b facet normal"
  first_cut = (text.find_bytes(begun) else panic("it has a second solid")) + begun.size
  for size in first_cut..text.size - " b".size {
    expect Part.from_stl(text[..size], 0.0) fails :unreadable(1)
  }

  // An earlier cut can't be told from a name.
  expect is_the_tetrahedron(Part.from_stl(text[..first_cut - 1], 0.0))
}

test "a last name that could begin another solid is still a name" {
  expect is_the_tetrahedron(Part.from_stl(on_one_line(text_file(tetrahedron(), "Solid 1")), 0.0))
}

// A text of some solids, and the sizes at which it would stop between one's first "facet normal"
// and the end of its "endsolid". Each facet is a point, so any number of them open.
type Layout { text: Text = "", facets: Size = 0, cuts: List<Size> = [] }

const names = ["", "a", "Solid 1", "endsolid", "facet", "facet normal", "facet normal test"]
const normals = ["0 0 0", "nan -1.#IND00 1e999"]

fn any_layout(edit rng: Rng) -> Layout {
  (solids, rarity) = (1 + rng.below(3), [1, 2, 5, 1000][rng.below(4)])
  var layout = Layout {}
  for solid in 1..=solids {
    layout.text.add("solid {names[rng.below(names.size)]}{any_gap(rarity, edit rng)}")
    count = if solid < solids { rng.below(3) } else { 1 + rng.below(2) }
    facet = "facet normal {normals[rng.below(2)]} outer loop {"vertex 0 0 0 ".repeat(3)}"
    var first_cut: Size? = none
    for word in "{facet} endloop endfacet ".repeat(count).words() {
      layout.text.add(word)
      if word == "normal" and first_cut is none { first_cut = layout.text.size }
      layout.text.add(any_gap(rarity, edit rng))
    }

    layout.text.add("endsolid")
    layout.facets += count
    for size in (first_cut else layout.text.size)..layout.text.size { layout.cuts.push(size) }
    layout.text.add(" {names[rng.below(names.size)]}{any_gap(rarity, edit rng)}")
  }

  layout
}

fn any_gap(rarity: Size, edit rng: Rng) -> Str {
  if rng.below(rarity) == 0 { ["\n", "\r\n", " \n "][rng.below(3)] } else { " " }
}

test "in any layout, a whole text opens and one that stops among facets is refused" (seed: u32) {
  var rng = random.new(seed)
  Layout { text, facets, cuts } = any_layout(edit rng)
  expect Part.from_stl(text, 0.0).left_out.size == facets
  for size in cuts {
    expect unreadable_line(text[..size]) == text[..size].trim().lines().size
  }
}

test "a cut is refused even where the solids were joined with no space between" {
  first = on_one_line(text_file(tetrahedron(), each("", "a"))) + each("", mark, " " + mark)
  second = on_one_line(second_body())
  for size in "solid b facet normal".size..second.size - " b".size {
    expect Part.from_stl(first + second[..size], 0.0) fails :unreadable(1)
  }
}

test "a solid whose keyword has run into a name is refused at its first facet" {
  joined = text_file(tetrahedron(), "a").trim() + "solid b facet\nnormal 0"
  expect unreadable_line(joined) == 30
  expect unreadable_line(joined.replace("asolid", "a solid")) == 31
  expect unreadable_line(text_file([], "a").trim() + on_one_line(second_body())) == 2
}

test "a name with facet normal in it is kept wherever it can't be a cut" {
  name = each("a facet normal", "Solid facet normal 1 2 3 4", "Solid facet normal 1 2 3 out 5")
  expect is_the_tetrahedron(Part.from_stl(text_file(tetrahedron(), name), 0.0))
  expect Part.from_stl(text_file([], each("facet normal", name)), 0.0).mesh.triangle_count() == 0
}

test "a binary file may have up to 49 bytes too many, and none too few" {
  file = binary_file(tetrahedron(), each("solid part", "solid a endsolid a", "solid\nendsolid"))
  expect file.size == 284
  expect is_the_tetrahedron(Part.from_stl(file + ['\n'], 0.0))
  expect is_the_tetrahedron(Part.from_stl(file + List.filled(49, u8(0)), 0.0))
  expect Part.from_stl(file + List.filled(50, u8(0)), 0.0) fails :unreadable(none)
  expect Part.from_stl(file[..each(0, 83, 84, 234, 283)], 0.0) fails :unreadable(none)

  var miscounted = copy file
  miscounted.store_le32(80, each(3, 4_000_000_000, 4 + (1 << 31)))
  expect Part.from_stl(miscounted, 0.0) fails :unreadable(none)
}

test "nothing but a solid may follow one" {
  text = text_file(tetrahedron()) + each("end", "endsolid", "facet normal 0 0 0", "solid")
  expect Part.from_stl(text, 0.0) fails :unreadable(31)
}

test "a Ctrl-Z is skipped only if it's the last byte" {
  text = text_file(tetrahedron(), "a") + ctrl_z
  expect is_the_tetrahedron(Part.from_stl(text, 0.0))
  expect Part.from_stl(text + each(second_body(), ctrl_z, "\n"), 0.0) fails :unreadable(31)
}

test "texts with byte order marks may be joined" {
  text = mark + text_file(tetrahedron(), "a") + mark + second_body()
  expect Part.from_stl(text, 0.0).mesh.triangle_count() == 8
}

test "spaces may come before a later solid's byte order mark on its line, but no words" {
  text = text_file(tetrahedron(), "a") + "  " + mark + second_body()
  expect Part.from_stl(text, 0.0).mesh.triangle_count() == 8
  expect Part.from_stl(text.replace("\n", " "), 0.0) fails :unreadable(1)
}

test "the first solid's byte order mark has to be the text's first bytes" {
  expect unreadable_line(each(" ", mark) + mark + second_body()) == 1
  expect unreadable_line(mark + "\n\nhello") == 3
}

test "a byte order mark is only skipped before a solid" {
  text = text_file(tetrahedron())
  expect Part.from_stl(text + mark + each("", mark + text, "endsolid"), 0.0) fails :unreadable(31)
  expect Part.from_stl(text.replace("endsolid", mark + "endsolid"), 0.0) fails :unreadable(30)
  expect Part.from_stl(text.replace("  facet", mark + "facet"), 0.0) fails :unreadable(2)
}

test "whatever follows a binary file's triangles changes nothing, if it's too short for one" (
  seed: u32,
) {
  var rng = random.new(seed)
  given = random_triangles(seed)
  stray = List.filled_by(1 + rng.below(49), _ => u8(rng.below(256)))
  check_answer(given, 0.5, () => Part.from_stl(binary_file(given) + stray, 0.5))
}

test "any texts may be joined, with or without their marks, and end in a Ctrl-Z" (seed: u32) {
  var rng = random.new(seed), joined = "", facets = 0
  for _ in 0..=rng.below(3) {
    layout = any_layout(edit rng)
    joined.add(["", mark, mark + " ", mark + "\n"][rng.below(4)])
    joined.add(layout.text.trim() + ["\n", "\r", "\r\n "][rng.below(3)])
    facets += layout.facets
  }

  file = (if rng.below(2) == 0 { joined.trim() } else { joined[..] }) + each("", ctrl_z)
  expect Part.from_stl(file, 0.0).left_out.size == facets
}

test "a Ctrl-Z doesn't hide a cut" (seed: u32) {
  var rng = random.new(seed)
  Layout { text, cuts, .. } = any_layout(edit rng)
  for size in cuts {
    expect unreadable_line(text[..size] + ctrl_z) == unreadable_line(text[..size])
  }
}
