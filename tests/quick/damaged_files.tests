import random
import vectors { Vec3, vec3 }
import walkmesh { Gap, LooseTriangle, Part, Triangle }
import ../support/plain_merging { check_answer, random_triangles }
import ../support/stl_files { binary_file, text_file }
import ../support/tetrahedra { tetrahedron }
import ../support/unreadable { unreadable_line }

fn stored_triangles(file: [u8]) -> List<LooseTriangle> {
  List.filled_by((file.size - 84) / 50, place => {
    start = 84 + 50 * place
    [stored(file, start + 12), stored(file, start + 24), stored(file, start + 36)]
  })
}

fn stored(file: [u8], start: Int) -> Vec3<F32> {
  numbers = [0, 4, 8].map(offset => F32.from_bits(file.load_le32(start + offset)))
  vec3(numbers[0], numbers[1], numbers[2])
}

test "a binary file with damaged records gives a closed mesh or a true refusal" (
  seed: u32,
  gap: Gap,
) {
  var rng = random.new(seed), file = binary_file(random_triangles(seed))
  for _ in 0..=rng.below(4) {
    start = 84 + rng.below(file.size - 85)
    file[start..start + 2].fill(u8(if rng.below(4) == 0 { 0xff } else { rng.below(256) }))
  }

  check_answer(stored_triangles(file), gap, () => Part.from_stl(file, gap))
}

test "a part of any size is opened by the rules, and can be clicked" (seed: u32) {
  scale = F32(2.0.powi(each(-149, -130, -70, 60, 121)))
  given =
    random_triangles(seed).map(([a, b, c]) => [a.scale(scale), b.scale(scale), c.scale(scale)])
  (file, gap) = (text_file(given), F64(scale) / 2.0)
  check_answer(given, gap, () => {
    part = Part.from_stl(file, gap)
    if part.mesh.triangle_count() > 0 { _ = part.mesh.select_face(Triangle(0), 30.0) }
    part
  })
}

// A plain reader, for a solid with no name whose words are in their usual order.
fn plain_triangles(words: [Str]) -> List<LooseTriangle>? {
  form = "facet normal ? ? ? outer loop vertex # # # vertex # # # vertex # # # endloop endfacet"
  wanted = form.words().list()
  if words.first() != "solid" or words.last() != "endsolid" { return none }
  var triangles = List<LooseTriangle>()
  for facet in words[1..words.size - 1].chunks(wanted.size) {
    if facet.size != wanted.size { return none }
    var n = List<F32>()
    for i, word in facet {
      match wanted[i] {
        "?" => if word == "outer" { return none }
        "#" => n.push(if word is "nan" | "1e39" { F32.infinity() } else { try word.to_f32() })
        else => if word != wanted[i] { return none }
      }
    }

    triangles.push([vec3(n[0], n[1], n[2]), vec3(n[3], n[4], n[5]), vec3(n[6], n[7], n[8])])
  }

  triangles
}

test "text with damaged words gives a closed mesh or a true refusal" (seed: u32) {
  text = text_file(tetrahedron(), "")
  junk = ["nan", "1e39", "10.25", "-0", "1e", "-", "é", "facet", "outer", "vertex", "endfacet"]
  var rng = random.new(seed), words = text.words().list(), first = words.size
  for _ in 0..=rng.below(2) {
    at = rng.below(words.size)
    first = min(first, at)
    match rng.below(6) {
      0 => _ = words.remove(at)
      1 => words.insert(at, junk[rng.below(junk.size)])
      else => words[at] = junk[rng.below(junk.size)]
    }
  }

  file = words.join("\n")
  given = plain_triangles(words) else {
    expect unreadable_line(file) is some(line) and min(first + 1, words.size) <= line <= words.size
    return
  }

  check_answer(given, 0.25, () => Part.from_stl(file, 0.25))
}
