import random
import vectors { vec3 }
import ../tests/support/blocks { cracked_block, top_corners }
import ../tests/support/meshes { find }
import ../tests/support/turning { Turn, any_turn }

const readme: Str = embed "../README.md"
const source: Str = embed "drag.stet"

test "README.md shows the code that's tested here" {
  code = source.cut_text("Triangle }\n").1 else panic("the imports have changed")
  expect readme.contains("{code}```")
}

test "a face with a sliver stays whole through a hundred steps" {
  (x, z) = (0.4, 0.7)
  cube = Turn { x, z }.apply(cracked_block(75.0))
  normal = vec3(x.sin() * z.sin(), -x.sin() * z.cos(), x.cos())
  var mesh = Mesh.new(cube.positions, cube.triangles)
  top = cube.triangles[..3].map(vertices => find(mesh, vertices))
  var drag = Drag.new(mesh, top)
  for step in 1..=100 {
    drag.step(edit mesh, normal.scale(0.1).to_f32())
    expect (step, mesh.select_face(top[0], 30.0).sorted()) == (step, top.sorted())
  }
}

test "any steps leave a part just as one move by the whole distance does" (seed: u32) {
  var rng = random.new(seed)
  cube = any_turn(edit rng).apply(cracked_block(100.0 * rng.float()))
  var mesh = Mesh.new(cube.positions, cube.triangles), whole = vec3(0.0, 0.0, 0.0)
  face = mesh.select_face(Triangle(u32(rng.below(mesh.triangle_count()))), 30.0)
  moved = face.flat_map(triangle => mesh.vertices(triangle))
  var drag = Drag.new(mesh, face)
  for _ in 0..=rng.below(100) {
    step = vec3(0.0, 0.0, 0.0).map(_ => rng.float() - 0.5).to_f32()
    drag.step(edit mesh, step)
    whole = whole + step.to_f64()
    for vertex, start in cube.positions {
      expected = if moved.has(u32(vertex)) { (start.to_f64() + whole).to_f32() } else { start }
      expect mesh.positions[vertex] == expected
    }
  }
}

test "a step that's refused doesn't count toward the next" {
  cube = cracked_block(75.0)
  var mesh = Mesh.new(cube.positions, cube.triangles)
  var drag = Drag.new(mesh, [find(mesh, cube.triangles[0])])
  expect drag.step(edit mesh, vec3(0, 0, F32.nan())) fails :not_finite(_)
  drag.step(edit mesh, vec3(0, 0, 1))
  expect mesh.positions[top_corners[1]] == vec3(100, 0, 101)
}
