// Times the package on large parts. Its argument is how many million triangles each one has.

import random
import walkmesh { Mesh, Triangle }
import ../demo/shapes { Shape, cylinder, flange }

fn main() -> u8 {
  [argument] = Env.args() else return usage()
  millions = argument.to_int() else return usage()
  if not 1 <= millions <= 1000 { return usage() }

  count = millions * 1_000_000
  measure("flange", flange(250, count / 3500))
  measure("flange in random order", scrambled(flange(250, count / 3500)))
  measure("cylinder with two huge fans", cylinder(count / 4))
  0
}

fn usage() -> u8 {
  Log.line("usage: bench MILLIONS, from 1 to 1000")
  2
}

fn measure(name: Str, shape: Shape) {
  Console.print("{name}: {shape.triangles.size.with_commas()} triangles")
  start = Clock.monotonic()
  mesh = Mesh.new(shape.positions, shape.triangles)
  report("build", start, mesh.link_bytes(), "bytes")

  time("list triangles", "triangles", () => mesh.triangles().size)
  time("walk to all vertices", "in total", () => sum_vertices(mesh))
  time("circle all vertices", "in total", () => sum_rings(mesh))
  time("select a face", "triangles", () => mesh.select_face(Triangle(0), 30.0).size)
  time("select everything", "triangles", () => mesh.select_face(Triangle(0), 180.0).size)
}

fn time(job: Str, unit: Str, work: fn() -> Int) {
  start = Clock.monotonic()
  report(job, start, work(), unit)
}

fn report(job: Str, start: MonotonicTime, answer: Int, unit: Str) {
  elapsed = "{(Clock.monotonic() - start).ms()} ms"
  Console.print("  {job.pad_end(22)}{elapsed.pad_start(9)}  {answer.with_commas()} {unit}")
}

fn sum_vertices(mesh: Mesh) -> Int {
  var total = 0
  for index in 0..mesh.triangle_count() {
    for vertex in mesh.vertices(Triangle(u32(index))) { total += vertex }
  }

  total
}

fn sum_rings(mesh: Mesh) -> Int {
  var total = 0
  for center in 0..mesh.positions.size {
    for spoke in mesh.ring(u32(center)) { total += spoke.vertex }
  }

  total
}

// Shuffles the vertices and the triangles, which is the worst case for the cache.
fn scrambled(take shape: Shape) -> Shape {
  var rng = random.new(1), numbers = List.filled_by(shape.positions.size, i => u32(i))
  rng.shuffle(edit numbers)
  rng.shuffle(edit shape.triangles)
  for i, position in copy shape.positions { shape.positions[numbers[i]] = position }
  for edit triangle in shape.triangles {
    for edit vertex in triangle { vertex = numbers[vertex] }
  }

  shape
}
