// Times a designer's work on three machined parts, or on some unusual ones. Each line ends with a
// digest of the answers in their order, so two builds can be compared.

import random
import walkmesh { Degrees, Mesh, Triangle }
import ../demo/shapes { cylinder }
import ../tests/support/meshes { find }
import ./workpieces { Workpiece, plate, shaft }

fn main() -> u8 {
  [load] = Env.args() else return usage()
  var total = 0s
  if load == "parts" {
    total += work_on("plate", plate(1540))
    total += work_on("shaft", shaft(2040))
    total += work_on("plate in random order", plate(1540).scrambled())
  } else if load == "unusual" {
    total += work_on("cylinder with two huge fans", can(250_000))
    total += try_other_calls("plate", plate(1540))
    total += try_other_calls("plate in random order", plate(1540).scrambled())
    total += build_tiny_parts()
  } else {
    return usage()
  }

  Console.print("{total.ms()} ms in all")
  0
}

fn usage() -> u8 {
  Log.line("usage: bench parts|unusual")
  2
}

fn work_on(name: Str, take piece: Workpiece) -> Duration {
  Workpiece { shape, large_faces, small_faces } = take piece
  Console.print("{name}: {shape.triangles.size.with_commas()} triangles")
  start = Clock.monotonic()
  mesh = Mesh.new(take shape.positions, shape.triangles)
  var total = report("build", Clock.monotonic() - start, u64(mesh.link_bytes()))
  total += list_triangles(mesh)

  // Four of the clicks are on faces of millions of triangles.
  var rng = random.new(1), selecting = 0s, reading = 0s, digest: u64 = 0, count = 0
  for click in 0..50 {
    faces = if click % 12 == 6 { large_faces } else { small_faces }
    clicked_at = Clock.monotonic()
    clicked = find(mesh, faces[rng.below(faces.size)])
    face = mesh.select_face(clicked, Degrees(1.0 + 44.0 * rng.float()))
    selected_at = Clock.monotonic()
    for triangle in face { digest = mix_triangle(digest, mesh.vertices(triangle)) }
    selecting += selected_at - clicked_at
    reading += Clock.monotonic() - selected_at
    count += face.size
  }

  total += report("select 50 faces", selecting, u64(count))
  total += report("read their vertices", reading, digest)
  total += time("1M neighbors", () => walk_neighbors(mesh))
  total + time("1M rings", () => walk_rings(mesh, _ => rng.below(mesh.positions.size)))
}

fn list_triangles(mesh: Mesh) -> Duration {
  start = Clock.monotonic()
  triangles = mesh.triangles()
  elapsed = Clock.monotonic() - start

  var digest: u64 = 0
  for triangle in triangles { digest = mix_triangle(digest, triangle) }
  report("list triangles", elapsed, digest)
}

fn walk_neighbors(mesh: Mesh) -> u64 {
  var rng = random.new(2), digest: u64 = 0
  for _ in 0..1_000_000 {
    [a, b, c] = mesh.neighbors(Triangle(u32(rng.below(mesh.triangle_count()))))
    digest = mix_triangle(digest, [u32(a), u32(b), u32(c)])
  }

  digest
}

fn walk_rings(mesh: Mesh, center: fn(Int) -> Int) -> u64 {
  var digest: u64 = 0
  for i in 0..1_000_000 {
    for spoke in mesh.ring(u32(center(i))) {
      digest = mix(digest, (u64(spoke.vertex) << 32) + u32(spoke.triangle))
    }
  }

  digest
}

fn can(segments: Size) -> Workpiece {
  shape = cylinder(segments)
  Workpiece { large_faces: [shape.triangles[0]], small_faces: [shape.triangles[0]], shape }
}

fn try_other_calls(name: Str, take piece: Workpiece) -> Duration {
  Console.print(name)
  mesh = Mesh.new(piece.shape.positions, piece.shape.triangles)
  clicked = find(mesh, piece.large_faces[0])
  var total = time("select at 0 degrees", () => u64(mesh.select_face(clicked, 0.0).size))
  total += time("1M rings in order", () => walk_rings(mesh, i => i))
  total += time("find 1M triangles", () => {
    var digest: u64 = 0
    for vertices in piece.shape.triangles[..1_000_000] {
      digest = mix(digest, u32(find(mesh, vertices)))
    }

    digest
  })

  _ = piece.shape.triangles.pop()
  total + time("refuse a hole", () => {
    _ = Mesh.new(piece.shape.positions, piece.shape.triangles) catch :open_edge(edge) {
      return mix(u64(edge.from), edge.to)
    }

    panic("the mesh was accepted")
  })
}

fn build_tiny_parts() -> Duration {
  Console.print("100,000 prisms of 16 triangles")
  shape = cylinder(4)
  time("build, list, select", () => {
    var digest: u64 = 0
    for _ in 0..100_000 {
      mesh = Mesh.new(copy shape.positions, shape.triangles)
      digest = mix_triangle(digest, mesh.triangles()[mesh.select_face(Triangle(0), 30.0).size])
    }

    digest
  })
}

fn mix(digest: u64, value: u64) -> u64 { digest *% 1_000_003 +% value }

fn mix_triangle(digest: u64, triangle: [u32; 3]) -> u64 {
  mix(digest, u64(triangle[0]) + 3 * u64(triangle[1]) + 9 * u64(triangle[2]))
}

fn time<E>(job: Str, work: fn() -> u64 fails E) -> Duration fails E {
  start = Clock.monotonic()
  digest = work()
  report(job, Clock.monotonic() - start, digest)
}

fn report(job: Str, elapsed: Duration, digest: u64) -> Duration {
  Console.print("  {job.pad_end(22)}{"{elapsed.ms()} ms".pad_start(9)}  {digest}")
  elapsed
}
