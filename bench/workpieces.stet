// Machined parts for the benchmark, listed face by face as an exporter writes them.

import math { tau }
import random
import vectors { Vec3, vec3 }
import ../demo/shapes { Shape, revolve }

// Has a triangle from each face, for a designer to click.
pub data Workpiece { shape: Shape, large_faces: List<[u32; 3]>, small_faces: List<[u32; 3]> }

// A stepped shaft with two long journals, many filleted grooves, and a fan at each end. It has
// about 2.4 * size * size triangles.
pub fn shaft(size: Size) -> Workpiece {
  var outline: List<(F64, F64)> = [(0.0, 0.0)], large = List<Size>(), small: List<Size> = [0]
  var height = 0.0
  for _ in 0..2 {
    large.push(outline.size)
    for step in 0..size / 4 {
      outline.push((20.0, height + 60.0 * F64(step) / F64(size / 4)))
    }

    height += 60.0
    for _ in 0..size / 20 {
      small.extend([outline.size, outline.size + 2, outline.size + 6])
      outline.extend([(20.0, height), (18.5, height), (18.1, height + 0.1), (18.0, height + 0.5)])
      outline.extend([(18.0, height + 1.0), (20.0, height + 1.0), (20.0, height + 1.5)])
      height += 2.0
    }

    small.push(outline.size)
    outline.extend([(20.0, height), (22.0, height), (22.0, height + 1.0)])
    height += 1.0
  }

  outline.push((0.0, height))
  shape = revolve(outline, size)
  Workpiece {
    large_faces: large.map(band => shape.triangles[2 * band * size]),
    small_faces: small.map(band => shape.triangles[2 * band * size]),
    shape,
  }
}

// A square plate with blind bores, each with a fillet and a fan at its bottom. Two of the bores are
// wide, and the rest are 24 squares of the grid across. It has about 4.2 * size * size triangles.
pub fn plate(size: Size) -> Workpiece {
  var bores = List<Bore>()
  wide = size * 3 / 8
  for x in [1, wide + 2] { bores.push(Bore { x, y: 1, width: wide }) }
  for y in wide + 2..size - 25 by 40 {
    for x in 1..size - 25 by 40 { bores.push(Bore { x, y, width: 24 }) }
  }

  var is_bored = List.filled(size * size, false)
  for bore in bores {
    for y in bore.y..bore.y + bore.width { is_bored[y * size + bore.x..][..bore.width].fill(true) }
  }

  var piece = Workpiece { shape: Shape {}, large_faces: [], small_faces: [] }
  for height in [0.0, -20.0] {
    for y in 0..=size {
      for x in 0..=size {
        _ = piece.add_vertex(vec3(F64(x) * pitch, F64(y) * pitch, height))
      }
    }
  }

  row = u32(size + 1)
  for y in 0..size {
    for x in 0..size {
      at = u32(y * row + x)
      if not is_bored[y * size + x] { piece.add_quad(at, at + 1, at + row + 1, at + row) }
    }
  }

  piece.large_faces.push(piece.last_triangle())
  for y in 0..size {
    for x in 0..size {
      at = u32((y + row) * row + x)
      piece.add_quad(at, at + row, at + row + 1, at + 1)
    }
  }

  piece.large_faces.push(piece.last_triangle())
  rim = Bore { x: 0, y: 0, width: size }.outline(row)
  piece.add_band(rim.map(vertex => vertex + row * row), rim)
  for bore in bores { piece.add_bore(bore, row) }
  piece.in_order_of_use()
}

const pitch = 0.15

// The squares of the plate's grid that a bore replaces.
type Bore { x: Size, y: Size, width: Size }

// Goes counterclockwise around the squares, in a grid with this many vertices in a row.
fn Bore.outline(self, row: u32) -> List<u32> {
  List.filled_by(4 * @width, i => {
    along = i % @width
    (x, y) =
      [(along, 0), (@width, along), (@width - along, @width), (0, @width - along)][i / @width]
    u32((@y + y) * row + @x + x)
  })
}

fn Workpiece.add_bore(edit self, bore: Bore, row: u32) {
  half = F64(bore.width) * pitch / 2.0
  center = vec3(F64(bore.x) * pitch + half, F64(bore.y) * pitch + half, 0.0)
  var outline = List.filled_by(9, step => (0.8 * half, -F64(step)))
  for step in 1..=6 {
    angle = tau / 24.0 * F64(step)
    outline.push((0.8 * half - 0.5 + 0.5 * angle.cos(), -8.0 - 0.5 * angle.sin()))
  }

  var above = bore.outline(row)
  for step, (radius, height) in outline {
    below = List.filled_by(above.size, i => {
      angle = tau * (F64(i) / F64(above.size) - 0.375)
      @add_vertex(center + vec3(radius * angle.cos(), radius * angle.sin(), height))
    })

    @add_band(above, below)
    if step % 6 == 5 { @small_faces.push(@last_triangle()) }
    above = below
  }

  middle = @add_vertex(center + vec3(0.0, 0.0, -8.5))
  for i, vertex in above {
    @shape.triangles.push([vertex, above[(i + 1) % above.size], middle])
  }

  @small_faces.push(@last_triangle())
}

fn Workpiece.add_vertex(edit self, position: Vec3<F64>) -> u32 {
  @shape.positions.push(position.to_f32())
  u32(@shape.positions.size - 1)
}

fn Workpiece.add_quad(edit self, a: u32, b: u32, c: u32, d: u32) {
  @shape.triangles.extend([[a, b, c], [a, c, d]])
}

fn Workpiece.add_band(edit self, outer: [u32], inner: [u32]) {
  for i in 0..outer.size {
    following = (i + 1) % outer.size
    @add_quad(outer[i], outer[following], inner[following], inner[i])
  }
}

fn Workpiece.last_triangle(self) -> [u32; 3] { @shape.triangles[@shape.triangles.size - 1] }

// Numbers the vertices as the triangles come to them, and drops the rest.
fn Workpiece.in_order_of_use(take self) -> Workpiece {
  var numbers = List<u32?>.filled(@shape.positions.size, none), count: u32 = 0
  for triangle in @shape.triangles {
    for vertex in triangle {
      if numbers[vertex] is not none { continue }
      numbers[vertex] = count
      count += 1
    }
  }

  @renumbered(numbers, count)
}

// Shuffles the vertices and the triangles, which is the worst case for the cache.
pub fn Workpiece.scrambled(take self) -> Workpiece {
  var rng = random.new(1), numbers = List<u32?>.filled_by(@shape.positions.size, i => u32(i))
  rng.shuffle(edit numbers)
  rng.shuffle(edit @shape.triangles)
  @renumbered(numbers, numbers.size)
}

fn Workpiece.renumbered(take self, numbers: [u32?], count: Size) -> Workpiece {
  var positions = List.filled(count, Vec3<F32>.zero())
  for vertex, position in @shape.positions {
    if numbers[vertex] is some(number) { positions[number] = position }
  }

  @shape.positions = positions
  renumber(edit @shape.triangles, numbers)
  renumber(edit @large_faces, numbers)
  renumber(edit @small_faces, numbers)
  self
}

fn renumber(edit triangles: [[u32; 3]], numbers: [u32?]) {
  for edit triangle in triangles {
    for edit vertex in triangle { vertex = numbers[vertex] else panic("the vertex is in use") }
  }
}
