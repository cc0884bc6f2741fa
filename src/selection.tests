import random
import vectors { vec3 }
import ../demo/shapes { flange }
import ../tests/support/plain_table { PlainTable }
import ./geometry { Degrees }

test "a rough part has the plain faces, however few bits are left for grades" (seed: u32) {
  var rng = random.new(seed), shape = flange(2, 8)
  roughness = (0.1).pow(4.0 * rng.float())
  for edit position in shape.positions {
    position = position + vec3(rng.float(), rng.float(), rng.float()).scale(roughness).to_f32()
  }

  plain = PlainTable.new(shape)
  links = OppositeTable.new(shape.positions, shape.triangles, rng.below(6))
  expect links.all_vertices() == plain.triangles
  for angle in [10.0 * roughness * rng.float(), 100.0 * rng.float()] {
    clicked = rng.below(plain.triangles.size)
    selector = Selector.new(links, shape.positions, AngleLimit.new(Degrees(angle)))
    face = selector.face(Triangle(u32(clicked)))
    expect face.map(triangle => Int(triangle)) == plain.select_face(clicked, Degrees(angle))
  }
}
