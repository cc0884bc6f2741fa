// Reads the triangles of an STL file.

import parallel
import vectors { Vec3, vec3 }
import ./loose { LooseTriangle, Refusal }
import ./stl_text { read_text }

// A binary file's header ends with its count. Each record is a normal, three positions and two
// spare bytes.
const header_size = 84
const record_size = 50
const vector_size = 12

pub fn read_stl(bytes: [u8]) -> List<LooseTriangle> fails Refusal {
  claim succeeds or fails :unreadable(_)
  claim never panics

  // A few stray bytes may follow the records. Any more could be a triangle that wasn't counted.
  if bytes.le32(header_size - 4) is some(count)
      and (bytes.size - header_size) / record_size == Int(count) {
    return read_records(bytes[header_size..][..record_size * Int(count)], count)
  }

  // A damaged binary file may begin with "solid", but has no lines to name.
  if bytes.is_empty() or bytes.find(0) is not none { fail :unreadable(none) }
  read_text(bytes)
}

fn read_records(records: [u8], count: Size) -> List<LooseTriangle> {
  require records.size == record_size * count

  parallel.filled_by(count, place => read_record(records.chunk(place, record_size)))
}

inline fn read_record(record: [u8]) -> LooseTriangle {
  require record.size == record_size

  [read_vector(record, 1), read_vector(record, 2), read_vector(record, 3)]
}

inline fn read_vector(record: [u8], index: Int) -> Vec3<F32> {
  bytes = record.chunk(index, vector_size)
  vec3(
    F32.from_bits(bytes.load_le32(0)),
    F32.from_bits(bytes.load_le32(4)),
    F32.from_bits(bytes.load_le32(8)),
  )
}
