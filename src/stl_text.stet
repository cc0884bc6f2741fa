// Reads the triangles of an STL file that's text.

import vectors { Vec3, vec3 }
import ./loose { LooseTriangle, Refusal }

const spaces = ascii_set_where(byte => byte is ' ' | 9..=13)
const line_ends = ascii_set("\r\n")
const byte_order_mark: [u8; 3] = [0xef, 0xbb, 0xbf]
const ctrl_z: [u8; 1] = [26]

pub fn read_text(bytes: [u8]) -> List<LooseTriangle> fails Refusal {
  text = bytes.strip_suffix(ctrl_z) else bytes
  var reader = Reader { text: text.strip_prefix(byte_order_mark) else text }
  reader.advance()
  if not reader.is_at("solid") { fail reader.refusal() }

  // A solid may also end or begin on a name's line. The word for that could just be part of the
  // name, as in "endsolid Solid 1", so both of these are true until the next word settles it.
  var may_be_inside = false, may_be_outside = true
  var triangles = List<LooseTriangle>()
  while not (may_be_outside and reader.word().is_empty()) {
    if may_be_inside and reader.is_at("facet") {
      triangles.push(reader.read_facet())
      may_be_outside = false
    } else if may_be_outside and reader.is_at("solid") {
      (may_be_inside, may_be_outside) = (true, reader.skip_name("endsolid"))
    } else if may_be_inside and reader.is_at("endsolid") {
      (may_be_inside, may_be_outside) = (reader.skip_name("solid"), true)
    } else if may_be_outside and reader.after_mark().is_at("solid") {
      reader = reader.after_mark()
    } else {
      fail reader.refusal()
    }
  }

  triangles
}

// The current word is at `start..end`, and is empty once the text has run out.
type Reader { text: [u8], start: Size = 0, end: Size = 0 }

inline fn Reader.word(self) -> [u8] { @text[@start..@end] }

inline fn Reader.is_at(self, keyword: Str) -> Bool { @word().equals_no_case_ascii(keyword) }

inline fn Reader.advance(edit self) {
  @start = @text.skip(@end, spaces)
  @end = @start + (@text[@start..].find_in(spaces) else (@text.size - @start))
}

fn Reader.ahead(self, words: Size) -> Reader {
  var later = self
  for _ in 0..words { later.advance() }
  later
}

// Goes past a byte order mark, if the current word begins with one. Joining files leaves those.
fn Reader.after_mark(self) -> Reader {
  if not @word().starts_with(byte_order_mark) { return self }
  Reader { ..self, end: @start + byte_order_mark.size }.ahead(1)
}

// Blames the current word's line, or else the last word's.
fn Reader.refusal(self) -> Refusal {
  last = @text.find_last_where(byte => not spaces.has(byte)) else 0
  var line = 1
  for i, byte in @text[..min(@start, last)] {
    if byte == '\r' or byte == '\n' and @text.get(i - 1) != '\r' { line += 1 }
  }

  :unreadable(line)
}

// Skips the current word and the name that follows it, and says whether that had this keyword.
fn Reader.skip_name(edit self, keyword: Str) -> Bool {
  var has_keyword = false, may_be_in_solid = @is_at("solid")
  loop {
    passed = @end
    @advance()
    if @word().is_empty()
        or @text[passed..@start].find_in(line_ends) is not none
        or @is_in_facet()
        or may_be_in_solid and @is_at_cut_facet() {
      return has_keyword
    }

    has_keyword = has_keyword or @is_at(keyword)

    // Where files were joined, one's last word may have run into the next one's first.
    may_be_in_solid = may_be_in_solid or @word().ends_with_no_case_ascii("solid")
  }
}

// It knows a facet by its end too, so that one whose start is damaged can't pass for a name.
fn Reader.is_in_facet(self) -> Bool {
  @is_at("facet") and @ahead(1).is_at("normal") and @ahead(5).is_at("outer")
    or @is_at("endloop") and @ahead(1).is_at("endfacet")
}

// Says whether the text stops between this "facet normal" and the end of its "outer". That could
// also be the end of a name, but to take it for one would drop a body without a word.
fn Reader.is_at_cut_facet(self) -> Bool {
  @is_at("facet")
    and @ahead(1).is_at("normal")
    and not [2, 3, 4].any(words => @ahead(words).is_at("endsolid"))
    and "outer".bytes.starts_with_no_case_ascii(@ahead(5).word())
    and @ahead(6).word().is_empty()
}

fn Reader.read_facet(edit self) -> LooseTriangle fails Refusal {
  @pass("facet")
  @pass("normal")

  // Exporters have many ways to spell a normal that they couldn't work out.
  for _ in 0..3 {
    if @is_at("outer") { fail @refusal() }
    @advance()
  }

  @pass("outer")
  @pass("loop")
  triangle = [@read_vertex(), @read_vertex(), @read_vertex()]
  @pass("endloop")
  @pass("endfacet")
  triangle
}

inline fn Reader.pass(edit self, keyword: Str) fails Refusal {
  if not @is_at(keyword) { fail @refusal() }
  @advance()
}

fn Reader.read_vertex(edit self) -> Vec3<F32> fails Refusal {
  @pass("vertex")
  vec3(@read_coordinate(), @read_coordinate(), @read_coordinate())
}

// One that isn't finite is only refused later, since an unreadable line comes first.
fn Reader.read_coordinate(edit self) -> F32 fails Refusal {
  coordinate = @word().to_f32()
    else if is_beyond_f32(@word()) { F32.infinity() } else { fail @refusal() }
  @advance()
  coordinate
}

// Says whether a word that isn't a finite F32 is still a number.
fn is_beyond_f32(word: [u8]) -> Bool {
  if word.to_inf_or_nan() is not none { return true }
  text = word.utf8() else return false
  _ = text.parse_float() catch problem { return problem is :too_large }
  true
}
