// Reads the triangles of an STL file that's text.

import vectors { Vec3, vec3 }
import ./loose { LooseTriangle, Refusal }

const spaces = ascii_set_where(byte => byte is ' ' | 9..=13)
const line_ends = ascii_set("\r\n")
const byte_order_mark: [u8; 3] = [0xef, 0xbb, 0xbf]
const ctrl_z: [u8; 1] = [26]

// A stored normal is any words, since exporters have many ways to spell one that they couldn't work
// out.
const normal_words = 3

pub fn read_text(bytes: [u8]) -> List<LooseTriangle> fails Refusal {
  var reader = Reader { text: bytes.strip_suffix(ctrl_z) else bytes }.ahead(1)
  var nesting = Nesting.start, triangles = List<LooseTriangle>()
  loop {
    reader.skip_mark(nesting)
    if nesting.may_be_inside and reader.is_at("facet") {
      triangles.push(reader.read_facet())
      nesting = :inside
    } else if nesting.may_be_inside and reader.is_at("endsolid") {
      nesting = reader.skip_name(:outside)
    } else if nesting.may_be_outside and reader.is_at("solid") {
      nesting = reader.skip_name(:inside)
    } else if nesting.may_have_ended and reader.word().is_empty() {
      return triangles
    } else {
      fail reader.refusal()
    }
  }
}

// Whether a solid is open. One may also end or begin on a name's line, but the word for that could
// just be part of the name, as in "endsolid Solid 1". Then it's `either`, until a keyword settles
// it. It's `run_together` after a word like "asolid", where one file's last word may have run into
// the next one's first. That opens no solid, but what follows could still be a facet.
table Nesting  | may_be_inside: Bool | may_be_outside: Bool | may_have_ended: Bool {
  start        | false               | true                 | false
  inside       | true                | false                | false
  outside      | false               | true                 | true
  run_together | false               | true                 | true
  either       | true                | true                 | true
}

// Returns the nesting after one more word of a name.
fn Nesting.after(self, word: [u8]) -> Nesting {
  match self {
    :inside if word.equals_no_case_ascii("endsolid") => :either
    :outside | :run_together if word.equals_no_case_ascii("solid") => :either
    :outside if word.ends_with_no_case_ascii("solid") => :run_together
    else => self
  }
}

// The current word is at `start..end`, and is empty once the text has run out.
type Reader { text: [u8], start: Size = 0, end: Size = 0 }

inline fn Reader.word(self) -> [u8] { @text[@start..@end] }

inline fn Reader.is_at(self, keyword: Str) -> Bool { @word().equals_no_case_ascii(keyword) }

inline fn Reader.advance(edit self) {
  @start = @text.skip(@end, spaces)
  @end = @start + (@text[@start..].find_in(spaces) else (@text.size - @start))
}

fn Reader.ahead(self, words: Size) -> Reader {
  var later = self
  for _ in 0..words { later.advance() }
  later
}

// Goes past a byte order mark that begins the text, or one that joining files has left before a
// later solid.
fn Reader.skip_mark(edit self, nesting: Nesting) {
  if not @word().starts_with(byte_order_mark) { return }
  after = Reader { ..self, end: @start + byte_order_mark.size }.ahead(1)
  if @start == 0 or nesting.may_have_ended and after.is_at("solid") { self = after }
}

// Blames the current word's line, or else the last word's.
fn Reader.refusal(self) -> Refusal {
  last = @text.find_last_where(byte => not spaces.has(byte)) else 0
  var line = 1
  for i, byte in @text[..min(@start, last)] {
    if byte == '\r' or byte == '\n' and @text.get(i - 1) != '\r' { line += 1 }
  }

  :unreadable(line)
}

// Skips a keyword that has led to this nesting, and then its name, which may lead to another.
fn Reader.skip_name(edit self, after_keyword: Nesting) -> Nesting {
  var nesting = after_keyword
  loop {
    passed = @end
    @advance()
    if @is_past_name(passed, nesting) { return nesting }
    nesting = nesting.after(@word())
  }
}

// A name is the rest of its line, but stops at a facet, so that a whole file may be on one line.
// The word before the current one ended at `passed`.
fn Reader.is_past_name(self, passed: Size, nesting: Nesting) -> Bool {
  if @word().is_empty() or @text[passed..@start].find_in(line_ends) is not none { return true }
  match @facet_start() {
    :whole => true

    // This could be the end of a name too. But if a solid may have begun, to take it for one would
    // drop a body without a word.
    :cut_short => nesting is not :outside

    // A facet is also known by its end, so that one whose start is damaged can't pass for a name.
    :absent => @is_at("endloop") and @ahead(1).is_at("endfacet")
  }
}

// A facet starts with "facet normal", the normal and "outer". That's cut short if the text stops
// anywhere after the first two words.
type FacetStart = whole | cut_short | absent

fn Reader.facet_start(self) -> FacetStart {
  if not (@is_at("facet") and @ahead(1).is_at("normal")) { return :absent }

  // If the normal has "endsolid" in it, this may be a whole, empty solid named "facet normal".
  var later = @ahead(1), may_be_cut = true
  for _ in 0..normal_words {
    later.advance()
    if later.is_at("endsolid") { may_be_cut = false }
  }

  later.advance()
  if later.is_at("outer") { return :whole }
  is_cut = may_be_cut
    and "outer".bytes.starts_with_no_case_ascii(later.word())
    and later.ahead(1).word().is_empty()
  if is_cut { :cut_short } else { :absent }
}

fn Reader.read_facet(edit self) -> LooseTriangle fails Refusal {
  @pass("facet")
  @pass("normal")
  for _ in 0..normal_words {
    if @is_at("outer") { fail @refusal() }
    @advance()
  }

  @pass("outer")
  @pass("loop")
  triangle = [@read_vertex(), @read_vertex(), @read_vertex()]
  @pass("endloop")
  @pass("endfacet")
  triangle
}

inline fn Reader.pass(edit self, keyword: Str) fails Refusal {
  if not @is_at(keyword) { fail @refusal() }
  @advance()
}

fn Reader.read_vertex(edit self) -> Vec3<F32> fails Refusal {
  @pass("vertex")
  vec3(@read_coordinate(), @read_coordinate(), @read_coordinate())
}

// One that isn't finite is only refused later, since an unreadable line comes first.
fn Reader.read_coordinate(edit self) -> F32 fails Refusal {
  coordinate = @word().to_f32()
    else if is_beyond_f32(@word()) { F32.infinity() } else { fail @refusal() }
  @advance()
  coordinate
}

// Says whether a word that isn't a finite F32 is still a number.
fn is_beyond_f32(word: [u8]) -> Bool {
  if word.to_inf_or_nan() is not none { return true }
  text = word.utf8() else return false
  _ = text.parse_float() catch problem { return problem is :too_large }
  true
}
