// Undoes the escapes of URLs, XML and JSON, and a mail's soft line breaks. They would otherwise
// hide a reference such as "Old%20Logo.png", an SVG in a string, or base64 whose lines end in
// "&#10;".

const escape_starts = ascii_set("%&\\=")

const fixed_escapes: [(Str, Str)] = [
  (`\n`, "\n"),
  (`\r`, "\r"),
  (`\t`, "\t"),
  (`\\`, `\`),
  (`\"`, `"`),
  (`\/`, "/"),
  ("&amp;", "&"),
  ("&apos;", "'"),
  ("&quot;", `"`),
  ("&lt;", "<"),
  ("&gt;", ">"),
  ("=\n", ""),
  ("=\r\n", ""),
]

// The longest that's read is a character's number with leading zeros, as in "&#x0001F600;".
const max_entity_size = 12

// `size` bytes of a text, and the bytes that they stand for.
data Escape { size: Int, meaning: List<u8> }

// The text as it reads once its escapes are undone.
pub spec fn unescaped(text: [u8]) -> [u8] { unescaped_from(text, 0) }

pub spec fn unescaped_from(text: [u8], at: Int) -> [u8] {
  decreases text.size - at
  claim result.size <= max(text.size - at, 0)

  if not (0 <= at < text.size) { return [] }
  match leading_escape(text[at..]) {
    some(escape) => escape.meaning + unescaped_from(text, at + escape.size)
    none => [text[at]] + unescaped_from(text, at + 1)
  }
}

// Says of each unescaped byte whether it's a later one of an escape that stands for several, as
// "\u00e9" does. No offset in the text leads to such a byte.
pub spec fn mid_escape(text: [u8]) -> [Bool] { mid_escape_from(text, 0) }

spec fn mid_escape_from(text: [u8], at: Int) -> [Bool] {
  decreases text.size - at
  claim result.size == unescaped_from(text, at).size
  claim every i in 0..result.size {
    if result[i] { is_mid_character(unescaped_from(text, at)[i]) }
  }

  if not (0 <= at < text.size) { return [] }
  match leading_escape(text[at..]) {
    some(escape) =>
      range_list(0, escape.meaning.size).map(i => i > 0) + mid_escape_from(text, at + escape.size)
    none => [false] + mid_escape_from(text, at + 1)
  }
}

// Whether this byte of UTF-8 is in the middle of a character.
spec fn is_mid_character(byte: u8) -> Bool { 0x80 <= byte < 0xc0 }

// The claims spell the escapes out for themselves, so that they'd notice a slip in the code.
spec fn leading_escape(text: [u8]) -> Escape? {
  opaque

  claim if result is some(Escape { size, meaning }) {
    1 <= size <= text.size
      and meaning.size <= size
      and (text[0] is '%' | '&' | '\\' | '=')
      and every i in 1..meaning.size { is_mid_character(meaning[i]) }
  }

  match text {
    ['%', _, _, ..] => {
      byte = try text[1..3].parse_digits(16)
      if 0 <= byte < 256 { Escape { size: 3, meaning: [u8(byte)] } } else { none }
    }
    ['\\', 'u', _, _, _, _, ..] => match paired_code(text) {
      some(code) => character_escape(12, code)
      none => character_escape(6, text[2..6].parse_digits(16))
    }
    ['&', '#', mark, ..] => {
      end = try text[..min(text.size, 12)].find(';')
      if mark is 'x' | 'X' {
        character_escape(end + 1, text[3..end].parse_digits(16))
      } else {
        character_escape(end + 1, text[2..end].parse_digits(10))
      }
    }
    ['\\', 'n', ..] => Escape { size: 2, meaning: [10] }
    ['\\', 'r', ..] => Escape { size: 2, meaning: [13] }
    ['\\', 't', ..] => Escape { size: 2, meaning: [9] }
    ['\\', '\\', ..] => Escape { size: 2, meaning: ['\\'] }
    ['\\', '"', ..] => Escape { size: 2, meaning: ['"'] }
    ['\\', '/', ..] => Escape { size: 2, meaning: ['/'] }
    ['=', 10, ..] => Escape { size: 2, meaning: [] }
    ['=', 13, 10, ..] => Escape { size: 3, meaning: [] }
    ['&', 'l', 't', ';', ..] => Escape { size: 4, meaning: ['<'] }
    ['&', 'g', 't', ';', ..] => Escape { size: 4, meaning: ['>'] }
    ['&', 'a', 'm', 'p', ';', ..] => Escape { size: 5, meaning: ['&'] }
    ['&', 'a', 'p', 'o', 's', ';', ..] => Escape { size: 6, meaning: ['\''] }
    ['&', 'q', 'u', 'o', 't', ';', ..] => Escape { size: 6, meaning: ['"'] }
    else => none
  }
}

// JSON writes a character above U+FFFF as its two halves in UTF-16, as in "\ud83d\ude80".
spec fn paired_code(text: [u8]) -> Int? {
  if text is not ['\\', 'u', _, _, _, _, '\\', 'u', _, _, _, _, ..] { return none }
  (high, low) = (try text[2..6].parse_digits(16), try text[8..12].parse_digits(16))
  if not (0xd800 <= high <= 0xdbff and 0xdc00 <= low <= 0xdfff) { return none }
  (high - 0xd800) * 1_024 + (low - 0xdc00) + 65_536
}

spec fn character_escape(size: Int, number: Int?) -> Escape? {
  require 0 <= size <= 12
  claim if result is some(escape) {
    escape.size == size
      and 1 <= escape.meaning.size <= 4
      and every i in 1..escape.meaning.size { is_mid_character(escape.meaning[i]) }
  }

  code = try number
  if not (0 <= code < 0xd800 or 0xe000 <= code <= 0x10_ffff) { return none }
  Escape { size, meaning: "{Char(u32(code))}".bytes }
}

fn escape_at_start(text: [u8]) -> Escape? {
  claim result == leading_escape(text)

  if text.starts_with("%") {
    byte = try text.slice(1, 3)?.parse_digits(16)
    Escape { size: 3, meaning: [u8(byte)] }
  } else if text.starts_with("\\u") {
    surrogate_pair(text) else numbered(6, try text.slice(2, 6), 16)
  } else if text.starts_with("&#") {
    end = try text.first_items(max_entity_size).find(';')
    is_hex = text[2] is 'x' | 'X'
    if is_hex { numbered(end + 1, text[3..end], 16) } else { numbered(end + 1, text[2..end], 10) }
  } else {
    (spelling, meaning) = try fixed_escapes.first_where(escape => text.starts_with(escape.0))
    Escape { size: spelling.size, meaning: meaning.bytes }
  }
}

fn numbered(size: Int, digits: [u8], radix: Int) -> Escape? {
  character = try Char.of(try u32.of(try digits.parse_digits(radix)))
  Escape { size, meaning: "{character}".into_bytes() }
}

// The text starts with "\u".
fn surrogate_pair(text: [u8]) -> Escape? {
  high = try text.slice(2, 6)?.parse_digits(16)
  if high is not 0xd800..=0xdbff or not text[6..].starts_with("\\u") { return none }
  low = try text.slice(8, 12)?.parse_digits(16)
  if low is not 0xdc00..=0xdfff { return none }
  character = Char(u32(0x1_0000 + (high - 0xd800) * 0x400 + (low - 0xdc00)))
  Escape { size: 12, meaning: "{character}".into_bytes() }
}

// Returns the offset of the first escape at or after `from`, and the escape.
fn next_escape(text: [u8], from: Int) -> (Int, Escape)? {
  require 0 <= from <= text.size
  claim match result {
    some((at, escape)) => from <= at < text.size
      and leading_escape(text[at..]) == some(escape)
      and is_plain(text, from, at)
    none => is_plain(text, from, text.size)
  }

  var at = from
  loop {
    invariant from <= at <= text.size and is_plain(text, from, at)

    at += try text[at..].find_in(escape_starts)
    if escape_at_start(text[at..]) is some(escape) { return (at, escape) }
    at += 1
  }
}

spec fn is_plain(text: [u8], from: Int, to: Int) -> Bool {
  0 <= from <= to <= text.size and every at in from..to { leading_escape(text[at..]) is none }
}

proof fn plain_part_stays(text: [u8], from: Int, to: Int) {
  require is_plain(text, from, to)
  decreases to - from
  claim unescaped_from(text, from) == text[from..to] + unescaped_from(text, to)
  claim mid_escape_from(text, from)
    == range_list(from, to).map(_ => false) + mid_escape_from(text, to)

  if from < to { plain_part_stays(text, from + 1, to) }
}

// Returns none if the text has no escapes.
pub fn undo(text: [u8]) -> List<u8>? {
  claim match result {
    some(plain) => plain == unescaped(text)
    none => text == unescaped(text)
  }

  var plain = List<u8>(), done = 0
  while next_escape(text, done) is some((at, escape)) {
    invariant 0 <= done <= text.size and plain + unescaped_from(text, done) == unescaped(text)

    proof plain_part_stays(text, done, at)
    plain.extend(text[done..at])
    plain.extend(escape.meaning)
    done = at + escape.size
  }

  // The prover only sometimes finds this by itself.
  proof plain_part_stays(text, done, text.size)
  if done == 0 { return none }
  plain.extend(text[done..])
  plain
}

pub fn mark_mid_escapes(text: [u8]) -> List<Bool> {
  claim result == mid_escape(text)

  var marks = List<Bool>(), done = 0
  while next_escape(text, done) is some((at, escape)) {
    invariant 0 <= done <= text.size and marks + mid_escape_from(text, done) == mid_escape(text)

    proof plain_part_stays(text, done, at)
    marks.grow_by(at - done, false)
    for i in 0..escape.meaning.size { marks.push(i > 0) }
    done = at + escape.size
  }

  proof plain_part_stays(text, done, text.size)
  marks.grow_by(text.size - done, false)
  marks
}

// Returns the offset in `text` of what's at `offset` in `undo(text)`.
pub fn original_offset(text: [u8], offset: Int) -> Int {
  // Undoing the escapes from there on gives the same bytes.
  claim if 0 <= offset < unescaped(text).size and not mid_escape(text)[offset] {
    unescaped_from(text, result) == unescaped(text)[offset..]
  }

  var done = 0, left = offset
  while next_escape(text, done) is some((at, escape)) and at - done <= left {
    invariant 0 <= done <= text.size and (offset < 0 or left >= 0)
    invariant 0 <= offset - left <= unescaped(text).size
      and unescaped_from(text, done) == unescaped(text)[offset - left..]
    invariant mid_escape_from(text, done) == mid_escape(text)[offset - left..]

    proof plain_part_stays(text, done, at)
    left -= at - done
    if left < escape.meaning.size { return at }
    left -= escape.meaning.size
    done = at + escape.size
  }

  prove if 0 <= left and done + left <= text.size {
    unescaped_from(text, done) == text[done..done + left] + unescaped_from(text, done + left)
  } by {
    plain_part_stays(text, done, done + left)
  }

  done + left
}
