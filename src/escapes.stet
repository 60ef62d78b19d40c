// Undoes the escapes of URLs, XML and JSON, which would otherwise hide a reference such as
// "Old%20Logo.png", or base64 whose lines end in "&#10;" or "\n".

const escape_starts = ascii_set("%&\\")

const fixed_escapes: [(Str, u8)] = [
  ("\\n", '\n'),
  ("\\r", '\r'),
  ("\\t", '\t'),
  ("\\\\", '\\'),
  ("&amp;", '&'),
  ("&apos;", '\''),
  ("&quot;", '"'),
]

// The longest that's read is a character's number with leading zeros, as in "&#x0001F600;".
const max_entity_size = 12

// `size` bytes of a text, and the bytes that they stand for.
data Escape { size: Int, meaning: List<u8> }

fn escape_at_start(text: [u8]) -> Escape? {
  if text.starts_with("%") {
    byte = try text.slice(1, 3)?.parse_digits(16)
    Escape { size: 3, meaning: [u8(byte)] }
  } else if text.starts_with("\\u") {
    numbered(6, try text.slice(2, 6), 16)
  } else if text.starts_with("&#") {
    end = try text.first_items(max_entity_size).find(';')
    is_hex = text[2] is 'x' | 'X'
    if is_hex { numbered(end + 1, text[3..end], 16) } else { numbered(end + 1, text[2..end], 10) }
  } else {
    (spelling, byte) = try fixed_escapes.first_where(escape => text.starts_with(escape.0))
    Escape { size: spelling.size, meaning: [byte] }
  }
}

fn numbered(size: Int, digits: [u8], radix: Int) -> Escape? {
  character = try Char.of(try u32.of(try digits.parse_digits(radix)))
  Escape { size, meaning: "{character}".into_bytes() }
}

// Returns the offset of the first escape at or after `from`, and the escape.
fn next_escape(text: [u8], from: Int) -> (Int, Escape)? {
  var at = from
  loop {
    at += try text[at..].find_in(escape_starts)
    if escape_at_start(text[at..]) is some(escape) { return (at, escape) }
    at += 1
  }
}

// Returns none if the text has no escapes.
pub fn undo(text: [u8]) -> List<u8>? {
  var plain = List<u8>(), done = 0
  while next_escape(text, done) is some((at, escape)) {
    plain.extend(text[done..at])
    plain.extend(escape.meaning)
    done = at + escape.size
  }

  if done == 0 { return none }
  plain.extend(text[done..])
  plain
}

// Returns the offset in `text` of what's at `offset` in `undo(text)`.
pub fn original_offset(text: [u8], offset: Int) -> Int {
  var done = 0, left = offset
  while next_escape(text, done) is some((at, escape)) and at - done <= left {
    left -= at - done
    if left < escape.meaning.size { return at }
    left -= escape.meaning.size
    done = at + escape.size
  }

  done + left
}
