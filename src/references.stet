// Finds references to many names in one file.
//
// A reference is a name in any ASCII case that isn't part of a longer name. So "img/Logo.png?v=2"
// refers to logo.png, and "new-logo.png" and "logo.png.bak" don't. A link may have "+" for a space,
// so those two count as the same.

// Whether the name is at this offset, in any case and with pluses and spaces alike, and isn't part
// of a longer name.
pub spec fn is_reference_at(text: [u8], name: [u8], at: Int) -> Bool {
  is_whole_at(as_compared(text), as_compared(name), at)
}

spec fn as_compared(text: [u8]) -> [u8] {
  text.lower_ascii().map(byte => if byte == '+' { ' ' } else { byte })
}

// A dot only makes a name longer if more of a name lies beyond it, so that one can end a sentence.
spec fn is_whole_at(text: [u8], name: [u8], at: Int) -> Bool {
  end = at + name.size
  appears_at(text, name, at)
    and not is_in_name(text, at - 1)
    and not is_in_name(text, end)
    and not (text.get(at - 1) == some('.') and is_in_name(text, at - 2))
    and not (text.get(end) == some('.') and is_in_name(text, end + 1))
}

// The claims spell these out for themselves, so that they'd notice a slip in `extends_name`.
const name_bytes = "ABCDEFGHIJKLMNOPQRSTUVWXYZabcdefghijklmnopqrstuvwxyz0123456789-_"

spec fn is_in_name(text: [u8], at: Int) -> Bool {
  text.get(at) is some(byte) and name_bytes.bytes.has(byte)
}

// Returns the offset of each name's first reference, or none if it has none.
pub fn find_each(text: [u8], names: [List<u8>]) -> List<Int?> {
  claim result.size == names.size
  claim every i in 0..names.size {
    match result[i] {
      some(at) => is_reference_at(text, names[i], at)
      none => every at: Int { not is_reference_at(text, names[i], at) }
    }
  }

  folded = fold(text)
  names.map(name => find_whole(folded, fold(name)))
}

fn fold(text: [u8]) -> List<u8> {
  claim result == as_compared(text)

  text.map(byte => if byte == '+' { ' ' } else { byte.lower_ascii() })
}

fn find_whole(text: [u8], name: [u8]) -> Int? {
  claim match result {
    some(at) => is_whole_at(text, name, at)
    none => every at: Int { not is_whole_at(text, name, at) }
  }

  var from = 0
  while from <= text.size and text[from..].find_bytes(name) is some(ahead) {
    invariant from >= 0 and every earlier in 0..from { not is_whole_at(text, name, earlier) }

    at = from + ahead
    if stands_alone(text, at, at + name.size) { return at }
    from = at + 1
  }

  none
}

fn stands_alone(text: [u8], start: Int, end: Int) -> Bool {
  not extends_name(text.get(start - 1), text.get(start - 2))
    and not extends_name(text.get(end), text.get(end + 1))
}

fn extends_name(neighbor: u8?, beyond: u8?) -> Bool {
  is_name_byte(neighbor) or (neighbor == some('.') and is_name_byte(beyond))
}

fn is_name_byte(byte: u8?) -> Bool {
  claim result == (byte is some(it) and name_bytes.bytes.has(it))

  byte is some('a'..='z' | 'A'..='Z' | '0'..='9' | '-' | '_')
}
