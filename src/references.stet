// Finds references to many names in one file.
//
// A reference is a name in any ASCII case that isn't part of a longer name. So "img/Logo.png?v=2"
// refers to logo.png, and "new-logo.png" and "logo.png.bak" don't.
import ./exact

// Returns the offset of each name's first reference, or none if it has none.
pub fn find_each(text: [u8], names: [List<u8>]) -> List<Int?> {
  folded = text.lower_ascii()
  needles = names.map(name => name.lower_ascii())
  var offsets = List<Int?>()
  for i, first_copy in exact.find_each(folded, needles) {
    offsets.push(if first_copy is some(from) { find_whole(folded, needles[i], from) } else { none })
  }

  offsets
}

fn find_whole(text: [u8], name: [u8], from: Int) -> Int? {
  var at = from
  while at <= text.size {
    at += try text[at..].find_bytes(name)
    if stands_alone(text, at, at + name.size) { return at }
    at += 1
  }

  none
}

fn stands_alone(text: [u8], start: Int, end: Int) -> Bool {
  not extends_name(text.get(start - 1), text.get(start - 2))
    and not extends_name(text.get(end), text.get(end + 1))
}

// A dot only counts if more of a name lies beyond it, so that a name can end a sentence.
fn extends_name(neighbor: u8?, beyond: u8?) -> Bool {
  is_name_byte(neighbor) or (neighbor == some('.') and is_name_byte(beyond))
}

fn is_name_byte(byte: u8?) -> Bool { byte is some('a'..='z' | 'A'..='Z' | '0'..='9' | '-' | '_') }
