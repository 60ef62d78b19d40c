// Finds base64 copies of many files in one.
//
// A copy may begin at any byte of what was encoded, and nothing marks where the base64 itself
// begins. So this takes all of the text's base64 digits, and decodes them from each of the four
// places where a group could start. As RFC 2045 says to, it skips every other character, so line
// breaks and indentation don't hide a copy.
import ./exact

// To get the copy, decode the text from `offset` on, and drop the first `skip` bytes.
pub data Spot { offset: Int, skip: Int }

type Digit = u8 where it < 64

// This takes both the standard alphabet and the URL-safe one.
fn digit_of(character: u8) -> Digit? {
  match character {
    'A'..='Z' => character - 'A'
    'a'..='z' => character - 'a' + 26
    '0'..='9' => character - '0' + 52
    '+' | '-' => 62
    '/' | '_' => 63
    else => none
  }
}

// Each group of four digits holds three bytes.
fn decode(digits: [Digit]) -> List<u8> {
  List.filled_by(digits.size * 3 / 4, index => {
    at = index / 3 * 4 + index % 3
    (high, low) = (digits[at], digits[at + 1])
    match index % 3 {
      0 => high * 4 + low / 16
      1 => high % 16 * 16 + low / 4
      else => high % 4 * 64 + low
    }
  })
}

// Returns the offset in the text of the digit that has `count` others before it.
fn offset_of_digit(text: [u8], count: Int) -> Int {
  var seen = 0
  for offset, character in text {
    if digit_of(character) is none { continue }
    if seen == count { return offset }
    seen += 1
  }

  panic("a copy starts at one of the text's digits")
}

// Returns where each needle has a copy, or none if it has none.
pub fn find_each(text: [u8], needles: [List<u8>]) -> List<Spot?> {
  require needles.all(needle => not needle.is_empty())

  digits = text.filter_map(character => digit_of(character))
  var spots = List<Spot?>.filled(needles.size, none)
  for phase in 0..min(4, digits.size) {
    for i, found in exact.find_each(decode(digits[phase..]), needles) {
      if spots[i] is none and found is some(at) {
        spots[i] = Spot { offset: offset_of_digit(text, phase + at / 3 * 4), skip: at % 3 }
      }
    }
  }

  spots
}
