// Finds base64 copies of many files in one.
//
// A copy may begin at any byte of what was encoded, and nothing marks where the base64 itself
// begins. So this takes all of the text's base64 digits, and decodes them from each of the four
// places where a group could start. As RFC 2045 says to, it skips every other character, so line
// breaks and indentation don't hide a copy.
import ./exact

// To get the copy, decode the text from `offset` on, and drop the first `skip` bytes.
pub data Spot { offset: Int, skip: Int }

type Digit = u8 where it < 64

// This takes both the standard alphabet and the URL-safe one.
fn digit_of(character: u8) -> Digit? {
  claim match result {
    some(digit) => standard_alphabet[digit] == character or url_alphabet[digit] == character
    none => not standard_alphabet.bytes.has(character) and not url_alphabet.bytes.has(character)
  }

  match character {
    'A'..='Z' => character - 'A'
    'a'..='z' => character - 'a' + 26
    '0'..='9' => character - '0' + 52
    '+' | '-' => 62
    '/' | '_' => 63
    else => none
  }
}

const standard_alphabet = "ABCDEFGHIJKLMNOPQRSTUVWXYZabcdefghijklmnopqrstuvwxyz0123456789+/"
const url_alphabet = "ABCDEFGHIJKLMNOPQRSTUVWXYZabcdefghijklmnopqrstuvwxyz0123456789-_"

spec fn digits_in(text: [u8]) -> [Digit] { text.filter_map(character => digit_of(character)) }

// Reads the digits as a string of bits, six to each, and returns the eight that start at `bit`.
// That's always an even bit, so they lie within two digits.
spec fn byte_at(digits: [Digit], bit: Int) -> Int {
  twelve_bits = (digits.get(bit / 6) else 0) * 64 + (digits.get(bit / 6 + 1) else 0)
  match bit % 6 {
    0 => twelve_bits / 16
    2 => twelve_bits / 4 % 256
    else => twelve_bits % 256
  }
}

// Whether decoding from the digit `first` on gives the needle, after `skip` other bytes.
spec fn encodes(digits: [Digit], first: Int, skip: Int, needle: [u8]) -> Bool {
  first >= 0
    and 0 <= skip <= 2
    and first * 6 + (skip + needle.size) * 8 <= digits.size * 6
    and every k in 0..needle.size { byte_at(digits, first * 6 + (skip + k) * 8) == needle[k] }
}

pub spec fn is_copy_at(text: [u8], needle: [u8], offset: Int, skip: Int) -> Bool {
  0 <= offset < text.size
    and digit_of(text[offset]) is not none
    and encodes(digits_in(text), digits_in(text[..offset]).size, skip, needle)
}

pub spec fn has_no_copy(text: [u8], needle: [u8]) -> Bool {
  every first: Int, skip: Int { not encodes(digits_in(text), first, skip, needle) }
}

// Decodes from the digit `phase` on. Each group of four digits holds three bytes.
fn decode(digits: [Digit], phase: Size) -> List<u8> {
  require phase <= digits.size
  claim result.size == (digits.size - phase) * 3 / 4
  claim every index in 0..result.size { result[index] == byte_at(digits, phase * 6 + index * 8) }

  List.filled_by((digits.size - phase) * 3 / 4, index => {
    at = phase + index / 3 * 4 + index % 3
    (high, low) = (digits[at], digits[at + 1])
    match index % 3 {
      0 => high * 4 + low / 16
      1 => high % 16 * 16 + low / 4
      else => high % 4 * 64 + low
    }
  })
}

// Returns the offset in the text of the digit that has `count` others before it.
fn offset_of_digit(text: [u8], count: Int) -> Int {
  claim 0 <= result < text.size and digit_of(text[result]) is not none
  claim digits_in(text[..result]).size == count

  var seen = 0
  for offset, character in text {
    invariant seen == digits_in(text[..offset]).size

    if digit_of(character) is none { continue }
    if seen == count { return offset }
    seen += 1
  }

  panic("a copy starts at one of the text's digits")
}

// Returns where each needle has a copy, or none if it has none.
pub fn find_each(text: [u8], needles: [List<u8>]) -> List<Spot?> {
  require needles.all(needle => not needle.is_empty())
  claim result.size == needles.size
  claim every i in 0..needles.size {
    match result[i] {
      some(spot) => is_copy_at(text, needles[i], spot.offset, spot.skip)
      none => has_no_copy(text, needles[i])
    }
  }

  digits = text.filter_map(character => digit_of(character))
  var spots = List<Spot?>.filled(needles.size, none)
  for phase in 0..min(4, digits.size) {
    invariant spots.size == needles.size
    invariant every i in 0..needles.size {
      match spots[i] {
        some(spot) => is_copy_at(text, needles[i], spot.offset, spot.skip)
        none => misses_phases(digits, phase, needles[i])
      }
    }

    decoded = decode(digits, phase)
    found = exact.find_each(decoded, needles)
    spots = List.filled_by(needles.size, i => {
      if spots[i] is some(earlier) { return earlier }
      proof phase_is_searched(digits, phase, decoded, needles[i], found[i])
      at = try found[i]
      Spot { offset: offset_of_digit(text, phase + at / 3 * 4), skip: at % 3 }
    })
  }

  spots
}

// Whether no copy starts in a group of the first `count` phases.
spec fn misses_phases(digits: [Digit], count: Int, needle: [u8]) -> Bool {
  every first: Int, skip: Int {
    if first % 4 < count { not encodes(digits, first, skip, needle) }
  }
}

// A copy in one phase's bytes is a copy in one of that phase's groups, and the other way round.
proof fn phase_is_searched(digits: [Digit], phase: Int, decoded: [u8], needle: [u8], found: Int?) {
  require 0 <= phase < 4 and phase <= digits.size and decoded.size == (digits.size - phase) * 3 / 4
  require every index in 0..decoded.size {
    decoded[index] == byte_at(digits, phase * 6 + index * 8)
  }

  require match found {
    some(at) => appears_at(decoded, needle, at)
    none => every at: Int { not appears_at(decoded, needle, at) }
  }

  require misses_phases(digits, phase, needle)
  claim match found {
    some(at) => encodes(digits, phase + at / 3 * 4, at % 3, needle)
    none => misses_phases(digits, phase + 1, needle)
  }

  if found is none {
    prove every first: Int, skip: Int {
      if first % 4 == phase { not encodes(digits, first, skip, needle) }
    } by {
      prove not appears_at(decoded, needle, first / 4 * 3 + skip)
    }
  }
}
