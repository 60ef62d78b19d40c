import codec

type Needle = List<u8> where it.size > 0

const logo = "<svg>the old logo, in \u{3c0} colours???>>></svg>"

fn find(text: [u8], needle: [u8]) -> Spot? { find_each(text, [copy needle])[0] }

// Reads a spot as a client would, with the library's decoder.
fn holds(text: [u8], spot: Spot, needle: [u8]) -> Bool {
  alphabet = "ABCDEFGHIJKLMNOPQRSTUVWXYZabcdefghijklmnopqrstuvwxyz0123456789+/-_"
  digits = text[spot.offset..].filter(character => alphabet.bytes.has(character)) + "AAA".bytes
  decoded = codec.from_base64(digits[..digits.size / 4 * 4]) else return false
  spot.skip is 0..=2 and decoded[spot.skip..].starts_with(needle)
}

test "a data URI's copy starts right after the comma" {
  expect find(`<img src="data:image/png;base64,` + codec.base64(logo) + `">`, logo)
    == Spot { offset: 32, skip: 0 }
}

test "a copy is found at every alignment, in either alphabet, with or without padding" {
  (before, inside, after) = (each(0..4), each(0..3), each(0..3))
  options = codec.Base64Options { url: each(false, true), padded: each(false, true) }
  payload = "x".repeat(3 + inside) + logo + "y".repeat(after)
  text = "Q".repeat(before) + codec.base64_with(payload, options)
  expect find(text, logo) == Spot { offset: before + 4, skip: inside }
}

test "a copy is found across wrapped and indented lines" {
  text = "Subject: hi\r\n\r\n" + codec.base64_wrapped("x" + logo, 8, each("\n", "\r\n", "\n\t  "))
  expect find(text, logo) == Spot { offset: 15, skip: 1 }
}

test "a file that differs in one bit isn't a copy" {
  var other = copy logo.bytes
  other[each(0, 20, logo.size - 1)] ^= each(1, 128)
  expect find(codec.base64(concat(["x".repeat(each(0..3)), other, "y"])), logo) is none
}

test "an encoded copy is found, whatever surrounds it" (
  needle: Needle,
  head: List<u8>,
  tail: List<u8>,
  before: List<u8>,
  after: List<u8>,
) {
  text = concat([before, codec.base64(concat([head, needle, tail])), after])
  expect find(text, needle) is some(spot) and holds(text, spot, needle)
}

test "a spot that's found in any text holds the needle" (text: List<u8>, byte: u8) {
  if find(text, [byte]) is some(spot) { expect holds(text, spot, [byte]) }
}
