test "the escapes of URLs, XML and JSON are undone" {
  expect undo("Old%20Logo%2f%C3%a9") == some(copy "Old Logo/é".bytes)
  expect undo("R&amp;D&#10;&#xA;&#233;") == some(copy "R&D\n\né".bytes)
  expect undo(`a\r\nb\u002B\\n`) == some(copy "a\r\nb+\\n".bytes)
  expect undo(`&lt;a b=\"c\"\/&gt;`) == some(copy `<a b="c"/>`.bytes)
}

test "a mail's soft line break is dropped" {
  expect undo("a=\nb=\r\nc==\n\n") == some(copy "abc=\n".bytes)
  expect undo(each("=", "=3D", "=\r", "= \n", "=\r\r\n")) is none
}

test "escapes are undone once, all kinds together" {
  expect undo(`%2520&amp;lt;%26gt;\\"%3D\n`) == some(copy "%20&lt;&gt;\\\"=\n".bytes)
  expect undo("%2=\n0&l=\nt;") == some(copy "%20&lt;".bytes)
}

test "what only looks like an escape is left alone" {
  text =
    each("", "100%", "%2", "%zz", "%+1", "&#", "&#;", "&#x;", "&#9999999;", `\u12`, `\ud800`, "&")
  expect undo(text) is none
}

type Piece = letter | percent | entity | wide | pair | stray | wrap

table spell(piece: Piece) -> (Str, Str) {
  :letter  => ("z", "z")
  :percent => ("%41", "A")
  :entity  => ("&#10;", "\n")
  :wide    => (`\u00e9`, "é")
  :pair    => (`\ud83d\ude80`, "🚀")
  :stray   => ("%", "%")
  :wrap    => ("=\r\n", "")
}

test "each offset leads back to where its piece is written" (pieces: List<Piece>) {
  text = pieces.map(piece => spell(piece).0).join("")
  var written = 0, plain = ""
  for piece in pieces {
    if piece is not :wrap { expect original_offset(text, plain.size) == written }
    written += spell(piece).0.size
    plain.add(spell(piece).1)
  }

  expect (undo(text) else copy text.bytes) == plain.bytes
}

test "any bytes can be read" (text: List<u8>) {
  if undo(text) is some(plain) { expect original_offset(text, plain.size) == text.size }
}

// Writes a character as JSON does: one escape for each of its units in UTF-16.
fn in_json(code: Int) -> Text {
  units: List<Int> = if code <= 0xffff {
    [code]
  } else {
    [0xd7c0 + (code >> 10), 0xdc00 + (code & 0x3ff)]
  }

  units.map(unit => `\u` + unit.hex(4)).join("")
}

fn expect_reads_back(character: Char) {
  (text, code) = ("{character}", Int(character))
  in_url = text.bytes.map(byte => "%{Int(byte).hex(2)}").join("")
  in_capitals = in_json(code).upper_ascii().replace("U", "u")
  for escaped in [in_url, "&#{code};", "&#x{code.hex(8)};", in_json(code), in_capitals] {
    expect undo(escaped) == some(copy text.bytes)
  }
}

test "every character reads back from each way of escaping it" (character: Char) {
  expect_reads_back(character)
}

test "so do those at each end of the ranges that JSON writes differently" {
  expect_reads_back(each('\u{d7ff}', '\u{e000}', '\u{ffff}', '\u{10000}', '\u{10ffff}'))
}

test "half of a pair is left alone, and doesn't hide what follows it" {
  expect undo(each(`\ude80\ud83d`, `\ud83d \ude80`, `\ud83d\ude8`, `\ud83d\Ude80`)) is none
  expect undo(`\ud83d\u0041`) == some(copy `\ud83dA`.bytes)
  expect undo(`\ud83d\ue000`) == some(copy "\\ud83d\u{e000}".bytes)
  expect undo(`\ud83d\ud83d\ude80\ude80`) == some(copy `\ud83d🚀\ude80`.bytes)
}
