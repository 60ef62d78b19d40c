// The texts that identify assets, departments and files.
import codec
import sha256
import unicode

// An asset's file name, which is also what other files refer to it by.
pub type Name = Text
  where is_label(it) and not it.has('/') and not it.has('\\'),
    "must be a file name of 1 to 255 bytes"

pub type Department = Text where is_label(it), "must be a line of 1 to 255 bytes"

fn is_label(text: Str) -> Bool {
  1 <= text.size <= 255
    and unicode.trim(text) == text
    and not text.char_list().any(c => c.is_unsafe_to_print())
}

// The SHA-256 of a file's bytes, in hex.
pub type Digest = Text

// A digest that a client sends.
pub type SentDigest = Text
  where it.size == 64 and it.bytes.all(c => c is '0'..='9' | 'a'..='f'),
    "must be 64 hex digits in lower case"

pub fn digest_of(bytes: [u8]) -> Digest { codec.hex(sha256.sha256(bytes)) }

expect ["logo.png", "Old Logo (1).png", "é@2x"].all(name => Name.of(name) is not none)
expect ["", " logo.png", "a/b", "a\\b", "a\nb"].all(name => Name.of(name) is none)
expect Name.of("a".repeat(255)) is not none and Name.of("a".repeat(256)) is none
