// Writes archives for the tests and the scripts. It shares no code with what opens them.
import crc
import cursor/low_bits { Writer }

// Writes one block in the fixed code. Its only matches are long runs of one byte.
pub fn deflated(bytes: [u8]) -> List<u8> {
  var bits = Writer.new(), at = 0
  bits.put(0b011, 3)
  while at < bytes.size {
    if at > 0 and bytes.slice(at, at + 258) is some(run) and run == bytes[at - 1..at + 257] {
      put_code(edit bits, 0b1100_0101, 8)
      put_code(edit bits, 0, 5)
      at += 258
    } else {
      byte = Int(bytes[at])
      if byte < 144 {
        put_code(edit bits, 48 + byte, 8)
      } else {
        put_code(edit bits, 256 + byte, 9)
      }

      at += 1
    }
  }

  put_code(edit bits, 0, 7)
  bits.finish()
}

// A Huffman code goes highest bit first.
pub fn put_code(edit bits: Writer, code: Int, length: Int) {
  for bit in reverse 0..length { bits.put((code >> bit) & 1, 1) }
}

pub fn gzipped(bytes: [u8]) -> List<u8> {
  var file: List<u8> = [0x1f, 0x8b, 8, 0, 0, 0, 0, 0, 0, 3]
  file.append(deflated(bytes))
  file.put_le32(crc.crc32(0, bytes))
  file.put_le32(u32(bytes.size))
  file
}
