// Unpacks a gzip file (RFC 1952).
import crc
import cursor { Cursor }
import ./inflate
import ./problems { Problem }

pub fn is_gzip(bytes: [u8]) -> Bool { bytes is [0x1f, 0x8b, 0x08, ..] }

// Adds each member to `out`, and returns how many other bytes follow the last. If it fails, `out`
// has what came out before that.
pub fn unpack(file: [u8], edit out: List<u8>, max_size: Size) -> Size {
  claim terminates
  claim never panics
  claim out.size <= max(max_size, (old out).size)

  var rest = file
  while is_gzip(rest) {
    decreases rest.size

    rest = read_member(rest, edit out, max_size) catch cursor.Error(_) { fail Problem.damaged }
  }

  rest.size
}

// Returns what follows the member.
fn read_member(file: [u8], edit out: List<u8>, max_size: Size) -> [u8] {
  start = out.size
  var input = after_header(file)
  _ = input.bytes(inflate.unpack(input.rest, edit out, max_size))
  checksum = input.le32()
  size = input.le32()
  if checksum != crc.crc32(0, out[start..]) or size != u32.wrap(out.size - start) {
    fail Problem.damaged
  }

  input.rest
}

// The flags of a member's header.
const has_checksum: u8 = 2
const has_extra: u8 = 4
const has_name: u8 = 8
const has_comment: u8 = 16
const reserved: u8 = 0xe0

fn after_header(file: [u8]) -> Cursor {
  var input = cursor.new(file)
  flags = input.bytes(10)[3]
  if (flags & reserved) != 0 { fail Problem.damaged }
  if (flags & has_extra) != 0 {
    size = input.le16()
    _ = input.bytes(size)
  }

  if (flags & has_name) != 0 { _ = input.bytes_until(0) }
  if (flags & has_comment) != 0 { _ = input.bytes_until(0) }
  if (flags & has_checksum) != 0 {
    expected = u16.wrap(crc.crc32(0, file[..input.position()]))
    if input.le16() != expected { fail Problem.damaged }
  }

  input
}
