import codec
import /test/common/packing { item, zipped }

// Returns the directory's problem, if it has one, and then each entry's text or its problem.
fn read(file: [u8], max_size: Size = 100) -> List<Text> {
  directory = read_directory(file, 100)
  var lines: List<Text> = if directory.problem is some(problem) { ["{problem}"] } else { [] }
  for record in directory.records {
    var out = List<u8>()
    record.packed_in(file).unpack(edit out, max_size) catch e {
      lines.push("{record.name.utf8_lossy()} is {e}")
      continue
    }

    lines.push("{record.name.utf8_lossy()}={out.utf8_lossy()}")
  }

  lines
}

fn two_entries(method: u16 = 8, flags: u16 = 0) -> List<u8> {
  zipped([item("a", "OLD LOGO", method, flags), item("b", "hello")])
}

fn offset_of(file: [u8], mark: Str) -> Int { file.find_bytes(mark) else panic("it has that mark") }

test "an entry may be stored or deflated, with its sizes before its data or after" {
  expect read(two_entries(each(0, 8), each(0, 8))) == ["a=OLD LOGO", "b=hello"]
}

test "entries may share a name" {
  expect read(zipped([item("a", "1"), item("a", "")])) == ["a=1", "a="]
}

// Python wrote these, to a file and to a pipe. The first entry's own sizes are in ZIP64's form, and
// the archive's comment starts as an end record does.
test "ZIP64's sizes and an odd comment don't matter if the directory is plain" {
  written = if each(false, true) {
    "UEsDBC0ACAAIAAAAIQAAAAAA//////////8BABQAYQEAEAAAAAAAAAAAAAAAAAAAAAAA8/dxUfDxd/cHAFBLBwjg"
      + "32OwCgAAAAAAAAAIAAAAAAAAAFBLAwQUAAgAAAAAACEAAAAAAAAAAAAAAAAAAQAAAGJoZWxsb1BLBwiGphA2BQAA"
      + "AAUAAABQSwECLQMtAAgACAAAACEA4N9jsAoAAAAIAAAAAQAAAAQAAAAAAAAAgAEAAAAAYW5vdGVQSwECFAMUAAgA"
      + "AAAAACEAhqYQNgUAAAAFAAAAAQAAAAAAAAAAAAAAgAFVAAAAYlBLBQYAAAAAAgACAGIAAACJAAAAGABQSwUGLS0t"
      + "LS0tLS0tLS0tLS0tLS0tLS0="
  } else {
    "UEsDBC0AAAAIAAAAIQDg32Ow//////////8BABQAYQEAEAAIAAAAAAAAAAoAAAAAAAAA8/dxUfDxd/cHAFBLAwQU"
      + "AAAAAAAAACEAhqYQNgUAAAAFAAAAAQAAAGJoZWxsb1BLAQItAy0AAAAIAAAAIQDg32OwCgAAAAgAAAABAAAABAAA"
      + "AAAAAACAAQAAAABhbm90ZVBLAQIUAxQAAAAAAAAAIQCGphA2BQAAAAUAAAABAAAAAAAAAAAAAACAAT0AAABiUEsF"
      + "BgAAAAACAAIAYgAAAGEAAAAYAFBLBQYtLS0tLS0tLS0tLS0tLS0tLS0tLQ=="
  }

  expect read(codec.from_base64(written) else panic("it's base64")) == ["a=OLD LOGO", "b=hello"]
}

test "an entry that needs a password or another method doesn't stop the next" {
  expect read(two_entries(each(0, 8, 99), 1)) == ["a is encrypted", "b=hello"]
  expect read(two_entries(each(9, 12))) == ["a is unsupported", "b=hello"]
}

test "a wrong method, CRC or size is damage, wherever it's written" {
  is_streamed = each(false, true)
  var file = two_entries(each(0, 8), if is_streamed { 8 } else { 0 })
  own = if is_streamed { offset_of(file, sizes_mark) + 4 } else { 14 }
  field = each(0, 4, 8)
  file[each(0, 8, own + field, offset_of(file, record_mark) + 16 + field)] ^= 1
  expect read(file) == ["a is damaged", "b=hello"]
}

test "what comes out is held to the limit, whatever size is declared" {
  var file = two_entries(each(0, 8))
  expect read(file, 8) == ["a=OLD LOGO", "b=hello"]
  file.store_le32(offset_of(file, record_mark) + 24, each(1, 8))
  expect read(file, 7) == ["a is too_large", "b=hello"]
}

test "an archive that's cut short anywhere is damaged" {
  file = two_entries()
  for size in 4..file.size { expect read(file[..size]) == ["damaged"] }
}

test "a directory that isn't as its end says is damaged, and its entries are still read" {
  var file = two_entries()
  end = offset_of(file, end_mark)
  match each(0..5) {
    0 => file.extend("junk")
    1 => for at in [end + 8, end + 10] { file[at] = 1 }
    2 => file[end + 12] -= 47
    3 => file[end + 4] = 1
    else => {
      // The comment is the sound end of an empty directory.
      file[end + 20] = 22
      file = packing.with_directory(file, [], 0)
    }
  }

  expect read(file) == ["damaged", "a=OLD LOGO", "b=hello"]
}

test "a second archive can't hide behind one of the same shape" {
  expect read(zipped([item("a", "NEW LOGO")]) + zipped([item("a", "OLD LOGO")]))[0] == "damaged"
}

test "an entry or a directory that needs ZIP64 is unsupported" {
  var file = two_entries()
  file.store_le32(offset_of(file, record_mark) + each(20, 24, 42), in_zip64)
  expect read(file) == ["a is unsupported", "b=hello"]
  file.store_le32(offset_of(file, end_mark) + each(8, 12, 16), in_zip64)
  expect read(file)[0] == "unsupported"
}

test "ZIP64's end record is passed over only if it says the same as the plain one" {
  plain = two_entries()
  (start, end) = (offset_of(plain, record_mark), offset_of(plain, end_mark))
  count = each(2, 3)
  var file = concat([plain[..end], zip64_end_mark])
  for field in [44, 45].map(n => u64(n)) { file.put_le64(field) }
  file.put_le32(0)
  for field in [count, count, end - start, start] { file.put_le64(u64(field)) }
  file.extend(concat([zip64_locator_mark, [u8(0); 4], u64(end).le_bytes(), u32(1).le_bytes()]))
  file.extend(plain[end..])
  expected: List<Text> = if count == 2 { ["a=OLD LOGO", "b=hello"] } else { ["unsupported"] }
  expect read(file) == expected
}
