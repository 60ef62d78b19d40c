import codec
import /test/common/packing { gzipped }

fn unpacked(file: [u8], max_size: Size = 100) -> (Text, Size) {
  var out = List<u8>()
  left = unpack(file, edit out, max_size)
  (out.utf8_lossy(), left)
}

// Its header has every optional field, and GNU gzip reads it.
fn sample() -> List<u8> {
  codec.from_base64("H4sIHwAAAAAAAwYAQUICAAB4bG9nby5zdmcAYSBjb21tZW50AE+q8/dxUfDxd/cHAODfY7AIAAAA")
    else panic("it's base64")
}

test "a header's optional fields are passed over" { expect unpacked(sample()) == ("OLD LOGO", 0) }

test "the members are joined, and the limit is on them all" {
  file = gzipped("OLD ") + gzipped("") + gzipped("LOGO")
  expect unpacked(file, 8) == ("OLD LOGO", 0)
  expect unpacked(file, 7) fails :too_large
}

test "other bytes after the last member are counted" {
  expect unpacked(concat([gzipped("hello"), each("junk", "\0\0\0\0")])) == ("hello", 4)
}

test "a member that's cut short is damaged, even after a sound one" {
  before = each(List<u8>(), gzipped("hello"))
  for size in 3..sample().size { expect unpacked(before + sample()[..size]) fails :damaged }
}

test "a wrong flag, header, CRC or size is damage" {
  var file = sample()
  file[each(3, 20, file.size - 8, file.size - 1)] ^= 0x80
  expect unpacked(file) fails :damaged

  var plain = gzipped("hello")
  plain[3] = 0x20
  expect unpacked(plain) fails :damaged
}
