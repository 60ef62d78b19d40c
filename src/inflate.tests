import codec
import cursor/low_bits { Writer }
import /test/common/packing { deflated, put_code }

fn unpacked(packed: [u8], max_size: Size = 1 << 20) -> List<u8> {
  var out = List<u8>()
  used = unpack(packed, edit out, max_size)
  expect used == packed.size
  out
}

fn from_base64(text: Str) -> List<u8> { codec.from_base64(text) else panic("it's base64") }

// zlib wrote these four: a stored block, one in the fixed code, and two with codes of their own.
fn sample(number: Int) -> (List<u8>, Text) {
  match number {
    0 => (from_base64("AQUA+v9oZWxsbw=="), "hello")
    1 => (from_base64("8/dxUfDxd/fXUfDHYAEA"), "OLD LOGO, OLD LOGO, OLD LOGO")
    2 => {
      packed = "XZIxDkMxCEOvwgmiAAlJjlOpHTq2Ve9f/CfcMQjZzyZdPq/v7f24y/MjvYnWtzax+h5NvL5Pk0H70WTW"
        + "gc0mUQeeG4skU2PXQaTJqYOdFNrJpgOUSQ1bBKsjldSZL92UkU8SKUODWoNzYIvAbUOL0N3geDgvOiT6AXoj+jGw"
        + "xVXv1DKin5aORvRzJZcRfYDeiD6uLaJflxbRr8uRqweXE/0BvRP9QUbn7juqcC6/ozHn9hXF+uRTIoEHz3Ampwjq"
        + "uKbvv5vDl0LoxN/4AQ=="
      (from_base64(packed), List.filled_by(40, i => "{i} squared is {i * i}. ").join(""))
    }
    else => {
      packed = "7d23TUNRAADAVZiACRDSd845d248AA1iexpLIIHAmB9euFvkiqLoXY0/W3yx/d7pB93fjG4yv93mj473"
        + "6Nxt+D+zEqzLcihVu3yDikyrtKrcvh6tGvXrNmnEsjm7hhUh6AVjHJZFgLahOgWtG75RJOYx2UTnGKdOxIaxmyVh"
        + "nY5DYtopGiRrmrZVBva5aGWln59JppY522Xv6XJ+eTi/nt+eHwEAAAAAAAAAAAAAAAAAAAAAAAAAAAAAAAAAAAAA"
        + "AACuPib0dw=="
      runs = List.filled_by(52, i => "{Char(u8(65 + i * 5 % 26))}".repeat(3 + i * 5)).join("")
      (from_base64(packed), "{runs}<far away>{".".repeat(32_000)}<far away>")
    }
  }
}

test "what zlib packed is unpacked, up to the last byte that's allowed" {
  (packed, text) = sample(each(0..4))
  expect unpacked(packed, text.size) == text.bytes
  expect unpacked(packed, text.size - 1) fails :too_large
}

test "a stream that's cut short anywhere is damaged" {
  (packed, _) = sample(each(0..4))
  for size in 0..packed.size { expect unpacked(packed[..size]) fails :damaged }
}

test "any bytes come back, and what follows their stream is left" (bytes: List<u8>, run: u16) {
  whole = bytes + List.filled(run, u8(7)) + bytes
  var out = copy "before".bytes
  expect unpack(deflated(whole) + bytes, edit out, 1 << 20) == deflated(whole).size
  expect out == "before".bytes + whole
}

test "no flipped bit makes it panic or pass the limit" {
  (packed, _) = sample(each(0..4))
  for bit in 0..packed.size * 8 {
    var flipped = copy packed, out = List<u8>()
    flipped[bit / 8] ^= u8(1 << (bit % 8))
    _ = unpack(flipped, edit out, 1_000) catch _ { 0 }
    expect out.size <= 1_000
  }
}

test "a match can't reach into an earlier stream" {
  var bits = Writer.new(), out = copy "before".bytes
  bits.put(0b011, 3)
  for (code, length) in [(1, 7), (0, 5), (0, 7)] { put_code(edit bits, code, length) }
  expect unpack(bits.finish(), edit out, 100) fails :damaged
}

test "a block of the reserved kind, or with a wrong length, is damaged" {
  expect unpacked([0b111]) fails :damaged
  expect unpacked([1, 0, 0, 0xff, 0xfe]) fails :damaged
  expect unpacked([1, 0, 0, 0xff, 0xff]) == []
}

test "a code can't have too many symbols, or leave room for more unless it has just one" {
  expect [Code([1, 2, 2]), Code([0, 1]), Code([0, 0])].all(code => code.is_usable())
  expect not [Code([1, 1, 2]), Code([1, 2]), Code([2])].any(code => code.is_usable())
}
