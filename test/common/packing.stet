// Writes archives for the tests and the scripts. It shares no code with what opens them.
import crc
import cursor/low_bits { Writer }

// Writes one block in the fixed code. Its only matches are long runs of one byte.
pub fn deflated(bytes: [u8]) -> List<u8> {
  var bits = Writer.new(), at = 0
  bits.put(0b011, 3)
  while at < bytes.size {
    if at > 0 and bytes.slice(at, at + 258) is some(run) and run == bytes[at - 1..at + 257] {
      put_code(edit bits, 0b1100_0101, 8)
      put_code(edit bits, 0, 5)
      at += 258
    } else {
      byte = Int(bytes[at])
      if byte < 144 {
        put_code(edit bits, 48 + byte, 8)
      } else {
        put_code(edit bits, 256 + byte, 9)
      }

      at += 1
    }
  }

  put_code(edit bits, 0, 7)
  bits.finish()
}

// A Huffman code goes highest bit first.
pub fn put_code(edit bits: Writer, code: Int, length: Int) {
  for bit in reverse 0..length { bits.put((code >> bit) & 1, 1) }
}

pub fn gzipped(bytes: [u8]) -> List<u8> {
  var file: List<u8> = [0x1f, 0x8b, 8, 0, 0, 0, 0, 0, 0, 3]
  file.append(deflated(bytes))
  file.put_le32(crc.crc32(0, bytes))
  file.put_le32(u32(bytes.size))
  file
}

// An entry of a ZIP, which is deflated unless its method is 0. Flag 1 says that it's encrypted, and
// flag 8 that its sizes come after its data.
pub data Item { name: List<u8>, bytes: List<u8>, method: u16 = 8, flags: u16 = 0 }

pub fn item(name: [u8], bytes: [u8], method: u16 = 8, flags: u16 = 0) -> Item {
  Item { name, bytes, method, flags }
}

pub fn zipped(items: [Item]) -> List<u8> {
  var file = List<u8>(), records = List<u8>()
  for entry in items {
    packed = if entry.method == 0 { copy entry.bytes } else { deflated(entry.bytes) }
    sizes = sizes_of(entry.bytes, packed)
    records.append(record(entry, sizes, file.size))
    if (entry.flags & 8) == 0 {
      file.append(header(entry, sizes) + packed)
    } else {
      file.append(concat([header(entry, [0; 12]), packed, "PK\u{7}\u{8}", sizes]))
    }
  }

  with_directory(file, records, items.size)
}

// Every record of this ZIP leads to the same packed bytes.
pub fn overlapping(count: Int, bytes: [u8], packed: [u8]) -> List<u8> {
  (entry, sizes) = (item("a", bytes), sizes_of(bytes, packed))
  records = List.filled(count, record(entry, sizes, 0)).flat_map(it => it)
  with_directory(header(entry, sizes) + packed, records, count)
}

pub fn sizes_of(bytes: [u8], packed: [u8]) -> List<u8> {
  [crc.crc32(0, bytes), u32(packed.size), u32(bytes.size)].flat_map(n => copy n.le_bytes()[..])
}

pub fn header(entry: Item, sizes: [u8]) -> List<u8> {
  concat(["PK\u{3}\u{4}", shared_fields(entry, sizes), entry.name])
}

pub fn record(entry: Item, sizes: [u8], start: Int) -> List<u8> {
  concat([
    "PK\u{1}\u{2}\u{14}\0",
    shared_fields(entry, sizes),
    [u8(0); 10],
    u32(start).le_bytes(),
    entry.name,
  ])
}

fn shared_fields(entry: Item, sizes: [u8]) -> List<u8> {
  var fields = List<u8>()
  for field in [20, entry.flags, entry.method, 0, 33] { fields.put_le16(field) }
  fields.extend(sizes)
  for field in [u16(entry.name.size), 0] { fields.put_le16(field) }
  fields
}

pub fn with_directory(entries: [u8], records: [u8], count: Int) -> List<u8> {
  var file = concat([entries, records, "PK\u{5}\u{6}"])
  for field in [0, 0, u16(count), u16(count)] { file.put_le16(field) }
  for field in [records.size, entries.size] { file.put_le32(u32(field)) }
  file.put_le16(0)
  file
}
