// Reads a ZIP's central directory and unpacks its entries (PKWARE's APPNOTE.TXT), without ZIP64.
import crc
import cursor { Cursor }
import ./inflate
import ./problems { Problem }

const header_mark = "PK\u{3}\u{4}"
const record_mark = "PK\u{1}\u{2}"
const sizes_mark = "PK\u{7}\u{8}"
const end_mark = "PK\u{5}\u{6}"
const zip64_end_mark = "PK\u{6}\u{6}"
const zip64_locator_mark = "PK\u{6}\u{7}"

// A field that's all ones has its real value in ZIP64's records.
const in_zip64: u32 = 0xffff_ffff

pub fn is_zip(bytes: [u8]) -> Bool { bytes.starts_with(header_mark) }

// What an entry's own header and its record in the directory both say.
data Details { flags: u16, method: u16, checksum: u32, packed_size: u32, size: u32 }

// Two of the flags, and the two methods that can be unpacked.
const is_encrypted: u16 = 1
const has_sizes_after: u16 = 8
const stored_method = 0
const deflated_method = 8

fn read_details(edit input: Cursor) -> Details {
  (flags, method, _time) = (input.le16(), input.le16(), input.le32())
  Details { flags, method, checksum: input.le32(), packed_size: input.le32(), size: input.le32() }
}

// An entry as the directory has it. `start` is the offset of its own header.
pub type Record { pub readonly name: List<u8>, details: Details, start: u32 }

// Before its details, a record has its mark, the version that wrote it and the one needed to read
// it. An entry's own header has its mark and the second of those.
const record_lead_size = 8
const header_lead_size = 6

fn read_record(edit input: Cursor) -> Record {
  if not input.bytes(record_lead_size).starts_with(record_mark) { fail Problem.damaged }
  details = read_details(edit input)
  (name_size, extra_size, comment_size) = (input.le16(), input.le16(), input.le16())
  _ = input.bytes(8)  // These are the entry's disk number and its attributes.
  start = input.le32()
  name = input.bytes(name_size)
  _ = input.bytes(Int(extra_size) + comment_size)
  Record { name, details, start }
}

// The records that could be read, and why the directory isn't sound, if it isn't.
pub data Directory { records: List<Record> = [], problem: Problem? }

// This stops once it has `max_records`, and then says nothing of the rest.
pub fn read_directory(file: [u8], max_records: Size) -> Directory {
  claim terminates
  claim never panics

  // The archive's comment comes last, and may hold what looks like another end.
  ends = ends_in(file)
  sound = ends.filter(end => end.is_sound)
  end = sound.first() else ends.last() else return Directory { problem: :damaged }
  if end.needs_zip64 { return Directory { problem: :unsupported } }
  var input = cursor.new(file.slice(end.start, end.at) else [])
  var records = List<Record>(), problem: Problem? = if sound.size == 1 { none } else { :damaged }
  while not input.is_at_end() {
    decreases max_records - records.size

    if records.size == max_records { return Directory { records, problem } }
    record = read_record(edit input) catch _ { return Directory { records, problem: :damaged } }
    records.push(record)
  }

  if records.size != end.count {
    problem = problem else if end.count == 0xffff { :unsupported } else { :damaged }
  }

  Directory { records, problem }
}

// What an end record says of the directory, which goes from `start` up to `at`. It's sound if the
// directory is as long as it says, on the only disk, and nothing but the comment follows.
data End { start: u32, at: Int, count: u16, is_sound: Bool, needs_zip64: Bool }

const end_size = 22
const max_comment_size = 0xffff
const zip64_locator_size = 20

fn ends_in(file: [u8]) -> List<End> {
  var ends = List<End>()
  for at in max(file.size - end_size - max_comment_size, 0)..=file.size - end_size {
    if file[at..].starts_with(end_mark) { ends.push(read_end(file, at)) }
  }

  ends
}

fn read_end(file: [u8], at: Size) -> End {
  require at + end_size <= file.size

  // These fields follow the mark, and the archive's comment follows them.
  disk_numbers = file.load_le32(at + 4)  // This disk's and the directory's take two bytes each.
  count_on_disk = file.load_le16(at + 8)
  count = file.load_le16(at + 10)
  size = file.load_le32(at + 12)
  start = file.load_le32(at + 16)
  comment_size = file.load_le16(at + 20)
  var end = End { start, at, count, is_sound: false, needs_zip64: max(size, start) == in_zip64 }

  // Some writers add ZIP64's end record even if it says just the same. It follows the directory.
  if file.slice(at - zip64_locator_size, at) is some(locator)
      and locator.starts_with(zip64_locator_mark) {
    end.at = Int(start) + size
    record = file.slice(end.at, at) else []

    // The locator has that record's offset at 8. The record has the count, size and start from 32.
    end.needs_zip64 = not record.starts_with(zip64_end_mark)
      or locator.le64(8) != u64(end.at)
      or (record.le64(32), record.le64(40), record.le64(48)) != (u64(count), u64(size), u64(start))
  }

  end.is_sound = Int(start) + size == end.at
    and disk_numbers == 0
    and count_on_disk == count
    and at + end_size + comment_size == file.size
  end
}

// An entry's bytes as they're packed, with what its own header says and all that follows them.
pub type Packed { pub readonly bytes: [u8], listed: Details, own: Details, after: [u8] }

pub fn Record.packed_in(self, file: [u8]) -> Packed {
  from file

  claim never panics

  listed = @details
  if (listed.flags & is_encrypted) != 0 { fail Problem.encrypted }
  if not [stored_method, deflated_method].has(listed.method) { fail Problem.unsupported }
  if [listed.packed_size, listed.size, @start].has(in_zip64) { fail Problem.unsupported }
  var input = cursor.new(file.slice(@start, file.size) else [])
  {
    if not input.bytes(header_lead_size).starts_with(header_mark) { fail Problem.damaged }
    own = read_details(edit input)
    if (own.flags & is_encrypted) != 0 { fail Problem.encrypted }
    (name_size, extra_size) = (input.le16(), input.le16())
    _ = input.bytes(Int(name_size) + extra_size)
    Packed { bytes: input.bytes(listed.packed_size), listed, own, after: input.rest }
  } catch cursor.Error(_) {
    fail Problem.damaged
  }
}

// Fills `out` with the entry, whatever size it declares. If it fails, `out` has what came out
// before that.
pub fn Packed.unpack(self, edit out: List<u8>, max_size: Size) {
  require out.is_empty()
  claim terminates
  claim never panics
  claim out.size <= max_size
  claim if succeeds {
    out.size == @listed.size and crc.crc32(0, out) == @listed.checksum
  }

  if @listed.method == stored_method {
    if @bytes.size > max_size { fail Problem.too_large }
    out.extend(@bytes)
  } else if inflate.unpack(@bytes, edit out, max_size) != @bytes.size {
    fail Problem.damaged
  }

  is_as_listed = out.size == @listed.size and crc.crc32(0, out) == @listed.checksum
  if not is_as_listed or not @agrees_with_directory() { fail Problem.damaged }
}

fn Packed.agrees_with_directory(self) -> Bool {
  if @own.method != @listed.method { return false }
  if (@own.flags & has_sizes_after) != 0 {
    return @listed.is_repeated_in(@after)
      or @listed.is_repeated_in(@after.strip_prefix(sizes_mark) else [])
  }

  @own.checksum == @listed.checksum
    and [@listed.packed_size, in_zip64].has(@own.packed_size)
    and [@listed.size, in_zip64].has(@own.size)
}

// A streaming writer gives the CRC and the sizes after the data, in four bytes each or in eight.
fn Details.is_repeated_in(self, bytes: [u8]) -> Bool {
  bytes.le32(0) == @checksum
    and ((bytes.le32(4) == @packed_size and bytes.le32(8) == @size)
      or (bytes.le64(4) == u64(@packed_size) and bytes.le64(12) == u64(@size)))
}
