// Opens an archive and the archives in it, within limits that no crafted file gets around.
import ./gzip
import ./problems { Problem }
import ./zip

pub fn is_archive(bytes: [u8]) -> Bool {
  claim result == is_packed(bytes)

  zip.is_zip(bytes) or gzip.is_gzip(bytes)
}

const max_depth_of_archives = 4

// Both cover all depths.
pub data Totals { entries: u16 = 10_000, bytes: u32 = 128 << 20 }

// An entry that was unpacked whole. `inside` is the numbers of the entries to open, outermost
// first, and ends with its own. A name may take 64 KiB, so it isn't repeated for all that's in it.
pub data Entry { inside: List<Int>, bytes: List<u8> }

// `names` has each entry's name at its number. `entries` is in directory order, with an archive
// after all that's in it. `problem` is the first that was met.
pub data Opened { names: List<List<u8>> = [], entries: List<Entry> = [], problem: Problem? = none }

// What `open` gives for these bytes. The claims about the search take its word for that.
pub spec fn opened(file: [u8]) -> Opened {
  opaque

  claim if not is_packed(file) { result == Opened {} }

  // A spec's list may be of any size, but one that's passed to code has at most 2^48 items. No
  // stored file comes near that.
  if is_packed(file) and file.size <= 1 << 48 { open(file) } else { Opened {} }
}

pub spec fn is_packed(file: [u8]) -> Bool {
  file is [0x50, 0x4b, 0x03, 0x04, ..] | [0x1f, 0x8b, 0x08, ..]
}

// A file that isn't an archive has no entries and no problem.
pub fn open(file: [u8], totals: Totals = Totals {}) -> Opened {
  claim terminates
  claim never panics except ["deep recursion"]
  claim if not is_archive(file) { result == Opened {} }
  claim result.names.size <= totals.entries
  claim size_of(result.entries) <= totals.bytes

  var opener = Opener {
    max_entries: totals.entries,
    bytes_left: totals.bytes,
    packed_left: file.size + totals.bytes,
  }

  opener.open(file, [])
  opener.opened
}

// `packed_left` only runs out if a ZIP's entries overlap. Otherwise each could have the same long
// stream read again, and one that gives no bytes would never pass a total.
type Opener {
  opened: Opened = Opened {},
  max_entries: u16,
  bytes_left: Size,
  packed_left: Size,
  has_passed_total: Bool = false,
}

// Whether what has been added since `earlier` is within the limits, and was taken from what's left.
spec fn Opener.keeps_limits(self, earlier: Opener) -> Bool {
  @max_entries == earlier.max_entries
    and @opened.names.size <= max(earlier.opened.names.size, @max_entries)
    and size_of(@opened.entries) + @bytes_left
      <= size_of(earlier.opened.entries) + earlier.bytes_left
}

spec fn size_of(entries: [Entry]) -> Int { entries.sum(entry => entry.bytes.size) }

type Part = whole_gzip | listed(zip.Record)

fn Opener.open(edit self, file: [u8], inside: [Int]) {
  require inside.size <= max_depth_of_archives
  decreases max_depth_of_archives - inside.size
  claim is_archive(file) or @opened == old @opened
  claim @keeps_limits(old self)

  if not is_archive(file) { return }
  if inside.size == max_depth_of_archives { return @meet(:too_large) }
  for part in @parts_of(file) {
    invariant @keeps_limits(old self)

    if @opened.names.size >= @max_entries { @pass_total() }
    if @has_passed_total { return }
    path = inside + [@opened.names.size]
    @opened.names.push(if part is :listed(record) { record.name } else { [] })
    bytes = @unpack(file, part) else continue
    @open(bytes, path)
    @opened.entries.push(Entry { inside: path, bytes })
  }
}

fn Opener.parts_of(edit self, archive: [u8]) -> List<Part> {
  if gzip.is_gzip(archive) { return [:whole_gzip] }

  // One more than the total is enough to pass it.
  zip.Directory { records, problem } = zip.read_directory(archive, Int(@max_entries) + 1)
  if problem is some(met) { @meet(met) }
  records.map(record => Part.listed(record))
}

// Returns none if it can't be unpacked whole. What came out of it still counts.
fn Opener.unpack(edit self, archive: [u8], part: Part) -> List<u8>? {
  var bytes = List<u8>()
  is_whole = {
    @unpack_into(edit bytes, archive, part)
    true
  } catch problem {
    if problem is :too_large { @pass_total() } else { @meet(problem) }
    false
  }

  @bytes_left -= bytes.size
  if is_whole { bytes } else { none }
}

fn Opener.unpack_into(edit self, edit bytes: List<u8>, archive: [u8], part: Part) {
  match part {
    :whole_gzip => if gzip.unpack(archive, edit bytes, @bytes_left) > 0 { @meet(:damaged) }
    :listed(record) => {
      packed = record.packed_in(archive)
      @packed_left = Size.of(@packed_left - packed.bytes.size) else fail Problem.damaged
      packed.unpack(edit bytes, @bytes_left)
    }
  }
}

fn Opener.meet(edit self, problem: Problem) { @opened.problem = @opened.problem else problem }

fn Opener.pass_total(edit self) {
  @meet(:too_large)
  @has_passed_total = true
}
