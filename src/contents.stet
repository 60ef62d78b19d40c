// The bytes of every file that has been uploaded, kept once however many assets share them. They're
// in the store, so that a download gets its bytes and its warning from the same moment.
import server/store
import ./labels { Digest }

const chunk_size = 64 << 10

pub type Contents { chunks: store.Table<(Digest, Int), List<u8>, store.OnDisk> = store.Table() }
pub Contents is store.Tables

pub fn Contents.new() -> Contents { Contents {} }

// The bytes of the file that has this digest and size.
pub spec fn Contents.bytes(self, digest: Text, size: Size) -> [u8] {
  claim result.size == size

  range_list(0, size).map(at => @chunks.row((digest, at / chunk_size))?.get(at % chunk_size) else 0)
}

// Whether this file is stored just as it was.
pub spec fn Contents.keeps(self, earlier: Contents, digest: Text) -> Bool {
  every index: Int {
    @chunks.row((digest, index)) == earlier.chunks.row((digest, index))
  }
}

// The digest mustn't have been added before.
pub fn Contents.add(edit self, digest: Text, bytes: [u8]) {
  claim @bytes(digest, bytes.size) == bytes
  claim every other: Text { other == digest or @keeps(old self, other) }

  for index in 0..chunk_count(bytes.size) {
    start = index * chunk_size
    @chunks.insert((digest, index), bytes[start..min(start + chunk_size, bytes.size)])
  }
}

// A file that has lost some of its bytes is never served or searched as if it were whole.
pub fn Contents.get(self, digest: Text, size: Size) -> List<u8> {
  claim result == @bytes(digest, size)

  var bytes = List<u8>()
  for index in 0..chunk_count(size) {
    invariant bytes.size == min(index * chunk_size, size)
    invariant bytes == @bytes(digest, size)[..bytes.size]

    chunk = @chunks.get((digest, index)) else panic("a file has all of its chunks")
    if chunk.size != min(chunk_size, size - bytes.size) { panic("a chunk has all of its bytes") }
    bytes.extend(chunk)
  }

  bytes
}

// These two are for the rules of a change.
pub inline fn Contents.has_only_grown(self, before: Contents) -> Bool {
  @chunks.all_old_rows(before.chunks, _ => false)
}

pub fn Contents.is_whole(self, digest: Text, size: Size) -> Bool {
  for index in 0..chunk_count(size) {
    expected = min(chunk_size, size - index * chunk_size)
    if @chunks.read((digest, index), chunk => chunk.size) != some(expected) { return false }
  }

  true
}

fn chunk_count(size: Size) -> Size { size.ceil_div(chunk_size) }
