// The bytes of every file that has been uploaded, kept once however many assets share them. They're
// in the store, so that a download gets its bytes and its warning from the same moment.
import server/store
import ./labels { Digest }

const chunk_size = 64 << 10

pub type Contents { chunks: store.Table<(Digest, Int), List<u8>, store.OnDisk> = store.Table() }
pub Contents is store.Tables

pub fn Contents.new() -> Contents { Contents {} }

// The digest mustn't have been added before.
pub fn Contents.add(edit self, digest: Str, bytes: [u8]) {
  for index, chunk in bytes.chunks(chunk_size) { @chunks.insert((digest, index), chunk) }
}

pub fn Contents.get(self, digest: Str) -> List<u8> {
  var bytes = List<u8>()
  for row in @chunks.all().under(digest) { bytes.extend(row.value()) }
  bytes
}

test "a file reads back the same, wherever its last chunk ends" {
  size = each(0, 1, chunk_size - 1, chunk_size, chunk_size + 1, 12 * chunk_size)
  bytes = List.filled_by(size, i => u8(i % 251))
  var contents = Contents {}
  contents.add("a", bytes)
  contents.add("ab", "another file")
  expect contents.get("a") == bytes
}
