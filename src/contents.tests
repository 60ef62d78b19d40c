import sim
import tasks

// Replaces or removes a file's first chunk, which only a test can do.
pub fn overwrite(edit contents: Contents, digest: Str, bytes: Str?) {
  match bytes {
    some(text) => contents.chunks.put((digest, 0), copy text.bytes)
    none => contents.chunks.remove((digest, 0))
  }
}

test "a file reads back the same, wherever its last chunk ends" {
  size = each(0, 1, chunk_size - 1, chunk_size, chunk_size + 1, 12 * chunk_size)
  bytes = List.filled_by(size, i => u8(i % 251))
  var contents = Contents {}
  contents.add("a", bytes)
  contents.add("ab", "another file")
  expect contents.get("a", size) == bytes
}

test "a file that has lost bytes isn't read as if it were whole" {
  sim.allow_panics(1)
  left = each(none, some("ab"))
  read = tasks.isolated(() => {
    var contents = Contents {}
    contents.add("a", "abc")
    overwrite(edit contents, "a", left)
    some(contents.get("a", 3))
  }) catch tasks.StopReport(_) {
    none
  }

  expect read is none
}
