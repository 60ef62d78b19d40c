import /test/common/packing { gzipped, item, overlapping, zipped }

// Returns the path of each entry that came out whole, with its text unless it's an archive.
fn listing(opened: Opened) -> List<Text> {
  opened.entries.map(entry => {
    path = entry.inside.map(number => opened.names[number].utf8_lossy()).join(">")
    if is_archive(entry.bytes) { path } else { "{path}={entry.bytes.utf8_lossy()}" }
  })
}

fn gzipped_over(times: Int, bytes: [u8]) -> List<u8> {
  if times == 0 { bytes } else { gzipped(gzipped_over(times - 1, bytes)) }
}

// Spoils a gzip's CRC.
fn spoiled(take file: List<u8>) -> List<u8> {
  file[file.size - 8] ^= 1
  file
}

test "only a file that starts as a ZIP or a gzip does is opened" {
  inner = each(zipped([item("a", "hello")]), gzipped("hello"))
  expect open(inner).entries.size == 1
  expect open(concat(["%PDF-", inner])) == Opened {}
  expect open(each("", "PK", "PK\u{5}\u{6}")) == Opened {}
  expect open([0x1f, 0x8b, 7]) == Opened {}
}

test "entries come in directory order, and an archive after all that's in it" {
  inner = zipped([item("c", "2"), item("d.gz", gzipped("3"))])
  opened = open(zipped([item("z", "1"), item("b.zip", inner), item("a", "4")]))
  expect listing(opened) == ["z=1", "b.zip>c=2", "b.zip>d.gz>=3", "b.zip>d.gz", "b.zip", "a=4"]
  expect opened.problem is none
}

test "the problem is the first at any depth, and the other entries are still opened" {
  locked = zipped([item("secret", "1", flags: 1)])
  opened = open(zipped([item("a", locked), item("b", "2", method: 12), item("c", "3")]))
  expect opened.problem == :encrypted and listing(opened) == ["a", "c=3"]
}

test "a gzip that other bytes follow is damaged, and one with a bad member isn't searched" {
  followed = open(concat([gzipped("hello"), "junk"]))
  expect followed.problem == :damaged and listing(followed) == ["=hello"]
  broken = open(gzipped("hello") + spoiled(gzipped("again")))
  expect broken.problem == :damaged and broken.entries.is_empty()
}

test "archives are opened four deep, and a fifth doesn't stop the entries after it" {
  expect open(gzipped_over(4, "hello")).problem is none
  opened = open(zipped([item("deep", gzipped_over(4, "hello")), item("next", "1")]))
  expect opened.problem == :too_large
  expect listing(opened) == ["deep>>>", "deep>>", "deep>", "deep", "next=1"]
}

test "the total of entries covers all depths, and those that can't be unpacked" {
  file = zipped([item("a", gzipped("1")), item("b", "2", flags: 1), item("c", "3")])
  expect listing(open(file, Totals { entries: 4 })) == ["a>=1", "a", "c=3"]
  expect listing(open(file, Totals { entries: 3 })) == ["a>=1", "a"]
  expect open(file, Totals { entries: 1 }).problem == :too_large
}

test "10,000 entries are opened, and no more" {
  count = each(10_000, 10_001)
  opened = open(zipped(List.filled(count, item("", ""))))
  expect opened.entries.size == 10_000 and (opened.problem == :too_large) == (count > 10_000)
}

test "the total of bytes covers all depths, and nothing is opened once it's passed" {
  inner = gzipped("hello")
  file = zipped([item("a", inner, each(0, 8)), item("b", "")])
  expect open(file, Totals { bytes: u32(inner.size + 5) }).problem is none
  opened = open(file, Totals { bytes: u32(inner.size + 4) })
  expect opened.problem == :too_large and listing(opened) == ["a"]
}

test "what came out of a damaged entry counts toward the total" {
  inner = spoiled(gzipped("hello"))
  file = zipped([item("a", inner), item("b", "1"), item("c", "2")])
  opened = open(file, Totals { bytes: u32(inner.size + 6) })
  expect opened.problem == :damaged and listing(opened) == ["a", "b=1"]
}

test "entries that overlap count each time" {
  file = overlapping(3, "hello", packing.deflated("hello"))
  expect listing(open(file)) == ["a=hello", "a=hello", "a=hello"]
  expect open(file, Totals { bytes: 14 }).problem == :too_large
}

test "a long stream that gives nothing isn't read again without end" {
  empty_blocks = List.filled(1_000, [0, 0, 0, 0xff, 0xff]).flat_map(it => it.map(n => u8(n)))
  opened = open(overlapping(50, "", empty_blocks + packing.deflated("")), Totals { bytes: 10_000 })
  expect opened.problem == :damaged and opened.entries.size == 3
}

test "no changed byte loses or alters an entry without a problem to say so" {
  inner = zipped([item("b", "OLD LOGO", flags: 8)])
  file = zipped([item("a.gz", gzipped("hello"), 0), item("b.zip", inner)])
  whole = open(file).entries
  change: u8 = each(1, 8, 0x80, 0xff)
  for at in 4..file.size {
    var changed = copy file
    changed[at] ^= change
    opened = open(changed)
    expect opened.problem is not none or opened.entries == whole
  }
}
