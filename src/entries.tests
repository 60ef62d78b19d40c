import codec
import /test/common/packing { gzipped, item, zipped }

// Returns each finding's form, offset and the names of the entries that it's inside.
fn find(file: [u8]) -> List<(Form, Int, Text)> {
  var wanted = Wanted.new()
  wanted.add_file("empty", [])
  wanted.add_file("logo", copy "OLD LOGO".bytes)
  wanted.add_name("logo.svg")
  opened = archives.open(file)
  find_in(wanted, file, opened.entries).map(finding => {
    names = finding.inside.map(number => "/" + opened.names[number].utf8_lossy())
    (finding.form, finding.offset, names.join(""))
  })
}

test "a copy may fill an entry, but not the file itself, and an empty one is no copy" {
  expect find(zipped([item("a", ""), item("b", "OLD LOGO", each(0, 8))])) == [(:exact, 0, "/b")]
  expect find("OLD LOGO").is_empty()
}

test "each kind is found in the first entry that has it, even if it's escaped there" {
  file = zipped([
    item("z", "See logo%2Esvg"),
    item("y", gzipped("logo.svg,{codec.base64("-OLD LOGO")}")),
    item("x", "{codec.base64("OLD LOGO")},OLD LOGO"),
  ])

  expect find(file) == [(:reference, 4, "/z"), (:base64(1), 9, "/y/"), (:exact, 13, "/x")]
}

test "an archive's own bytes are searched, after all of its entries" {
  inner = zipped([item("a/logo.svg", "hello")])
  expect find(inner) == [(:reference, 32, "")]
  expect find(zipped([item("logo.svg", inner), item("b", "logo.svg")]))
    == [(:reference, 32, "/logo.svg")]
  expect find(zipped([item("a/logo.svg", "hello"), item("b", "logo.svg")]))
    == [(:reference, 0, "/b")]
}

test "a copy isn't pieced together from two entries" {
  expect find(zipped([item("a", "OLD "), item("b", "LOGO")])).is_empty()
}
