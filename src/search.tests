import codec

const logo = "<svg>the old logo???>>></svg>"

fn find(text: Str) -> List<Finding> {
  var wanted = Wanted.new()
  wanted.add_file("empty", [])
  wanted.add_file("logo", copy logo.bytes)
  wanted.add_name("Old Logo.svg")
  wanted.find_in(text)
}

test "each form is reported once, at its first offset" {
  expect find("%20{logo}{logo},{codec.base64(logo)},old logo.svg") == [
    Finding { target: :file("logo"), form: :exact, offset: 3 },
    Finding { target: :file("logo"), form: :base64(0), offset: 62 },
    Finding { target: :name("Old Logo.svg"), form: :reference, offset: 103 },
  ]
}

test "a file isn't found in itself, and an empty one is found nowhere" {
  expect find(each(logo, "", "something else")).is_empty()
}

test "escapes don't hide base64" {
  text = "&amp;," + match each(0..3) {
    0 => codec.base64_wrapped(logo, 8, "&#10;")
    1 => codec.base64_wrapped(logo, 8, `\r\n`)
    else => codec.base64(logo).percent_encode()
  }

  expect find(text)
    == [Finding { target: :file("logo"), form: :base64(0), offset: 6, is_escaped: true }]
}

test "escapes don't hide a reference" {
  expect find("img%2FOld%20Logo.svg")
    == [Finding { target: :name("Old Logo.svg"), form: :reference, offset: 6, is_escaped: true }]
}

test "a name that starts with an escaped character is found at that escape" {
  var wanted = Wanted.new()
  wanted.add_name("école.png")
  text = "&quot;" + each("%C3%A9", "&#233;", `\u00e9`) + "cole.png"
  expect wanted.find_in(text)
    == [Finding { target: :name("école.png"), form: :reference, offset: 6, is_escaped: true }]
}

fn find_file(text: [u8], inner: [u8]) -> List<Finding> {
  var wanted = Wanted.new()
  wanted.add_file("inner", inner)
  wanted.find_in(text)
}

fn exact_at(offset: Int, is_escaped: Bool) -> Finding {
  Finding { target: :file("inner"), form: :exact, offset, is_escaped }
}

test "an escaped copy counts even if it fills the file, and starts after a soft line break" {
  expect find_file("&lt;svg/&gt;", "<svg/>") == [exact_at(0, true)]
  expect find_file("=\n<svg/>", "<svg/>") == [exact_at(2, false)]
  expect find_file("=\n<sv=\ng/>=\n", "<svg/>") == [exact_at(2, true)]
}

test "a copy that needs no unescaping is reported in preference" {
  expect find_file("%3Csvg/%3E <svg/>", "<svg/>") == [exact_at(11, false)]
}

test "an escaped copy is reported beside one in base64" {
  found = find_file("{codec.base64(logo)},{logo.percent_encode()}", logo)
  expect found.map(finding => (finding.form, finding.is_escaped))
    == [(:base64(0), false), (:exact, true)]
}

// The escape stands for the bytes C2 89, and a PNG starts with 89.
test "a copy can't start in the middle of an escape, and one that comes later is still found" {
  png = concat([[u8(0x89)], "PNG"])
  near_miss = each(`\u0089PNG`, "&#x89;PNG")
  expect find_file(near_miss, png).is_empty()
  expect find_file("{near_miss}%C2%89PNG", png) == [exact_at(12, true)]
}

test "any file is found when it's percent-encoded" (first: u8, rest: List<u8>) {
  inner = [first] + rest + "<logo>".bytes
  text = "&#233;" + inner.map(byte => "%{Int(byte).hex(2)}").join("")
  expect find_file(text, inner) == [exact_at(6, true)]
}
