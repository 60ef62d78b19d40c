import codec

const logo = "<svg>the old logo???>>></svg>"

fn find(text: Str) -> List<Finding> {
  var wanted = Wanted.new()
  wanted.add_file("empty", [])
  wanted.add_file("logo", copy logo.bytes)
  wanted.add_name("Old Logo.svg")
  wanted.find_in(text)
}

test "each form is reported once, at its first offset" {
  expect find("%20{logo}{logo},{codec.base64(logo)},old logo.svg") == [
    Finding { target: :file("logo"), form: :exact, offset: 3 },
    Finding { target: :file("logo"), form: :base64(0), offset: 62 },
    Finding { target: :name("Old Logo.svg"), form: :reference, offset: 103 },
  ]
}

test "a file isn't found in itself, and an empty one is found nowhere" {
  expect find(each(logo, "", "something else")).is_empty()
}

test "escapes don't hide base64" {
  text = "&amp;," + match each(0..3) {
    0 => codec.base64_wrapped(logo, 8, "&#10;")
    1 => codec.base64_wrapped(logo, 8, `\r\n`)
    else => codec.base64(logo).percent_encode()
  }

  expect find(text)
    == [Finding { target: :file("logo"), form: :base64(0), offset: 6, is_escaped: true }]
}

test "escapes don't hide a reference" {
  expect find("img%2FOld%20Logo.svg")
    == [Finding { target: :name("Old Logo.svg"), form: :reference, offset: 6, is_escaped: true }]
}

test "a name that starts with an escaped character is found at that escape" {
  var wanted = Wanted.new()
  wanted.add_name("école.png")
  text = "&quot;" + each("%C3%A9", "&#233;", `\u00e9`) + "cole.png"
  expect wanted.find_in(text)
    == [Finding { target: :name("école.png"), form: :reference, offset: 6, is_escaped: true }]
}
