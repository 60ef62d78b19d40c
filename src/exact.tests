test "each needle gets the offset of its first copy" {
  needles = ["ab", "b", "abc", "cab", "abcabcx"].map(text => copy text.bytes)
  expect find_each("aabcab", needles) == [1, 2, 1, 3, none]
}

test "a copy is found at the first offset that isn't barred" (
  text: List<(Bool, Bool)>,
  bits: List<Bool>,
) {
  (haystack, barred) = (text.map(it => if it.0 { u8(1) } else { 0 }), text.map(it => it.1))
  needle = bits.first_items(4).map(bit => if bit { u8(1) } else { 0 })
  first = List.filled_by(text.size + 1, at => at).first_where(at => {
    haystack[at..].starts_with(needle) and barred.get(at) != some(true)
  })

  expect find_each(haystack, [needle], barred) == [first]
}

test "a long run of barred copies takes one pass" {
  haystack = "ab".repeat(1_000_000)
  barred = List.filled_by(haystack.size, at => at < 999_998)
  expect find_each(haystack, ["ab".repeat(500_000).into_bytes()], barred) == [some(999_998)]
}
