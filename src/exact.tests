test "each needle gets the offset of its first copy" {
  needles = ["ab", "b", "abc", "cab", "abcabcx"].map(text => copy text.bytes)
  expect find_each("aabcab", needles) == [1, 2, 1, 3, none]
}
