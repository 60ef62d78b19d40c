// Finds exact copies of many files in one.

// Returns the offset of each needle's first copy, or none if it has none.
pub fn find_each(haystack: [u8], needles: [List<u8>]) -> List<Int?> {
  claim result.size == needles.size
  claim every i in 0..needles.size {
    match result[i] {
      some(offset) => appears_at(haystack, needles[i], offset)
      none => every offset: Int { not appears_at(haystack, needles[i], offset) }
    }
  }

  needles.map(needle => haystack.find_bytes(needle))
}
