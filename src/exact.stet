// Finds exact copies of many files in one.

// Whether a copy starts at this offset, which mustn't be marked in `barred`.
pub spec fn is_copy_at(haystack: [u8], needle: [u8], barred: [Bool], offset: Int) -> Bool {
  appears_at(haystack, needle, offset) and barred.get(offset) != some(true)
}

// Returns the offset of each needle's first copy, or none if it has none.
pub fn find_each(haystack: [u8], needles: [List<u8>], barred: [Bool] = []) -> List<Int?> {
  claim result.size == needles.size
  claim every i in 0..needles.size {
    match result[i] {
      some(offset) => is_copy_at(haystack, needles[i], barred, offset)
      none => every offset: Int { not is_copy_at(haystack, needles[i], barred, offset) }
    }
  }

  needles.map(needle => find(haystack, needle, barred))
}

fn find(haystack: [u8], needle: [u8], barred: [Bool]) -> Int? {
  claim match result {
    some(offset) => is_copy_at(haystack, needle, barred, offset)
    none => every offset: Int { not is_copy_at(haystack, needle, barred, offset) }
  }

  var at = try haystack.find_bytes(needle), stride = 0
  while barred.get(at) == some(true) {
    invariant appears_at(haystack, needle, at)
    invariant every earlier in 0..at { not is_copy_at(haystack, needle, barred, earlier) }

    // `stride` is how far back the last copy was, once there has been one.
    invariant stride == 0 or are_neighbors(haystack, needle, at - stride, at)

    // Copies may overlap, and comparing each of a long run of them in full could take hours.
    end = at + needle.size
    if 0 < stride <= needle.size and haystack[end..].starts_with(haystack[end - stride..end]) {
      proof run_goes_on(haystack, needle, at, stride)
    } else {
      stride = 1 + try haystack.slice(at + 1, haystack.size)?.find_bytes(needle)
    }

    at += stride
  }

  at
}

// Whether the needle is at both offsets, and nowhere between them.
spec fn are_neighbors(haystack: [u8], needle: [u8], first: Int, second: Int) -> Bool {
  first < second
    and appears_at(haystack, needle, first)
    and appears_at(haystack, needle, second)
    and every between in first + 1..second { not appears_at(haystack, needle, between) }
}

// If the bytes after two overlapping copies repeat, then the next copy is as far on again.
proof fn run_goes_on(haystack: [u8], needle: [u8], at: Int, stride: Int) {
  require 0 < stride <= needle.size and are_neighbors(haystack, needle, at - stride, at)
  require haystack[at + needle.size..].starts_with(
    haystack[at + needle.size - stride..at + needle.size]
  )
  claim are_neighbors(haystack, needle, at, at + stride)

  prove every next in at..=at + stride {
    appears_at(haystack, needle, next) == appears_at(haystack, needle, next - stride)
  }
}
