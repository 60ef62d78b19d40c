// Replaces or removes the findings of a file that has few, which only a test can do.
pub fn overwrite(edit findings: Findings, digest: Str, found: FewFindings?) {
  match found {
    some(few) => findings.latest.put(digest, Latest { found: few })
    none => findings.latest.remove(digest)
  }
}

fn mention(offset: Int) -> Finding { Finding { target: :name("a"), form: :reference, offset } }

fn mentions(from: Int, to: Int) -> List<Finding> {
  List.filled_by(to - from, i => mention(from + i))
}

test "each file's findings read back in order, however they were added" (adds: List<(Bool, u8)>) {
  var findings = Findings {}, counts = Map.of_pairs([("a", 0), ("b", 0)])
  for (is_first, count) in adds {
    digest = if is_first { "a" } else { "b" }
    before = copy findings
    findings.add(digest, mentions(counts[digest], counts[digest] + count))
    counts[digest] += count
    expect findings.has_only_grown(before)
  }

  for digest, count in counts { expect findings.get(digest) == mentions(0, count) }
}

// The file has a batch and one later finding.
test "a change that drops or alters a finding is noticed, wherever that's kept" {
  var before = Findings {}
  before.add("a", mentions(0, 40))
  before.add("a", [mention(40)])
  var after = copy before
  match each(0..8) {
    0 => after.latest.remove("a")
    1 => after.latest.put("a", Latest { batch_count: 1 })
    2 => after.latest.put("a", Latest { batch_count: 1, found: [mention(41)] })
    3 => after.latest.put("a", Latest { batch_count: 0, found: [mention(40)] })
    4 => after.latest.put("a", Latest { batch_count: 2 })
    5 => after.batches.remove(("a", 0))
    6 => after.batches.put(("a", 0), mentions(1, 41))
    else => {
      after.batches.insert(("a", 1), mentions(41, 80))
      after.latest.put("a", Latest { batch_count: 2 })
    }
  }

  expect not after.has_only_grown(before) and not after.is_unchanged(before)
}
