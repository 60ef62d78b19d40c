// What has been found in each file, in the order that it was found. Most files have a few findings,
// which stay in memory. Once there are more, they go to the disk as a batch. So neither the memory
// that the search holds nor the change that saves a round grows with what was found before.
import server/store
import ./labels { Digest }
import ./search { Finding }

const min_batch_size = 32

type FewFindings = List<Finding> where it.size < min_batch_size

// The findings that came after a file's batches, which are numbered from 0.
data Latest { batch_count: Size = 0, found: FewFindings = [] }

pub type Findings {
  // A file has no row until something is found in it.
  latest: store.Table<Digest, Latest> = store.Table(),
  batches: store.Table<(Digest, Int), List<Finding>, store.OnDisk> = store.Table(),
}

pub Findings is store.Tables

pub fn Findings.new() -> Findings { Findings {} }

pub spec fn Findings.of(self, digest: Text) -> [Finding] {
  opaque

  latest = @latest.row(digest) else return []
  @in_batches(digest, latest.batch_count) + latest.found
}

spec fn Findings.in_batches(self, digest: Text, count: Int) -> [Finding] {
  decreases count

  if count <= 0 { return [] }
  @in_batches(digest, count - 1) + (@batches.row((digest, count - 1)) else [])
}

pub fn Findings.get(self, digest: Text) -> List<Finding> {
  claim result == @of(digest)

  Latest { batch_count, found } = @latest.get(digest) else return []
  if batch_count == 0 { return found }
  var all = List<Finding>()
  for number in 0..batch_count {
    invariant all == @in_batches(digest, number)

    all.append(@batches.get((digest, number)) else panic("a file has all of its batches"))
  }

  all + found
}

pub fn Findings.add(edit self, digest: Text, more: [Finding]) {
  claim @of(digest) == (old self).of(digest) + more
  claim every other: Text { other == digest or @of(other) == (old self).of(other) }

  latest = @latest.get(digest) else Latest {}
  (batch_count, all) = (latest.batch_count, latest.found + more)
  if FewFindings.of(all) is some(few) {
    @latest.put(digest, Latest { batch_count, found: few })
  } else {
    @batches.insert((digest, batch_count), all)
    @latest.put(digest, Latest { batch_count: batch_count + 1 })
  }
}

// These two are for the rules of a change.
pub inline fn Findings.has_only_grown(self, before: Findings) -> Bool {
  @batches.all_old_rows(before.batches, _ => false)
    and @latest.all_changes(before.latest, (digest, was, now) => match (was, now) {
      (_, none) => false
      (none, some(_)) => true
      (some(earlier), some(later)) if later.batch_count == earlier.batch_count =>
        later.found.starts_with(earlier.found)
      (some(earlier), some(later)) => later.batch_count > earlier.batch_count
        and @batches.get((digest, earlier.batch_count)) is some(batch)
        and batch.starts_with(earlier.found)
    })
}

pub inline fn Findings.is_unchanged(self, before: Findings) -> Bool {
  @latest.all_changes(before.latest, (_, _, _) => false)
    and @batches.all_changes(before.batches, (_, _, _) => false)
}
