// Keeps track of what each file still has to be searched for, and does that work in rounds.
//
// Searching every file for every other would take too long, so the targets are just the retired
// assets and whatever has led to one: a file in which a target was found, and the name of an asset
// that stands for such a file. Targets are numbered and never removed, so a single count says how
// far a file's search has come. Once every count is up to date, every chain that ends in a retired
// asset is among the findings.
import ./archives { Opened }
import ./coverage
import ./entries
import ./labels { Digest }
import ./problems { Problem }
import ./search { Finding, Target, Wanted }
import ./state { File, State }

pub fn is_watched(state: State, target: Target) -> Bool {
  claim result == coverage.is_target(state, target)

  state.targets.count_by(it => it.target, target.key()) > 0
}

// Has every file searched for this target, and if it's a file, for the names that stand for it.
pub fn watch(edit state: State, target: Target) {
  claim coverage.is_target(state, target) and coverage.only_adds_targets(state, old state)
  claim every digest: Digest {
    if coverage.is_target(state, :file(digest)) {
      target == :file(digest) or coverage.is_target(old state, :file(digest))
    }
  }

  claim every name: Text {
    if coverage.watches_name(old state, name) { coverage.watches_name(state, name) }
  }

  if not add_target(edit state, target) { return }
  if target is :file(digest) {
    names = state.assets.all_with_key(it => it.digest, digest).keys()
    prove every name: Text {
      if state.assets.row(name) is some(asset) and asset.digest == digest { names.has(name) }
    }

    for done, name in names {
      invariant every other: Target {
        coverage.is_target(state, other)
          == (other == target
            or coverage.is_target(old state, other)
            or (other is :name(added) and names[..done].has(added)))
      }

      _ = add_target(edit state, :name(name))
    }
  }
}

// Returns false if it was a target already.
fn add_target(edit state: State, target: Target) -> Bool {
  claim result == not coverage.is_target(old state, target)
  claim coverage.only_adds_targets(state, old state)
  claim every other: Target {
    coverage.is_target(state, other) == (other == target or coverage.is_target(old state, other))
  }

  if is_watched(state, target) { return false }
  number = state.targets.size()
  state.targets.insert(number, target)
  prove state.targets.count_in(:all) == number + 1
  true
}

// Returns the stage of the file that's furthest behind.
fn least_stage(state: State) -> Int {
  claim every digest: Digest {
    if state.files.row(digest) is some(file) { result <= file.stage() }
  }

  claim result == coverage.target_count(state) or any digest: Digest {
    state.files.row(digest) is some(file) and file.stage() == result
  }

  slowest = state.files.all_by(it => it.stage).limit(1).values()
  if slowest is [file] { file.stage() } else { state.targets.size() }
}

pub fn is_finished(state: State) -> Bool {
  claim result == coverage.is_over(state)

  least_stage(state) >= state.targets.size()
}

// These bound a round's memory and the size of the change that saves it. The files and the targets
// may each go over `bytes` by one file, and so may what's unpacked.
pub data RoundSize { files: Int = 100, targets: Int = 256, bytes: Int = 16 << 20 }
  where files > 0 and targets > 0 and bytes > 0

// Some files to search for the targets from `from` up to `to`, as they were in the state `source`.
pub type Round {
  files: List<(Digest, List<u8>)>,
  wanted: Wanted,
  from: Int,
  to: Int,
  max_unpacked: Int,
  pub readonly source: ProofOnly<State>,
}
  claim @to <= coverage.target_count(@source)
  claim has_stored_bytes(@source, @files) and wants_stored_bytes(@source, @wanted)
  claim every number in @from..@to { is_covered(@source, number, @files, @wanted) }

spec fn has_stored_bytes(state: State, files: [(Digest, List<u8>)]) -> Bool {
  every (digest, bytes) in files {
    coverage.is_stored(state, digest) and bytes == state.bytes(digest)
  }
}

spec fn wants_stored_bytes(state: State, wanted: Wanted) -> Bool {
  every i in 0..wanted.files.size {
    coverage.is_stored(state, wanted.digests[i])
      and wanted.files[i] == state.bytes(wanted.digests[i])
  }
}

// Whether this target is looked for, or else is empty or too large to be in any of the files.
// None is too large for an archive.
spec fn is_covered(state: State, number: Int, files: [(Digest, List<u8>)], wanted: Wanted) -> Bool {
  match state.targets.row(number) {
    some(:name(name)) => wanted.names.has(name)
    some(:file(digest)) => {
      size = state.bytes(digest).size
      wanted.digests.has(digest)
        or size == 0
        or every (_, bytes) in files { bytes.size <= size and not archives.is_packed(bytes) }
    }
    none => false
  }
}

pub fn next_round(state: State, limit: RoundSize = RoundSize {}) -> Round {
  claim identical(result.source, state)
  claim coverage.is_over(state) or not result.files.is_empty()
  claim coverage.is_over(state) or result.from < result.to or coverage.target_count(state) == 0

  stage = least_stage(state)
  from = max(stage, 0)
  if from > state.targets.size() { panic("a file is only searched for targets that exist") }
  var files = List<(Digest, List<u8>)>(), file_bytes = 0, largest = 0, has_archive = false
  digests = state.files.all_with_key(it => it.stage, stage).limit(limit.files).keys()
  for done, digest in digests {
    invariant files.size == done
    invariant has_stored_bytes(state, files)
    invariant every (_, bytes) in files {
      bytes.size <= largest and (has_archive or not archives.is_packed(bytes))
    }

    bytes = state.read_file(digest)
    file_bytes += bytes.size
    largest = max(largest, bytes.size)
    has_archive = has_archive or archives.is_archive(bytes)
    files.push((digest, bytes))
    if file_bytes >= limit.bytes { break }
  }

  end = min(state.targets.size(), from + limit.targets)
  var wanted = Wanted.new(), to = from, target_bytes = 0
  while to < end and target_bytes < limit.bytes {
    invariant to <= coverage.target_count(state) and wants_stored_bytes(state, wanted)
    invariant from <= to and (target_bytes == 0 or from < to)
    invariant every number in from..to { is_covered(state, number, files, wanted) }

    match state.targets.get(to) else panic("the targets are numbered from 0") {
      :name(name) => wanted.add_name(name)
      :file(digest) => {
        // A larger one can't be inside any of these files, unless it's packed.
        size = state.file(digest).size
        if size < largest or has_archive {
          wanted.add_file(digest, state.read_file(digest))
          target_bytes += size
        }
      }
    }

    to += 1
  }

  Round { files, wanted, from, to, max_unpacked: limit.bytes, source: proof_only(state) }
}

// An entry's name may take 64 KiB, and a reply repeats it for each finding that's inside.
const max_name_bytes = 1_024

// What was found in one file, and the names of the entries that it's inside, by their numbers.
data Searched {
  digest: Digest,
  found: List<Finding>,
  names: List<(Int, List<u8>)>,
  problem: Problem?,
}

fn Searched.name_bytes(self) -> Int { @names.sum(((_, name)) => name.size) }

// Each file here really has been searched for each target from `from` up to `to`.
pub type Outcome {
  files: List<Searched>,
  from: Int,
  to: Int,
  pub readonly source: ProofOnly<State>,
}
  claim @to <= coverage.target_count(@source)
  claim every file in @files {
    coverage.is_right(@source, file.digest, file.found, @from, @to)
  }
  claim every file in @files {
    coverage.opens_as(@source, file.digest, file.problem, file.names)
  }

// One archive is open at a time. The files that this doesn't get to are left for the next round.
pub fn Round.search(self) -> Outcome {
  claim identical(result.source, @source)
  claim result.files.is_empty() == @files.is_empty()

  var files = List<Searched>(), unpacked = 0
  for index, (_, bytes) in @files {
    opened = archives.open(bytes)
    searched = @search_file(index, opened)
    unpacked += opened.entries.sum(entry => entry.bytes.size) + searched.name_bytes()
    files.push(searched)
    if unpacked >= @max_unpacked { break }
  }

  Outcome { files, from: @from, to: @to, source: @source }
}

fn Round.search_file(self, index: Size, opened: Opened) -> Searched {
  require index < @files.size
  proved require opened == archives.opened(@files[index].1)
  claim coverage.is_right(@source, result.digest, result.found, @from, @to)
  claim coverage.opens_as(@source, result.digest, result.problem, result.names)

  (digest, bytes) = @files[index]

  // This is why `next_round` may skip a target that's as large as its largest file.
  prove every other: Digest {
    if search.has_copy(bytes, @source.bytes(other)) { @source.bytes(other).size < bytes.size }
  } by {
    search.a_copy_is_smaller(bytes, @source.bytes(other))
  }

  found = entries.find_in(@wanted, bytes, opened.entries)
  numbers = Set.of(found.flat_map(finding => finding.inside)).keys()
  Searched {
    digest,
    found,
    names: numbers.map(number => (number, copy opened.names[number].first_items(max_name_bytes))),
    problem: opened.problem,
  }
}

// Uploads and retirements may have come since the round began. They only add files and targets, so
// what it found is still true.
pub fn record(edit state: State, outcome: Outcome) {
  claim if coverage.watches_enough(old state) { coverage.watches_enough(state) }
  claim if coverage.is_well_formed(old state) { coverage.is_well_formed(state) }
  claim coverage.grows_from(state, old state)
  claim if outcome.may_follow(old state) { coverage.is_truthful(state) }

  if not (outcome.from <= outcome.to <= state.targets.size()) { panic("no target is removed") }
  for Searched { digest, found, names, problem } in outcome.files {
    invariant coverage.grows_from(state, old state)
    invariant if coverage.is_well_formed(old state) { coverage.is_well_formed(state) }

    // The store is truthful again after each file, and the rest of the outcome still applies to it.
    invariant if outcome.may_follow(old state) { outcome.may_follow(state) }

    spec before = state
    file = state.file(digest)
    if file.searched != outcome.from { panic("only one round runs at a time") }
    state.files.put(digest, File { ..file, searched: outcome.to, needs_opening: false, problem })
    add_names(edit state, digest, names)
    if not found.is_empty() {
      state.findings.add(digest, found)
      watch(edit state, :file(digest))
    }

    prove if outcome.may_follow(before) { outcome.may_follow(state) } by {
      coverage.stays_right(before, outcome.source, digest, found, outcome.from, outcome.to)
      coverage.bytes_stay(before, outcome.source, digest)
      coverage.bytes_stay(state, before, digest)
      coverage.recording_keeps_it_truthful(state, before, digest, found)
    }
  }
}

fn add_names(edit state: State, digest: Digest, names: [(Int, List<u8>)]) {
  claim identical(state, State { ..old state, entry_names: state.entry_names })
  claim every other: Digest, number: Int {
    state.entry_names.row((other, number)) == (old state).entry_names.row((other, number))
      or (other == digest
        and state.entry_names.row((other, number)) is some(name)
        and names.has((number, name)))
  }

  for (number, name) in names {
    if not state.entry_names.has((digest, number)) {
      state.entry_names.insert((digest, number), name)
    }
  }
}

// Whether this is a truthful state that came after the one that the round read.
spec fn Outcome.may_follow(self, state: State) -> Bool {
  coverage.is_well_formed(@source)
    and coverage.grows_from(state, @source)
    and coverage.is_well_formed(state)
    and coverage.is_truthful(state)
}
