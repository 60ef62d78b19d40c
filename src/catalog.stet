// The changes that people make: uploading a file, and retiring an asset.
import error
import graph
import ./archives
import ./coverage
import ./labels { Department, Digest }
import ./search { Wanted }
import ./state { Asset, File, Retirement, State }
import ./sweep

// `digest` is that of `bytes`. It's worked out before the change, so that other writers don't wait.
pub data Upload { name: Str, department: Department?, digest: Digest, bytes: [u8] }

// Adds an asset, or gives one a new version. With no department, it stays in the one that it has.
pub fn upload(edit state: State, new: Upload, now: Moment) -> Asset {
  // A download gives these bytes from now on, even if the file was stored already.
  claim if succeeds {
    state.assets.row(new.name)?.digest == new.digest
      and state.versions.row((new.name, new.digest)) is not none
      and state.bytes(new.digest) == new.bytes
  }

  // No other name gets these bytes as a version, and a version keeps the time of its first upload.
  claim if succeeds {
    state.versions.differs_only_at((old state).versions, (new.name, new.digest))
      and state.versions.row((new.name, new.digest))
        == some((old state).versions.row((new.name, new.digest)) else now)
  }

  claim if succeeds and coverage.watches_enough(old state) { coverage.watches_enough(state) }
  claim if succeeds and coverage.is_well_formed(old state) { coverage.is_well_formed(state) }
  claim if succeeds { coverage.grows_from(state, old state) }

  if state.retirements.has(new.name) {
    fail error.conflict("This asset is retired. Upload to its successor.", code: "retired")
  }

  chosen = new.department else state.assets.get(new.name)?.department
  department = error.check_field("department", chosen, "is needed for a new asset")
  asset = Asset { department, digest: new.digest, uploaded_at: now }
  if state.assets.has_conflict(new.name, asset) {
    fail error.conflict("Another asset's name differs from this only in case.", code: "name_taken")
  }

  if not state.files.has(new.digest) {
    needs_opening = archives.is_archive(new.bytes)
    state.files.insert(new.digest, File { size: new.bytes.size, needs_opening })
    state.contents.add(new.digest, new.bytes)
  } else if state.read_file(new.digest) != new.bytes {
    // Stored bytes are never written again, so they're read back in case the disk has damaged them.
    // The store notices most damage itself, and fails the change in the same way.
    fail error.new_with_cause(
      500,
      "a stored file has other bytes than its digest's",
      :damaged,
      code: "damaged",
    )
  }

  state.assets.put(new.name, asset)
  if not state.versions.has((new.name, new.digest)) {
    state.versions.insert((new.name, new.digest), now)
  }

  if sweep.is_watched(state, :file(new.digest)) { sweep.watch(edit state, :name(new.name)) }
  asset
}

// Retires an asset's name and every version that it has had, or gives it another successor.
pub fn retire(edit state: State, name: Str, successor: Str, now: Moment) {
  claim if succeeds { state.retirements.row(name)?.successor == successor }
  claim if succeeds and coverage.watches_enough(old state) { coverage.watches_enough(state) }
  claim if succeeds and coverage.is_well_formed(old state) { coverage.is_well_formed(state) }
  claim if succeeds { coverage.grows_from(state, old state) }

  _ = error.found(state.assets.get(name))
  new = error.check_field("successor", state.assets.get(successor), "must be an asset's name")

  // Using any of these successors would leave a file just as affected.
  if state.retirements.has(successor) {
    fail error.conflict("The successor is retired itself.", code: "successor_retired")
  }

  replaced = replaced_with(state, name)
  if replaced.any(retired => state.versions.has((retired, new.digest))) {
    fail error.conflict(
      "The successor has the bytes of an asset that it would replace.",
      code: "same_bytes",
    )
  }

  if reads_as_any(successor, replaced) {
    fail error.conflict(
      "The successor's name reads as one that it would replace.",
      code: "similar_name",
    )
  }

  state.retirements.put(name, Retirement { successor, retired_at: now })
  sweep.watch(edit state, :name(name))
  versions = state.versions.all().under(name).keys()
  spec before_files = state
  for done, (_, digest) in versions {
    invariant coverage.only_adds_targets(state, before_files)
    invariant if coverage.is_well_formed(old state) { coverage.is_well_formed(state) }
    invariant every i in 0..done { coverage.is_target(state, :file(versions[i].1)) }
    invariant every other: Text {
      if coverage.watches_name(before_files, other) { coverage.watches_name(state, other) }
    }

    sweep.watch(edit state, :file(digest))
  }
}

// Returns this name, and those of the retired assets whose successors lead to it.
fn replaced_with(state: State, name: Text) -> List<Text> {
  graph
    .reachable([name], later => {
      state.retirements.all_with_key(it => it.successor, later).keys()
    })
    .keys()
}

// Whether the search would take this text for a reference to one of the names.
fn reads_as_any(text: Str, names: [Text]) -> Bool {
  var wanted = Wanted.new()
  for name in names { wanted.add_name(name) }
  not wanted.find_in(text).is_empty()
}

pub fn reinstate(edit state: State, name: Str) {
  _ = error.found(state.retirements.get(name))
  state.retirements.remove(name)
}

// Returns what to use in place of a retired asset, whose successor may have been retired since.
// An asset that isn't retired gets none.
pub fn replacement(state: State, name: Str) -> Text? {
  claim (result is none) == (state.retirements.row(name) is none)

  var successor = (try state.retirements.get(name)).successor

  // This ends, since `retire` never points to an asset that has a successor.
  while state.retirements.get(successor) is some(later) { successor = later.successor }
  successor
}

// The same for an asset that's known to be retired.
pub fn replacement_for_retired(state: State, name: Str) -> Text {
  replacement(state, name) else panic("a retired asset has a successor")
}
