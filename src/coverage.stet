// What's true of the search in every stored state, and why that's enough to call a file clear.
// There's no code here. `State.rules` has each change proved to keep these.
import ./archives { Opened }
import ./entries
import ./labels { Digest }
import ./problems { Problem }
import ./search { Finding, Target }
import ./state { State }

pub spec fn is_target(state: State, target: Target) -> Bool {
  any number: Int { state.targets.row(number) == some(target) }
}

// Whether the targets have all that's retired, and all that's known to lead to a target.
pub spec fn watches_enough(state: State) -> Bool {
  is_numbered(state)
    and watches_retired(state)
    and watches_containers(state)
    and every name: Text { watches_name(state, name) }
}

pub spec fn is_numbered(state: State) -> Bool {
  every number: Int {
    if state.targets.row(number) is not none { 0 <= number < target_count(state) }
  }
}

// A retired asset's name is a target, and so is each file that it has had.
spec fn watches_retired(state: State) -> Bool {
  every name: Text {
    if state.retirements.row(name) is not none {
      is_target(state, :name(name)) and every digest: Digest {
        if state.versions.row((name, digest)) is not none { is_target(state, :file(digest)) }
      }
    }
  }
}

// A file in which something has been found is a target.
spec fn watches_containers(state: State) -> Bool {
  every digest: Digest {
    if not findings_of(state, digest).is_empty() { is_target(state, :file(digest)) }
  }
}

// A name is a target if the file that it stands for is.
pub spec fn watches_name(state: State, name: Text) -> Bool {
  if state.assets.row(name) is some(asset) and is_target(state, :file(asset.digest)) {
    is_target(state, :name(name))
  }
}

// Whether each asset's file is among its versions, each version and target is stored, and no file
// is recorded as searched for a target that doesn't exist yet.
pub spec fn is_well_formed(state: State) -> Bool {
  is_numbered(state)
    and (every digest: Digest {
      if is_target(state, :file(digest)) { is_stored(state, digest) }
    })
    and (every name: Text {
      if state.assets.row(name) is some(asset) {
        state.versions.row((name, asset.digest)) is not none
      }
    })
    and (every name: Text, digest: Digest {
      if state.versions.row((name, digest)) is not none { is_stored(state, digest) }
    })
    and every digest: Digest { searched(state, digest) <= target_count(state) }
}

pub spec fn is_stored(state: State, digest: Digest) -> Bool { state.files.row(digest) is not none }

pub spec fn searched(state: State, digest: Digest) -> Int {
  state.files.row(digest)?.searched else 0
}

pub spec fn target_count(state: State) -> Int { state.targets.contents().size() }

// Whether every stored file is recorded as opened, and as searched for every target.
pub spec fn is_over(state: State) -> Bool {
  every digest: Digest {
    if state.files.row(digest) is some(file) {
      not file.needs_opening and file.searched >= target_count(state)
    }
  }
}

// Whether this state still has each file and target of an earlier one, just as it was.
pub spec fn grows_from(state: State, earlier: State) -> Bool {
  keeps_targets(state, earlier) and every digest: Digest {
    if earlier.files.row(digest) is some(file) {
      state.files.row(digest)?.size == file.size and state.contents.keeps(earlier.contents, digest)
    }
  }
}

// New targets come after the earlier ones.
spec fn keeps_targets(state: State, earlier: State) -> Bool {
  target_count(state) >= target_count(earlier) and every number: Int {
    if number < target_count(earlier) or earlier.targets.row(number) is not none {
      state.targets.row(number) == earlier.targets.row(number)
    }
  }
}

// Whether the only change since `earlier` is that there are more targets.
pub spec fn only_adds_targets(state: State, earlier: State) -> Bool {
  identical(state, State { ..earlier, targets: state.targets })
    and keeps_targets(state, earlier)
    and if is_numbered(earlier) { is_numbered(state) }
}

pub proof fn a_new_server_starts_right() {
  claim watches_enough(State {}) and is_well_formed(State {}) and is_truthful(State {})
}

// An upgrade leaves this, so nothing rests on what an earlier release's search found or missed.
pub proof fn an_unsearched_store_is_truthful(state: State) {
  require every digest: Digest {
    searched(state, digest) == 0
      and findings_of(state, digest).is_empty()
      and state.files.row(digest)?.needs_opening != false
      and every number: Int { state.entry_names.row((digest, number)) is none }
  }

  claim is_truthful(state)
}

// What each change is proved to do, so does a run of them.
pub proof fn growth_adds_up(first: State, second: State, third: State) {
  claim if grows_from(second, first) and grows_from(third, second) { grows_from(third, first) }
}

pub spec fn opened(state: State, digest: Digest) -> Opened { archives.opened(state.bytes(digest)) }

// Whether the stored file or one of its entries really has a copy of the target, or a reference to
// it.
pub spec fn is_inside(state: State, target: Target, digest: Digest) -> Bool {
  (bytes, within) = (state.bytes(digest), opened(state, digest).entries)
  match target {
    :file(inner) => entries.has_copy(bytes, within, state.bytes(inner))
    :name(name) => entries.has_reference(bytes, within, name)
  }
}

// Whether the stored file really has what the finding says, in its entry and at its offset.
pub spec fn is_true(state: State, digest: Digest, finding: Finding) -> Bool {
  (bytes, within) = (state.bytes(digest), opened(state, digest).entries)
  is_stored(state, digest) and match finding.target {
    :file(inner) =>
      is_stored(state, inner) and entries.is_true(finding, bytes, within, state.bytes(inner))
    :name(_) => entries.is_true(finding, bytes, within, [])
  }
}

pub proof fn what_is_true_is_inside(state: State, digest: Digest, finding: Finding) {
  require is_true(state, digest, finding)
  claim is_inside(state, finding.target, digest)
}

// Whether a search of a stored file, for the targets from `from` up to `to`, could have found this:
// nothing that isn't there, and each of those targets that is.
pub spec fn is_right(state: State, digest: Digest, found: [Finding], from: Int, to: Int) -> Bool {
  is_stored(state, digest)
    and (every finding in found { is_true(state, digest, finding) })
    and every number in from..to {
      if state.targets.row(number) is some(target) and is_inside(state, target, digest) {
        search.has_target(found, target)
      }
    }
}

pub spec fn findings_of(state: State, digest: Digest) -> [Finding] { state.findings.of(digest) }

// Whether each file's findings are right for all the targets that it's recorded as searched for.
pub spec fn is_truthful(state: State) -> Bool {
  every digest: Digest { has_true_record(state, digest) }
}

pub spec fn has_true_record(state: State, digest: Digest) -> Bool {
  has_true_opening(state, digest)
    and if is_stored(state, digest) {
      is_right(state, digest, findings_of(state, digest), 0, searched(state, digest))
    } else {
      findings_of(state, digest).is_empty()
    }
}

// What's stored of the name of the file's entry with this number.
spec fn kept_name(state: State, digest: Digest, number: Int) -> [u8]? {
  (try opened(state, digest).names.get(number)).first_items(1_024)
}

// Whether the problem and the entries' names that are stored are what opening the file gives.
pub spec fn has_true_opening(state: State, digest: Digest) -> Bool {
  (if state.files.row(digest) is some(file) and not file.needs_opening {
    file.problem == opened(state, digest).problem
  })
    and every number: Int {
      if state.entry_names.row((digest, number)) is some(name) {
        is_stored(state, digest) and kept_name(state, digest, number) == some(name)
      }
    }
}

// Whether opening a stored file gives this problem, and these among its entries' names.
pub spec fn opens_as(
  state: State,
  digest: Digest,
  problem: Problem?,
  names: [(Int, List<u8>)],
) -> Bool {
  problem == opened(state, digest).problem
    and every (number, name) in names { kept_name(state, digest, number) == some(name) }
}

// A new file only goes unopened if it isn't an archive.
spec fn has_same_opening(state: State, earlier: State, digest: Digest) -> Bool {
  (every number: Int {
    state.entry_names.row((digest, number)) == earlier.entry_names.row((digest, number))
  })
    and match (earlier.files.row(digest), state.files.row(digest)) {
      (some(was), some(file)) =>
        file.needs_opening == was.needs_opening and file.problem == was.problem
      (none, some(new)) =>
        new.needs_opening or (new.problem is none and not archives.is_packed(state.bytes(digest)))
      (_, none) => true
    }
}

pub spec fn has_same_record(state: State, earlier: State, digest: Digest) -> Bool {
  searched(state, digest) == searched(earlier, digest)
    and findings_of(state, digest) == findings_of(earlier, digest)
    and has_same_opening(state, earlier, digest)
}

pub proof fn record_stays_true(state: State, earlier: State, digest: Digest) {
  require is_well_formed(earlier) and grows_from(state, earlier)
  require has_true_record(earlier, digest) and has_same_record(state, earlier, digest)
  claim has_true_record(state, digest)

  stored_bytes_stay(state, earlier)
}

// This covers every change but the one that saves a round, which has `sweep.record`'s claim.
pub proof fn stays_truthful(state: State, earlier: State) {
  require is_well_formed(earlier) and is_truthful(earlier) and grows_from(state, earlier)
  require every digest: Digest { has_same_record(state, earlier, digest) }
  claim is_truthful(state)

  prove every digest: Digest { has_true_record(state, digest) } by {
    record_stays_true(state, earlier, digest)
  }
}

pub proof fn recording_keeps_it_truthful(
  state: State,
  earlier: State,
  digest: Digest,
  found: [Finding],
) {
  require is_well_formed(earlier) and is_truthful(earlier) and grows_from(state, earlier)
  require is_right(earlier, digest, found, searched(earlier, digest), searched(state, digest))
  require searched(state, digest) <= target_count(earlier)
  require findings_of(state, digest) == findings_of(earlier, digest) + found
  require has_true_opening(state, digest)
  require every other: Digest { other == digest or has_same_record(state, earlier, other) }
  claim is_truthful(state)

  stored_bytes_stay(state, earlier)
  prove is_right(state, digest, findings_of(state, digest), 0, searched(state, digest))
  prove every other: Digest {
    if other != digest { has_true_record(state, other) }
  } by {
    record_stays_true(state, earlier, other)
  }
}

// Uploads and retirements can't make a search wrong, whether it has been recorded or is under way.
pub proof fn stays_right(
  state: State,
  earlier: State,
  digest: Digest,
  found: [Finding],
  from: Int,
  to: Int,
) {
  require is_well_formed(earlier) and grows_from(state, earlier) and to <= target_count(earlier)
  require is_right(earlier, digest, found, from, to)
  claim is_right(state, digest, found, from, to)

  stored_bytes_stay(state, earlier)
}

// Whether a search is right depends only on the bytes of stored files, and those don't change.
proof fn stored_bytes_stay(state: State, earlier: State) {
  require grows_from(state, earlier)
  claim every stored: Digest {
    if is_stored(earlier, stored) {
      is_stored(state, stored)
        and state.bytes(stored) == earlier.bytes(stored)
        and opened(state, stored) == opened(earlier, stored)
    }
  } by {
    // The prover can do without this, but takes longer.
    bytes_stay(state, earlier, stored)
  }
}

pub proof fn bytes_stay(state: State, earlier: State, digest: Digest) {
  require grows_from(state, earlier) and is_stored(earlier, digest)
  claim is_stored(state, digest) and state.bytes(digest) == earlier.bytes(digest)
  claim opened(state, digest) == opened(earlier, digest)
}
