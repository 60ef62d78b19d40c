// What's true of the search in every stored state, and why that's enough to call a file clear.
// There's no code here. `State.rules` has each change proved to keep these.
import ./labels { Digest }
import ./search { Target }
import ./state { State }

pub spec fn is_target(state: State, target: Target) -> Bool {
  any number: Int { state.targets.row(number) == some(target) }
}

// Whether the targets have all that's retired, and all that's known to lead to a target.
pub spec fn watches_enough(state: State) -> Bool {
  is_numbered(state)
    and watches_retired(state)
    and watches_containers(state)
    and every name: Text { watches_name(state, name) }
}

pub spec fn is_numbered(state: State) -> Bool {
  every number: Int {
    if state.targets.row(number) is not none { 0 <= number < state.targets.contents().size() }
  }
}

// A retired asset's name is a target, and so is each file that it has had.
spec fn watches_retired(state: State) -> Bool {
  every name: Text {
    if state.retirements.row(name) is not none {
      is_target(state, :name(name)) and every digest: Digest {
        if state.versions.row((name, digest)) is not none { is_target(state, :file(digest)) }
      }
    }
  }
}

// A file in which something has been found is a target.
spec fn watches_containers(state: State) -> Bool {
  every digest: Digest {
    if state.findings.row(digest) is not none { is_target(state, :file(digest)) }
  }
}

// A name is a target if the file that it stands for is.
pub spec fn watches_name(state: State, name: Text) -> Bool {
  if state.assets.row(name) is some(asset) and is_target(state, :file(asset.digest)) {
    is_target(state, :name(name))
  }
}

// Whether the only change since `earlier` is that there are more targets.
pub spec fn only_adds_targets(state: State, earlier: State) -> Bool {
  identical(state, State { ..earlier, targets: state.targets })
    and keeps_targets(state, earlier)
    and if is_numbered(earlier) { is_numbered(state) }
}

pub spec fn keeps_targets(state: State, earlier: State) -> Bool {
  every number: Int {
    if earlier.targets.row(number) is some(target) { state.targets.row(number) == some(target) }
  }
}

pub proof fn new_state_watches_enough() { claim watches_enough(State {}) }
