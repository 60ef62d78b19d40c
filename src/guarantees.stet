// What a status says about the stored bytes themselves. These lemmas join what coverage.stet says
// of every stored state to what impact.stet works out from one. There's no code here.
import ./coverage
import ./impact
import ./search { Target }
import ./state { State }

pub spec fn is_valid(state: State) -> Bool {
  coverage.is_well_formed(state) and coverage.watches_enough(state) and coverage.is_truthful(state)
}

// A name leads to its asset's file, and a file to each name and stored file that's in its bytes
// or its entries, whether or not anyone has searched for that.
spec fn really_leads_to(state: State, outer: Target, inner: Target) -> Bool {
  match outer {
    :name(name) => state.assets.row(name) is some(asset) and inner == :file(asset.digest)
    :file(digest) => coverage.is_stored(state, digest) and coverage.is_inside(state, inner, digest)
  }
}

spec fn is_real_chain(state: State, chain: [Target]) -> Bool {
  chain.size > 0 and every i in 1..chain.size { really_leads_to(state, chain[i - 1], chain[i]) }
}

// However many files lie between an asset and something retired, that asset is never called clear.
// Once the search is over, it's called affected, unless it's retired itself.
pub proof fn nothing_retired_is_missed(state: State, name: Text, chain: [Target]) {
  require is_valid(state) and is_real_chain(state, chain) and chain[0] == :name(name)
  require impact.is_retired(state, chain[chain.size - 1])
  claim impact.status_of(state, name) is not :clear
  claim if coverage.is_over(state) { impact.status_of(state, name) is :affected | :retired }

  if coverage.is_over(state) { is_followed(state, chain) }
}

// An archive is never called clear if opening it meets a problem, and never unreadable without the
// problem that it shows.
pub proof fn nothing_unopened_is_clear(state: State, name: Text, digest: Text) {
  require is_valid(state) and state.assets.row(name)?.digest == digest
  claim if impact.status_of(state, name) is :clear {
    coverage.opened(state, digest).problem is none
  }

  claim if impact.status_of(state, name) is :unreadable {
    impact.problem_of(state, name) is not none
  }

  claim if coverage.is_over(state) {
    impact.problem_of(state, name) == coverage.opened(state, digest).problem
  }
}

// Nor is a version called clear if either is so of its own file, whichever version is current.
pub proof fn no_version_is_wrongly_clear(state: State, name: Text, digest: Text, chain: [Target]) {
  require is_valid(state) and state.versions.row((name, digest)) is not none
  require is_real_chain(state, chain) and chain[0] == :file(digest)
  claim if impact.version_status_of(state, name, digest) is :clear {
    not impact.is_retired(state, chain[chain.size - 1])
      and coverage.opened(state, digest).problem is none
  }

  if coverage.is_over(state) and impact.is_retired(state, chain[chain.size - 1]) {
    is_followed(state, chain)
  }
}

// The search works outward from the retired end, and each link makes a target of the next.
proof fn is_followed(state: State, chain: [Target]) {
  require is_valid(state) and coverage.is_over(state) and is_real_chain(state, chain)
  require impact.is_retired(state, chain[chain.size - 1])
  decreases chain.size
  claim coverage.is_target(state, chain[0]) and impact.is_tainted(state, chain[0])

  if chain.size == 1 {
    impact.retired_is_tainted(state, chain[0])
  } else {
    is_followed(state, chain[1..])
    link_is_found(state, chain[0], chain[1])
    impact.taint_spreads(state, chain[0], chain[1])
  }
}

proof fn link_is_found(state: State, outer: Target, inner: Target) {
  require is_valid(state) and coverage.is_over(state)
  require really_leads_to(state, outer, inner) and coverage.is_target(state, inner)
  claim impact.leads_to(state, outer, inner) and coverage.is_target(state, outer)
}

// Nothing is called affected without cause: each link of its chain is really in the bytes.
pub proof fn no_link_is_made_up(state: State, outer: Target, inner: Target) {
  require is_valid(state) and impact.leads_to(state, outer, inner)
  claim really_leads_to(state, outer, inner)

  if outer is :file(digest) {
    prove every finding in coverage.findings_of(state, digest) {
      coverage.is_inside(state, finding.target, digest)
    } by {
      coverage.what_is_true_is_inside(state, digest, finding)
    }
  }
}
