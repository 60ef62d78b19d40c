// Why following one link at a time shows whether any chain leads to something retired.
part of impact

proof fn untainted_has_no_chain(state: State, assessed: Impact, target: Target) {
  require assessed.is_safe(state) and assessed.is_untainted(target)
  claim not is_tainted(state, target)

  prove every chain: Chain {
    if is_chain(state, chain.targets) and chain.targets[0] == target {
      assessed.is_untainted(chain.targets[chain.targets.size - 1])
    }
  }
}

// Each of `found` is retired, or leads to an earlier one.
proof fn has_a_cause(state: State, found: [Target], at: Int) {
  require 0 <= at < found.size
  require every i, target in found {
    is_retired(state, target) or any earlier in 0..i { leads_to(state, target, found[earlier]) }
  }

  decreases at
  claim is_tainted(state, found[at])

  if is_retired(state, found[at]) { retired_is_tainted(state, found[at]) }
  prove every earlier in 0..at {
    if leads_to(state, found[at], found[earlier]) { is_tainted(state, found[at]) }
  } by {
    has_a_cause(state, found, earlier)
    taint_spreads(state, found[at], found[earlier])
  }
}

pub proof fn retired_is_tainted(state: State, target: Target) {
  require is_retired(state, target)
  claim is_tainted(state, target)

  chain_taints(state, Chain { targets: [target] })
}

pub proof fn taint_spreads(state: State, outer: Target, inner: Target) {
  require leads_to(state, outer, inner) and is_tainted(state, inner)
  claim is_tainted(state, outer)

  prove every chain: Chain {
    if is_chain(state, chain.targets)
        and chain.targets[0] == inner
        and is_retired(state, chain.targets[chain.targets.size - 1]) {
      is_tainted(state, outer)
    }
  } by {
    chain_taints(state, Chain { targets: [outer] + chain.targets })
  }
}

// Unless it's retired itself, a target is only tainted through what it leads to.
pub proof fn taint_comes_from_inside(state: State, target: Target) {
  require is_tainted(state, target) and not is_retired(state, target)
  claim any inner: Target { leads_to(state, target, inner) and is_tainted(state, inner) }

  prove every chain: Chain {
    if is_chain(state, chain.targets)
        and chain.targets[0] == target
        and is_retired(state, chain.targets[chain.targets.size - 1]) {
      chain.targets.size > 1
        and leads_to(state, target, chain.targets[1])
        and is_tainted(state, chain.targets[1])
    }
  } by {
    chain_taints(state, Chain { targets: chain.targets[1..] })
  }
}

pub proof fn current_version_has_assets_status(state: State, name: Text, digest: Digest) {
  require state.assets.row(name)?.digest == digest
  claim version_status_of(state, name, digest) == status_of(state, name)

  if is_tainted(state, :file(digest)) { taint_spreads(state, :name(name), :file(digest)) }
  if is_tainted(state, :name(name)) and not is_retired(state, :name(name)) {
    taint_comes_from_inside(state, :name(name))
  }
}

proof fn chain_taints(state: State, chain: Chain) {
  require is_chain(state, chain.targets)
    and is_retired(state, chain.targets[chain.targets.size - 1])
  claim is_tainted(state, chain.targets[0])
}
