// The order in which to replace the affected assets.
part proofs/plan

import json { Json }
import ./coverage
import ./guarantees
import ./impact { Chain, Impact }
import ./order { Group, Link, Rank }
import ./report { Cause, Report }
import ./search { Target }
import ./state { State }
import ./sweep

// An asset doesn't need an edit if it only references affected assets, since mending those clears
// it. `in_cycle` means that it and another step's asset lead to each other.
pub data Step {
  name: Text,
  department: Text,
  needs_edit: Bool,
  in_cycle: Bool,
  findings: List<Cause>,
}

// Until the plan is complete, the search may still add steps.
pub data Plan is Json { is_complete: Bool, steps: List<Step> }

pub fn make(state: State) -> Plan {
  claim result.is_complete == coverage.is_over(state)

  // It has each affected asset once, and nothing else.
  claim every name: Text {
    result.steps.any(step => step.name == name) == is_step(state, name)
  }

  claim every j in 0..result.steps.size {
    every i in 0..j { result.steps[i].name != result.steps[j].name }
  }

  // An asset comes after each one that it has a copy of, at any depth, even in a cycle.
  claim if guarantees.is_valid(state) {
    every i, outer in result.steps {
      every j, inner in result.steps {
        if embeds(state, outer.name, inner.name) { j < i }
      }
    }
  }

  // It comes after each one that it depends on, unless both are marked as in a cycle.
  claim every i, outer in result.steps {
    every j, inner in result.steps {
      if depends_on(state, outer.name, inner.name) { j <= i or (outer.in_cycle and inner.in_cycle) }
    }
  }

  claim if guarantees.is_valid(state) {
    every step in result.steps { report.are_true(state, step.name, step.findings) }
  }

  names = state.assets.all().keys()
  assessed = impact.assess(state, names)
  ranks = rank_tainted(state, assessed)
  affected = names.filter(name => assessed.status(state, name) is :affected)
  prove every name: Text { affected.has(name) == is_step(state, name) }
  ranked = by_rank(affected, ranks)
  in_cycle = shares_group(ranked.map(((_, rank)) => rank.group))
  steps = List.filled_by(
    ranked.size,
    i => step_for(report.describe(state, assessed, ranked[i].0), in_cycle[i]),
  )
  prove every i, step in steps { step.name == ranked[i].0 and step.in_cycle == in_cycle[i] }
  proof steps_are_ranked(state, assessed, ranks)
  Plan { is_complete: sweep.is_finished(state), steps }
}

spec fn is_step(state: State, name: Text) -> Bool {
  state.assets.row(name) is not none and impact.status_of(state, name) is :affected
}

// Whether a chain of copies leads from one asset's current file to the other's.
spec fn embeds(state: State, outer: Text, inner: Text) -> Bool {
  opaque
  any chain: Chain { is_copy_chain(state, chain.targets, outer, inner) }
}

spec fn is_copy_chain(state: State, chain: [Target], outer: Text, inner: Text) -> Bool {
  impact.is_chain(state, chain)
    and chain.size > 1
    and (every target in chain { target is :file(_) })
    and impact.leads_to(state, :name(outer), chain[0])
    and impact.leads_to(state, :name(inner), chain[chain.size - 1])
}

// Whether a chain of copies and references leads from one asset to the other's name, or to a copy
// of it that has to be replaced, without going through a retired name.
spec fn depends_on(state: State, outer: Text, inner: Text) -> Bool {
  opaque
  any chain: Chain { is_dependency(state, chain.targets, outer, inner) }
}

spec fn is_dependency(state: State, chain: [Target], outer: Text, inner: Text) -> Bool {
  impact.is_chain(state, chain)
    and (every target in chain { not is_retired_name(state, target) })
    and chain[0] == :name(outer)
    and (chain[chain.size - 1] == :name(inner)
      or has_copy_of(state, chain[chain.size - 1], :name(inner)))
}

fn by_rank(names: [Text], ranks: Map<Target, Rank>) -> List<(Text, Rank)> {
  proved require every j in 0..names.size {
    every i in 0..j { names[i] != names[j] }
  }

  claim every name: Text { result.any(it => it.0 == name) == names.has(name) }
  claim every (name, rank) in result { ranks.get(:name(name)) == some(rank) }
  claim every j in 0..result.size {
    every i in 0..j {
      result[i].0 != result[j].0 and result[i].1.key() <= result[j].1.key()
    }
  }

  var ranked =
    names.map(name => (name, ranks.get(:name(name)) else panic("an affected name is tainted")))
  ranked.sort_by(((_, rank)) => rank.key())
  ranked
}

// Returns whether each of these sorted groups is there more than once.
fn shares_group(groups: [Group]) -> List<Bool> {
  claim result.size == groups.size
  claim if groups.is_sorted() {
    every i in 0..groups.size {
      result[i] == any j in 0..groups.size { j != i and groups[j] == groups[i] }
    }
  }

  List.filled_by(groups.size, i => groups.get(i - 1) == groups[i] or groups.get(i + 1) == groups[i])
}

fn step_for(take asset: Report, in_cycle: Bool) -> Step {
  Report { name, department, findings, .. } = take asset
  needs_edit = findings.any(cause => cause.kind is not :reference or cause.replace_with is not none)
  Step { name, department, needs_edit, in_cycle, findings }
}

// This ranks files as well as names, since a chain may go through a version that no asset has now.
fn rank_tainted(state: State, assessed: Impact) -> Map<Target, Rank> {
  proved require assessed.is_exact(state)
  claim every target: Target { result.has(target) == assessed.tainted.has(target) }
  claim follows_links(state, result)

  targets = assessed.tainted.keys()
  nodes = number_each(targets)
  copies = links(nodes, targets.map(target => copied_in(state, assessed, target)))
  references = links(nodes, targets.map(target => named_in(state, target)))
  hints = links(nodes, targets.map(target => hints_for(state, assessed, target)))
  ranks = order.ranks(targets.map(target => size_of(state, target)), copies, references, hints)
  prove every outer: Target, inner: Target {
    if nodes.get(outer) is some(from)
        and nodes.get(inner) is some(to)
        and not is_retired_name(state, outer) {
      (if has_copy_of(state, outer, inner) { copies.has((from, to)) })
        and if impact.leads_to(state, outer, inner) {
          copies.has((from, to)) or references.has((from, to))
        }
    }
  }

  var by_target = Map<Target, Rank>()
  for target, node in nodes { by_target[target] = ranks[node] }
  prove every target: Target {
    by_target.get(target) == nodes.get(target).map(node => ranks[node])
  }

  by_target
}

fn number_each(targets: [Target]) -> Map<Target, Int> {
  claim every target: Target {
    match result.get(target) {
      some(node) => targets.get(node) == some(target)
      none => not targets.has(target)
    }
  }

  var nodes = Map<Target, Int>()
  for node, target in targets { nodes[target] = node }
  nodes
}

// Links each node to those of its inner targets that are nodes too.
fn links(nodes: Map<Target, Int>, inners: [List<Target>]) -> List<Link> {
  claim every outer, targets in inners {
    every inner in targets {
      if nodes.get(inner) is some(node) { result.has((outer, node)) }
    }
  }

  var found = List<Link>()
  for outer, targets in inners {
    found.append(targets.filter_map(inner => (outer, try nodes.get(inner))))
  }

  found
}

fn named_in(state: State, outer: Target) -> List<Target> {
  claim every name: Text {
    result.has(:name(name)) == impact.leads_to(state, outer, :name(name))
  }

  impact.inner_targets(state, outer).filter(inner => inner is :name(_))
}

// Returns the tainted files that it leads to, and the assets that those are copies of. A copy of
// any version of an asset has to be replaced by the mended one, so that goes first.
fn copied_in(state: State, assessed: Impact, outer: Target) -> List<Target> {
  claim if assessed.is_exact(state)
      and assessed.reached.has(outer)
      and not is_retired_name(state, outer) {
    every inner: Target {
      if has_copy_of(state, outer, inner) { result.has(inner) }
    }
  }

  files = impact.inner_targets(state, outer)
    .filter(inner => inner is :file(_) and assessed.tainted.has(inner))
  match outer {
    :name(name) => if state.retirements.has(name) { [] } else { files }
    :file(_) => files + sources_of(state, files)
  }
}

fn sources_of(state: State, files: [Target]) -> List<Target> {
  claim every file in files {
    every name: Text {
      if file is :file(digest) and is_source(state, name, digest) { result.has(:name(name)) }
    }
  }

  var sources = List<Target>()
  for file in files {
    if file is :file(digest) {
      current = state.assets.all_with_key(it => it.digest, digest).keys()
      sources.append(current.map(name => Target.name(name)))
      sources.push(:name(report.asset_of(state, file)))
    }
  }

  sources
}

// Whether the asset has this file now, or is the one that a finding of the file names.
spec fn is_source(state: State, name: Text, digest: Text) -> Bool {
  impact.leads_to(state, :name(name), :file(digest))
    or name == report.asset_of(state, :file(digest))
}

// Returns what had better come first, though it needn't. A reference to a retired asset is replaced
// whatever that asset holds, and an asset that once had a copied file may never have been copied.
fn hints_for(state: State, assessed: Impact, outer: Target) -> List<Target> {
  inners = impact.inner_targets(state, outer).filter(inner => assessed.tainted.has(inner))
  match outer {
    :name(name) => if state.retirements.has(name) { inners } else { [] }
    :file(_) => inners.flat_map(inner => match inner {
      :file(digest) => state.holders(digest).map(name => Target.name(name))
      :name(_) => []
    })
  }
}

spec fn is_retired_name(state: State, target: Target) -> Bool {
  target is :name(_) and impact.is_retired(state, target)
}

// Whether no link leads to a later group, and no copy to a later copy group, except from a retired
// name.
spec fn follows_links(state: State, ranks: Map<Target, Rank>) -> Bool {
  (every target: Target {
    if ranks.get(target) is some(rank) { rank.size == size_in(state, target) }
  })
    and every outer: Target, inner: Target {
      if ranks.get(outer) is some(later)
          and ranks.get(inner) is some(earlier)
          and not is_retired_name(state, outer) {
        (if impact.leads_to(state, outer, inner) { earlier.group <= later.group })
          and if has_copy_of(state, outer, inner) {
            earlier.group <= later.group and earlier.copy_group <= later.copy_group
          }
      }
    }
}

spec fn size_in(state: State, target: Target) -> Int {
  match target {
    :name(name) => if state.assets.row(name) is some(asset) {
      state.bytes(asset.digest).size
    } else {
      0
    }
    :file(digest) => state.bytes(digest).size
  }
}

spec fn has_copy_of(state: State, outer: Target, inner: Target) -> Bool {
  match inner {
    :file(_) => impact.leads_to(state, outer, inner) and impact.is_tainted(state, inner)
    :name(name) => outer is :file(_) and any digest: Text {
      impact.leads_to(state, outer, :file(digest))
        and impact.is_tainted(state, :file(digest))
        and is_source(state, name, digest)
    }
  }
}

fn size_of(state: State, target: Target) -> Int {
  claim result == size_in(state, target)

  match target {
    :name(name) => state.file(state.asset(name).digest).size
    :file(digest) => state.file(digest).size
  }
}
