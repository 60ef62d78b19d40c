// The order in which to replace the affected assets.
import json { Json }
import ./impact { Impact }
import ./order { Link, Rank }
import ./report { Cause, Report }
import ./search { Target }
import ./state { State }
import ./sweep

// An asset doesn't need an edit if it only references affected assets, since mending those clears
// it. `in_cycle` means that it and another step's asset lead to each other.
pub data Step {
  name: Text,
  department: Text,
  needs_edit: Bool,
  in_cycle: Bool,
  findings: List<Cause>,
}

// Until the plan is complete, the search may still add steps.
pub data Plan is Json { is_complete: Bool, steps: List<Step> }

pub fn make(state: State) -> Plan {
  names = state.assets.all().keys()
  assessed = impact.assess(state, names)
  ranks = rank_tainted(state, assessed)
  var ranked = names
    .filter(name => assessed.status(state, name) is :affected)
    .map(name => (name, ranks.get(:name(name)) else panic("an affected name is tainted")))
  ranked.sort_by(((_, rank)) => rank.key())

  var group_sizes = Map<Int, Int>()
  for (_, rank) in ranked { group_sizes.increment(rank.group) }
  steps = ranked.map(((name, rank)) => {
    step_for(report.describe(state, assessed, name), group_sizes.get(rank.group) != some(1))
  })

  Plan { is_complete: sweep.is_finished(state), steps }
}

fn step_for(take asset: Report, in_cycle: Bool) -> Step {
  Report { name, department, findings, .. } = take asset
  needs_edit = findings.any(cause => cause.kind is not :reference or cause.replace_with is not none)
  Step { name, department, needs_edit, in_cycle, findings }
}

// This ranks files as well as names, since a chain may go through a version that no asset has now.
fn rank_tainted(state: State, assessed: Impact) -> Map<Target, Rank> {
  targets = assessed.tainted.keys()
  var nodes = Map<Target, Int>()
  for node, target in targets { nodes[target] = node }

  var copies = List<Link>(), references = List<Link>()
  for outer, target in targets {
    for inner in impact.inner_targets(state, target) {
      node = nodes.get(inner) else continue
      if inner is :name(_) { references.push((outer, node)) } else { copies.push((outer, node)) }

      // A copy of any version of an asset has to be replaced by the mended one, so that goes first.
      if target is :file(_) and inner is :file(digest) {
        for name in state.holders(digest) {
          if nodes.get(:name(name)) is some(holder) { copies.push((outer, holder)) }
        }
      }
    }
  }

  ranks = order.ranks(targets.map(target => size_of(state, target)), copies, references)
  var by_target = Map<Target, Rank>()
  for node, target in targets { by_target[target] = ranks[node] }
  by_target
}

fn size_of(state: State, target: Target) -> Int {
  match target {
    :name(name) => state.file(state.asset(name).digest).size
    :file(digest) => state.file(digest).size
  }
}
