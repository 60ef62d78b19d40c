// The plan that clients see: the affected assets, in the order in which to replace them. waits.stet
// says what has to come first, and ranking.stet works out the order.
part proofs/plan

import json { Json }
import ./coverage
import ./guarantees
import ./impact { Chain, Impact }
import ./nesting
import ./order { Group, Rank }
import ./ranking
import ./report { Report, ReportedFinding }
import ./search { Target }
import ./state { State }
import ./successors
import ./sweep
import ./waits { Node, Route, Strength, depends_on, embeds, wait_for_each_other, waits_for }

// An asset doesn't need an edit if it only references affected assets, since mending those clears
// it. `in_cycle` means that it and another step's asset lead to each other.
pub data Step {
  name: Text,
  department: Text,
  needs_edit: Bool,
  in_cycle: Bool,
  findings: List<ReportedFinding>,
}

// Until the plan is complete, the search may still add steps. The `unreadable` assets have to be
// checked by hand.
pub data Plan is Json { is_complete: Bool, steps: List<Step>, unreadable: List<Text> }

pub fn make(state: State) -> Plan {
  claim result.is_complete == coverage.is_over(state)

  // It has each affected asset once, and nothing else.
  claim every name: Text {
    result.steps.any(step => step.name == name) == is_step(state, name)
  }

  claim every j in 0..result.steps.size {
    every i in 0..j { result.steps[i].name != result.steps[j].name }
  }

  // An asset comes after each one that it has a copy of, at any depth, even in a cycle. Only
  // files that hold each other may come in any order.
  claim every i, outer in result.steps {
    every j, inner in result.steps {
      if embeds(state, outer.name, inner.name) { j < i or embeds(state, inner.name, outer.name) }
    }
  }

  // It comes after each one that it depends on, unless both are marked as in a cycle.
  claim every i, outer in result.steps {
    every j, inner in result.steps {
      if depends_on(state, outer.name, inner.name) { j <= i or (outer.in_cycle and inner.in_cycle) }
    }
  }

  // It comes after each one that it waits for, unless that waits for it as strongly.
  claim every strength: Strength {
    every i, outer in result.steps {
      every j, inner in result.steps {
        if waits_for(state, strength, outer.name, inner.name) {
          j < i or waits_for(state, strength, inner.name, outer.name)
        }
      }
    }
  }

  // It waits for each step that one of its findings has as `replace_with`.
  claim if guarantees.is_valid(state) {
    every step in result.steps {
      every finding in step.findings {
        if finding.replace_with is some(successor) and is_step(state, successor) {
          waits_for(state, :successor, step.name, successor)
        }
      }
    }
  }

  // Only firm waits put it in a cycle.
  claim every i, step in result.steps {
    if step.in_cycle {
      any j, other in result.steps { j != i and wait_for_each_other(state, step.name, other.name) }
    }
  }

  claim if guarantees.is_valid(state) {
    every step in result.steps { report.are_true(state, step.name, step.findings) }
  }

  claim every name: Text {
    result.unreadable.has(name)
      == (state.assets.row(name) is not none and impact.status_of(state, name) is :unreadable)
  }

  names = state.assets.all().keys()
  assessed = impact.assess(state, names)
  ranks = ranking.rank_tainted(state, assessed)
  affected = names.filter(name => assessed.status(state, name) is :affected)
  prove every name: Text { affected.has(name) == is_step(state, name) }
  ranked = by_rank(affected, ranks)
  in_cycle = shares_group(ranked.map(((_, rank)) => rank.group))
  steps = List.filled_by(
    ranked.size,
    i => step_for(report.describe(state, assessed, ranked[i].0), in_cycle[i]),
  )
  prove every i, step in steps { step.name == ranked[i].0 and step.in_cycle == in_cycle[i] }
  prove if guarantees.is_valid(state) {
    every step in steps {
      report.name_needed_successors(state, step.name, step.findings)
    }
  }

  proof steps_are_ranked(state, assessed, ranks)
  proof a_needed_successor_is_waited_for(state)
  proof a_shared_group_is_a_cycle(state, ranks, ranked)
  prove every i, step in steps {
    if step.in_cycle {
      any j in 0..steps.size { j != i and ranked[j].1.group == ranked[i].1.group }
    }
  }

  unreadable = names.filter(name => assessed.status(state, name) is :unreadable)
  Plan { is_complete: sweep.is_finished(state), steps, unreadable }
}

spec fn is_step(state: State, name: Text) -> Bool {
  state.assets.row(name) is not none and impact.status_of(state, name) is :affected
}

fn by_rank(names: [Text], ranks: Map<Target, Rank>) -> List<(Text, Rank)> {
  proved require every j in 0..names.size {
    every i in 0..j { names[i] != names[j] }
  }

  claim every name: Text { result.any(it => it.0 == name) == names.has(name) }
  claim every (name, rank) in result { ranks.get(:name(name)) == some(rank) }
  claim every j in 0..result.size {
    every i in 0..j {
      result[i].0 != result[j].0 and result[i].1.key() <= result[j].1.key()
    }
  }

  var ranked =
    names.map(name => (name, ranks.get(:name(name)) else panic("an affected name is tainted")))
  ranked.sort_by(((_, rank)) => rank.key())
  ranked
}

// Returns whether each of these sorted groups is there more than once.
fn shares_group(groups: [Group]) -> List<Bool> {
  claim result.size == groups.size
  claim if groups.is_sorted() {
    every i in 0..groups.size {
      result[i] == any j in 0..groups.size { j != i and groups[j] == groups[i] }
    }
  }

  List.filled_by(groups.size, i => groups.get(i - 1) == groups[i] or groups.get(i + 1) == groups[i])
}

fn step_for(take asset: Report, in_cycle: Bool) -> Step {
  Report { name, department, findings, .. } = take asset
  needs_edit = findings.any(it => it.kind is not :reference or it.replace_with is not none)
  Step { name, department, needs_edit, in_cycle, findings }
}
