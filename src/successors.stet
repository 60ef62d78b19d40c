// Which successors an asset needs, so that the plan can put their steps before its own.
import ./catalog
import ./impact
import ./search { Target }
import ./state { State }

// Whether the asset's file is, holds or names something retired that `successor` is to replace.
pub spec fn needs_successor(state: State, name: Text, successor: Text) -> Bool {
  state.retirements.row(name) is none
    and state.assets.row(name) is some(asset)
    and any target: Target {
      (target == :file(asset.digest) or impact.leads_to(state, :file(asset.digest), target))
        and is_replaced_by(state, target, successor)
    }
}

pub spec fn is_replaced_by(state: State, target: Target, successor: Text) -> Bool {
  impact.is_retired(state, target)
    and impact.retired_asset(state, target) is some(retired)
    and catalog.replacement(state, retired) == successor
}

// Returns the `replace_with` of each retired name and file. That's slow to work out for a file that
// thousands of assets have had, so a plan does it once.
pub fn replacements(state: State) -> Map<Target, Text> {
  claim are_replacements(state, result)

  names = state.retirements.all().keys()
  versions = state.versions.all().keys().filter(((name, _)) => state.retirements.has(name))
  retired =
    names.map(name => Target.name(name)) + versions.map(((_, digest)) => Target.file(digest))
  prove every target: Target {
    if impact.is_retired(state, target) { retired.has(target) }
  }

  var replace_with = Map<Target, Text>()
  for done, target in retired {
    invariant every other: Target, successor: Text {
      (replace_with.get(other) == some(successor))
        == (retired[..done].has(other) and is_replaced_by(state, other, successor))
    }

    name = impact.retired_asset(state, target) else continue
    replace_with[target] = catalog.replacement_for_retired(state, name)
  }

  replace_with
}

pub spec fn are_replacements(state: State, replace_with: Map<Target, Text>) -> Bool {
  every target: Target, successor: Text {
    (replace_with.get(target) == some(successor)) == is_replaced_by(state, target, successor)
  }
}

pub fn needed_successors(state: State, replace_with: Map<Target, Text>, name: Text) -> List<Text> {
  proved require are_replacements(state, replace_with)
  claim every successor: Text {
    result.has(successor) == needs_successor(state, name, successor)
  }

  if state.retirements.has(name) { return [] }
  file = Target.file(state.asset(name).digest)
  var targets = impact.inner_targets(state, file)
  targets.push(file)
  targets.filter_map(target => replace_with.get(target))
}
