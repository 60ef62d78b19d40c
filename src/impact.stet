// Works out which assets are affected, by following what has been found in each file. No status is
// stored, so none can be left behind by an upload or a retirement.
import graph
import ./search { Target }
import ./state { State }
import ./sweep

// An asset is `checking` if nothing retired has been found in it, but the search isn't over.
pub type Status = retired | affected | checking | clear

// A name leads to its asset's current file, and a file to what it contains or references.
pub fn inner_targets(state: State, target: Target) -> List<Target> {
  match target {
    :name(name) => [:file(state.asset(name).digest)]
    :file(digest) => state.findings_in(digest).map(finding => finding.target)
  }
}

// Returns the retired asset that has this name, or has had this file. An empty file is nobody's
// logo, even if a retired asset was once empty.
pub fn retired_asset(state: State, target: Target) -> Text? {
  match target {
    :name(name) => if state.retirements.has(name) { name } else { none }
    :file(digest) if state.file(digest).size == 0 => none
    :file(digest) => state.holders(digest).first_where(name => state.retirements.has(name))
  }
}

// `reached` is the names that were assessed, and all that they lead to, nearest first. `tainted` is
// those of them that are retired or lead to something that is.
pub type Impact { pub readonly reached: Set<Target>, pub readonly tainted: Set<Target> }

pub fn assess(state: State, names: [Text]) -> Impact {
  starts = names.map(name => Target.name(name))
  reached = graph.reachable(starts, target => inner_targets(state, target))
  var outers = Map<Target, List<Target>>(), retired = List<Target>()
  for target in reached.keys() {
    if retired_asset(state, target) is not none { retired.push(target) }
    for inner in inner_targets(state, target) { outers.get_or_insert(inner, []).push(target) }
  }

  Impact { reached, tainted: graph.reachable(retired, target => outers.get(target) else []) }
}

pub fn Impact.status(self, state: State, name: Str) -> Status {
  require @reached.has(:name(name))

  if state.retirements.has(name) { return :retired }
  if @tainted.has(:name(name)) { return :affected }

  // It isn't enough that this file's own search is over. A file inside it may yet be affected.
  if sweep.is_finished(state) { :clear } else { :checking }
}
