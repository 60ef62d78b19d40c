// Works out which assets are affected, by following what has been found in each file. No status is
// stored, so none can be left behind by an upload or a retirement.
part proofs/impact

import graph
import ./coverage
import ./labels { Digest }
import ./problems { Problem }
import ./search { Target }
import ./state { State }
import ./sweep

// An asset is `checking` if nothing retired has been found in it, but the search isn't over. It's
// `unreadable` if it would be clear, but some of its own file couldn't be opened.
pub type Status = retired | affected | checking | unreadable | clear

// A name leads to its asset's current file, and a file to what it contains or references.
pub spec fn leads_to(state: State, outer: Target, inner: Target) -> Bool {
  match outer {
    :name(name) => state.assets.row(name) is some(asset) and inner == :file(asset.digest)
    :file(digest) => state.findings.of(digest).any(it => it.target == inner)
  }
}

// A retired asset's name is retired, and so is each file that it has had.
pub spec fn is_retired(state: State, target: Target) -> Bool {
  match target {
    :name(name) => state.retirements.row(name) is not none
    :file(digest) => state.files.row(digest) is some(file) and file.size > 0 and any name: Text {
      state.versions.row((name, digest)) is not none and state.retirements.row(name) is not none
    }
  }
}

pub spec data Chain { targets: List<Target> }

pub spec fn is_chain(state: State, chain: [Target]) -> Bool {
  chain.size > 0 and every i in 1..chain.size { leads_to(state, chain[i - 1], chain[i]) }
}

// Whether it's retired, or some chain of findings leads from it to something that is.
pub spec fn is_tainted(state: State, target: Target) -> Bool {
  opaque
  any chain: Chain {
    is_chain(state, chain.targets)
      and chain.targets[0] == target
      and is_retired(state, chain.targets[chain.targets.size - 1])
  }
}

// The status that everyone has to be told.
pub spec fn status_of(state: State, name: Text) -> Status {
  if is_retired(state, :name(name)) { return :retired }
  if is_tainted(state, :name(name)) { return :affected }
  if not coverage.is_over(state) { return :checking }
  if problem_of(state, name) is none { :clear } else { :unreadable }
}

// The same for one of an asset's versions, which is judged by its own file.
pub spec fn version_status_of(state: State, name: Text, digest: Digest) -> Status {
  if is_retired(state, :name(name)) { return :retired }
  if is_tainted(state, :file(digest)) { return :affected }
  if not coverage.is_over(state) { return :checking }
  if state.files.row(digest)?.problem is none { :clear } else { :unreadable }
}

pub spec fn problem_of(state: State, name: Text) -> Problem? {
  asset = try state.assets.row(name)
  (try state.files.row(asset.digest)).problem
}

pub spec fn file_in(state: State, target: Target) -> Digest {
  match target {
    :name(name) => state.assets.row(name)?.digest else ""
    :file(digest) => digest
  }
}

// Returns the file that a target is, or that it stands for now if it's a name.
pub fn file_of(state: State, target: Target) -> Digest {
  claim result == file_in(state, target)

  match target {
    :name(name) => state.asset(name).digest
    :file(digest) => digest
  }
}

pub fn inner_targets(state: State, target: Target) -> List<Target> {
  claim every inner: Target { result.has(inner) == leads_to(state, target, inner) }

  match target {
    :name(name) => [:file(state.asset(name).digest)]
    :file(digest) => state.findings_in(digest).map(finding => finding.target)
  }
}

// Returns the retired asset that has this name, or has had this file. An empty file is nobody's
// logo, even if a retired asset was once empty.
pub fn retired_asset(state: State, target: Target) -> Text? {
  claim (result is not none) == is_retired(state, target)
  claim if result is some(name) and target is :file(digest) {
    state.versions.row((name, digest)) is not none
  }

  match target {
    :name(name) => if state.retirements.has(name) { name } else { none }
    :file(digest) if state.file(digest).size == 0 => none
    :file(digest) => state.holders(digest).first_where(name => state.retirements.has(name))
  }
}

// `reached` is the targets that were assessed, and all that they lead to, nearest first. `tainted`
// is those of them that are retired or lead to something that is.
pub type Impact { pub readonly reached: Set<Target>, pub readonly tainted: Set<Target> }

spec fn Impact.is_untainted(self, target: Target) -> Bool {
  @reached.has(target) and not @tainted.has(target)
}

// Whether what's untainted isn't retired, and leads only to what's untainted.
spec fn Impact.is_safe(self, state: State) -> Bool {
  (every target: Target {
    if @is_untainted(target) { not is_retired(state, target) }
  })
    and every outer: Target, inner: Target {
      if @is_untainted(outer) and leads_to(state, outer, inner) { @is_untainted(inner) }
    }
}

// Whether `tainted` is right about all that was reached.
pub spec fn Impact.is_exact(self, state: State) -> Bool {
  (every target: Target {
    @tainted.has(target) == (@reached.has(target) and is_tainted(state, target))
  })
    and every outer: Target, inner: Target {
      if @reached.has(outer) and leads_to(state, outer, inner) { @reached.has(inner) }
    }
}

pub fn assess(state: State, names: [Text]) -> Impact {
  claim result.is_safe(state) and result.is_exact(state)
  claim every name in names { result.reached.has(:name(name)) }

  (reached, outers) = explore(state, names.map(name => Target.name(name)))
  targets = reached.keys()
  retired = targets.filter(target => retired_asset(state, target) is not none)
  tainted = graph.reachable(retired, target => outers.get(target) else [])

  prove every target in targets {
    if is_retired(state, target) { tainted.has(target) }
  }

  prove every outer in targets {
    every inner: Target {
      if leads_to(state, outer, inner) { reached.has(inner) }
    }
  }

  prove every outer: Target, inner: Target {
    if tainted.has(inner) and has_link(outers, outer, inner) { tainted.has(outer) }
  }

  assessed = Impact { reached, tainted }
  prove every target: Target {
    if assessed.is_untainted(target) { not is_tainted(state, target) }
  } by {
    untainted_has_no_chain(state, assessed, target)
  }

  spec found = assessed.tainted.keys()
  prove every at, target in found {
    assessed.reached.has(target) and is_tainted(state, target)
  } by {
    has_a_cause(state, found, at)
  }

  assessed
}

spec fn has_link(outers: Map<Target, List<Target>>, outer: Target, inner: Target) -> Bool {
  outers.get(inner) is some(listed) and listed.has(outer)
}

// Returns `starts` and all that they lead to, nearest first. It also returns, for each target that
// one of those leads to, the ones that do.
fn explore(state: State, starts: [Target]) -> (Set<Target>, Map<Target, List<Target>>) {
  claim every start in starts { result.0.has(start) }
  claim every outer: Target, inner: Target {
    has_link(result.1, outer, inner) == (result.0.has(outer) and leads_to(state, outer, inner))
  }

  claim every outer: Target, inner: Target {
    if has_link(result.1, outer, inner) { result.0.has(inner) }
  }

  var reached = Set.of(starts), outers = Map<Target, List<Target>>(), done = 0
  while done < reached.size {
    invariant 0 <= done <= reached.size and every start in starts { reached.has(start) }
    invariant every outer: Target, inner: Target {
      if has_link(outers, outer, inner) {
        reached.has(outer) and reached.has(inner) and leads_to(state, outer, inner)
      }
    }

    invariant every at in 0..done {
      every inner: Target {
        if leads_to(state, reached.key_at(at), inner) {
          has_link(outers, reached.key_at(at), inner)
        }
      }
    }

    outer = copy reached.key_at(done)
    inners = inner_targets(state, outer)
    add_links(edit outers, outer, inners)
    reached.extend(inners)
    done += 1
  }

  (reached, outers)
}

fn add_links(edit outers: Map<Target, List<Target>>, target: Target, inners: [Target]) {
  claim every outer: Target, inner: Target {
    has_link(outers, outer, inner)
      == (has_link(old outers, outer, inner) or (outer == target and inners.has(inner)))
  }

  for inner in inners { outers.get_or_insert(inner, []).push(target) }
}

pub fn Impact.status(self, state: State, name: Str) -> Status {
  require @reached.has(:name(name))
  claim if @is_exact(state) { result == status_of(state, name) }
  claim if result is :clear { @is_untainted(:name(name)) and sweep.is_finished(state) }
  claim (result is :retired) == is_retired(state, :name(name))
  claim if @is_untainted(:name(name)) and sweep.is_finished(state) {
    result is :clear | :unreadable | :retired
  }

  judged = Target.name(name)
  decide_status(state, name, judged, @tainted.has(judged))
}

// A version's status, and the nearest retired asset that its file is or leads to.
pub data Verdict { status: Status, nearest_retired: Text? }

pub fn assess_version(state: State, name: Str, digest: Digest) -> Verdict {
  claim result.status == version_status_of(state, name, digest)

  nearest = nearest_retired(state, :file(digest))
  status = decide_status(state, name, :file(digest), nearest is not none)
  Verdict { status, nearest_retired: nearest }
}

// What's judged is the asset's name, or the file of one of its versions.
fn decide_status(state: State, name: Str, judged: Target, leads_to_retired: Bool) -> Status {
  if state.retirements.has(name) { return :retired }
  if leads_to_retired { return :affected }

  // It isn't enough that this file's own search is over. A file inside it may yet be affected.
  if not sweep.is_finished(state) { return :checking }
  if state.file(file_of(state, judged)).problem is none { :clear } else { :unreadable }
}

// Returns the nearest retired asset that this target is or leads to. Unlike `assess`, it stops
// there, and keeps no links, of which there may be millions.
fn nearest_retired(state: State, start: Target) -> Text? {
  claim (result is not none) == is_tainted(state, start)

  var reached = Set.of([start]), done = 0
  while done < reached.size {
    invariant 0 <= done <= reached.size and reached.has(start)
    invariant every target: Target {
      if reached.has(target) and is_tainted(state, target) { is_tainted(state, start) }
    }

    invariant every at in 0..done { is_passed(state, reached, reached.key_at(at)) }

    outer = copy reached.key_at(done)
    if retired_asset(state, outer) is some(name) {
      proof retired_is_tainted(state, outer)
      return name
    }

    prove every inner: Target {
      if leads_to(state, outer, inner) and is_tainted(state, inner) { is_tainted(state, outer) }
    } by {
      taint_spreads(state, outer, inner)
    }

    reached.extend(inner_targets(state, outer))
    done += 1
  }

  proof untainted_has_no_chain(state, Impact { reached, tainted: Set() }, start)
  none
}

// Whether the target isn't retired, and all that it leads to has been reached.
spec fn is_passed(state: State, reached: Set<Target>, target: Target) -> Bool {
  not is_retired(state, target) and every inner: Target {
    if leads_to(state, target, inner) { reached.has(inner) }
  }
}
