// Compares random histories of archives with a plain reading of the rules for them. The model never
// unpacks anything, since it knows what it packed. model.tests has the spellings and the waits.
import random
import /test/common/packing { gzipped, item, zipped }
import ./impact
import ./labels
import ./plan
import ./report
import ./shelf
import ./state { State }
import ./sweep { RoundSize }
import ./warnings

const names: List<Text> = ["old.html", "one.html", "two.html", "three.html", "four.html"]

type Tree = plain(Text) | gzip(List<Tree>) | zip(List<Member>)
data Member { name: Text, tree: Tree, method: u16, flags: u16 }

fn Tree.bytes(self) -> List<u8> {
  match self {
    :plain(text) => text.bytes
    :gzip(only) => gzipped(only[0].bytes())
    :zip(members) => zipped(members.map(it => item(it.name, it.tree.bytes(), it.method, it.flags)))
  }
}

// What's searched, in order, and each problem that's met.
data Piece { inside: List<Text>, bytes: List<u8> }
data Version { name: Text, tree: Tree, pieces: List<Piece> = [], problems: List<Text> = [] }

fn Version.walk(edit self, tree: Tree, inside: [Text]) {
  match tree {
    :plain(_) => {}
    _ if inside.size == 4 => @problems.push("too_large")
    :gzip(only) => @walk(only[0], inside + [""])
    :zip(members) => for member in members {
      if member.flags == 1 {
        @problems.push("encrypted")
      } else if member.method == 12 {
        @problems.push("unsupported")
      } else {
        @walk(member.tree, inside + [member.name])
      }
    }
  }

  @pieces.push(Piece { inside, bytes: tree.bytes() })
}

fn Version.bytes(self) -> [u8] { @pieces[@pieces.size - 1].bytes }

// Returns the first piece that has these bytes, and their offset in it.
fn Version.find(self, part: [u8]) -> (List<Text>, Int)? {
  if part == @bytes() { return none }
  @pieces.filter_map(piece => (piece.inside, try piece.bytes.find_bytes(part))).first()
}

type World { state: State = State {}, history: List<Version> = [], rng: random.Rng }

fn World.any_tree(edit self, levels: Int) -> Tree {
  match @rng.below(if levels == 0 { 4 } else { 9 }) {
    0 => :plain("({@rng.below(1_000)})")
    1 => :plain("({names[@rng.below(names.size)]}{" ".repeat(@rng.below(2) * 900)})")
    2 | 3 => @history[@rng.below(@history.size)].tree
    4 | 5 => :gzip([@any_tree(levels - 1)])
    else => :zip(List.filled_by(1 + @rng.below(3), _ => @any_member(levels - 1)))
  }
}

fn World.any_member(edit self, levels: Int) -> Member {
  (method, flags): (u16, u16) = match @rng.below(12) {
    0 => (8, 1)
    1 => (12, 0)
    2 | 3 => (0, 0)
    4 | 5 => (8, 8)
    else => (8, 0)
  }

  Member { name: "entry {@rng.below(3)}", tree: @any_tree(levels), method, flags }
}

fn World.upload(edit self, name: Text, tree: Tree) {
  var version = Version { name, tree }
  version.walk(tree, [])
  shelf.put(edit @state, name, version.bytes())
  @history.push(version)
}

// The first name is retired at some point, and the search goes on between the uploads.
fn World.new(seed: u64) -> World {
  var world = World { rng: random.new(seed) }
  world.upload("new.html", :plain("NEW LOGO"))
  world.upload(names[0], :plain("OLD LOGO"))
  retire_at = world.rng.below(8)
  for i in 0..8 {
    tree = world.any_tree(2)
    world.upload(names[1 + i % 4], tree)
    if i == retire_at { shelf.retire(edit world.state, names[0], "new.html") }
    for _ in 0..world.rng.below(3) {
      limit = RoundSize {
        files: 1 + world.rng.below(9),
        targets: 2,
        bytes: 1 + world.rng.below(3_000),
      }

      outcome = sweep.next_round(world.state, limit).search()
      sweep.record(edit world.state, outcome)
    }
  }

  shelf.settle(edit world.state)
  world
}

fn World.current(self, name: Str) -> Version {
  @history.last_where(version => version.name == name) else panic("every name is uploaded")
}

// A name, or the bytes of a version.
data Bad { is_name: Bool, bytes: List<u8> }

fn World.tainted(self) -> Set<Bad> {
  var bad = Set.of([
    Bad { is_name: true, bytes: names[0].bytes },
    Bad { is_name: false, bytes: "OLD LOGO".bytes },
  ])
  loop {
    known = bad.size
    for version in @history {
      file = Bad { is_name: false, bytes: version.bytes() }
      if bad.any(it => version.find(it.bytes) is not none) { bad.add(file) }
      if bad.has(file) and @current(version.name).bytes() == file.bytes {
        bad.add(Bad { is_name: true, bytes: version.name.bytes })
      }
    }

    if bad.size == known { return bad }
  }
}

fn World.check_asset(self, name: Text, tainted: Set<Bad>) {
  version = @current(name)
  told = report.describe(@state, impact.assess(@state, [name]), name)
  expect told.problem.map(problem => "{problem}") == version.problems.first()
  if not tainted.has(Bad { is_name: true, bytes: name.bytes }) {
    expect told.status == if version.problems.is_empty() { :clear } else { :unreadable }
    return
  }

  var expected = List<(Text, List<Text>, Int)>()
  for bad in tainted {
    (inside, offset) = version.find(bad.bytes) else continue
    target = if bad.is_name { bad.bytes.utf8_lossy() } else { labels.digest_of(bad.bytes) }
    if target != name { expected.push((target, inside, offset)) }
  }

  if version.bytes() == "OLD LOGO".bytes { expected.push((told.sha256, [], 0)) }
  expect told.status == :affected
  expect told.findings.map(it => (it.sha256 else it.asset, it.inside, it.offset)).sorted()
    == expected.sorted()
}

fn World.check_version(self, version: Version, tainted: Set<Bad>) {
  notice = warnings.notice_for(@state, version.name, labels.digest_of(version.bytes()))
  if tainted.has(Bad { is_name: false, bytes: version.bytes() }) {
    expect notice.status == if version.name == names[0] { :retired } else { :affected }
  } else if version.problems.first() is some(problem) {
    expect notice.status == :unreadable and notice.warning is some(text) and text.contains(problem)
  } else {
    expect notice.status == :clear
  }
}

test "each archive's status, problem, findings and place in the plan are the model's" (seed: u64) {
  set_time_limit(120s)
  world = World.new(seed)
  tainted = world.tainted()
  for name in names[1..] { world.check_asset(name, tainted) }
  for version in world.history { world.check_version(version, tainted) }

  steps = plan.make(world.state).steps
  for at, step in steps {
    for later in steps[at + 1..] {
      expect world.current(step.name).find(world.current(later.name).bytes()) is none
    }
  }
}
