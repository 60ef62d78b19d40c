// Compares random histories with a slow, plain reading of the spec, which shares no search or graph
// code with the server.
import codec
import random
import ./catalog
import ./plan
import ./shelf
import ./state { State }
import ./sweep { RoundSize }

// None of these is part of another, so a plain search for one finds just its references.
const names: List<Text> = ["a.x", "b.x", "c.x", "d.x", "e.x", "f.x"]

// `history` has every upload as a name and a text, oldest first.
type Model { history: List<(Text, Text)> = [], retired: Set<Text> = Set() }

fn Model.current(self, name: Str) -> Text {
  (@history.last_where(upload => upload.0 == name) else panic("every name is uploaded first")).1
}

// The uploads below put a "|" on each side of their base64.
fn has_copy(outer: Str, inner: Str) -> Bool {
  outer.contains(inner)
    or outer.split('|')
      .any(part => codec.from_base64(part) is some(bytes) and bytes.contains(inner))
}

// Returns the names that are retired, or whose file has something retired in it at any depth.
fn Model.tainted(self) -> Set<Text> {
  var bad_names = copy @retired
  var bad_texts = Set.of(@history.filter(upload => @retired.has(upload.0)).map(upload => upload.1))
  loop {
    known = bad_names.size + bad_texts.size
    for (name, text) in @history {
      if bad_names.any(bad => text.contains(bad)) or bad_texts.any(bad => has_copy(text, bad)) {
        bad_texts.add(text)
        if text == @current(name) { bad_names.add(name) }
      }
    }

    if bad_names.size + bad_texts.size == known { return bad_names }
  }
}

type World { state: State = State {}, model: Model = Model {}, rng: random.Rng }

fn World.new(seed: u64) -> World {
  var world = World { rng: random.new(seed) }
  for name in names { world.upload(name, world.new_text("")) }
  world
}

fn World.new_text(self, inside: Str) -> Text { "<version {@model.history.size}: {inside}>" }

fn World.any_name(edit self) -> Text { names[@rng.below(names.size)] }

fn World.upload(edit self, name: Str, text: Str) {
  shelf.put(edit @state, name, text)
  @model.history.push((name, text))
}

// Returns nothing, a name, or a copy of any version of any asset.
fn World.any_part(edit self) -> Text {
  other = copy @model.history[@rng.below(@model.history.size)].1
  match @rng.below(5) {
    0 => ""
    1 | 2 => @any_name()
    3 => other
    else => "|{codec.base64("-".repeat(@rng.below(3)) + other + "-".repeat(@rng.below(3)))}|"
  }
}

fn World.step(edit self) {
  name = @any_name()
  match @rng.below(12) {
    0 => {
      successor = @any_name()
      shelf.retire(edit @state, name, successor) catch _ { return }
      @model.retired.add(name)
    }
    1 => if @model.retired.swap_remove(name) { catalog.reinstate(edit @state, name) }
    2 => shelf.settle(edit @state)
    3 | 4 | 5 => {
      limit = RoundSize { files: 1 + @rng.below(9), targets: 1 + @rng.below(3) }
      outcome = sweep.next_round(@state, limit).search()
      sweep.record(edit @state, outcome)
    }
    _ if @model.retired.has(name) => {}
    6 => @upload(name, @model.current(@any_name()))
    else => {
      (first, second) = (@any_part(), @any_part())
      @upload(name, @new_text("{first} {second}"))
    }
  }
}

fn World.check_statuses(self) {
  tainted = @model.tainted()
  for name in names {
    match shelf.status(@state, name) {
      :retired => expect @model.retired.has(name)
      :affected => expect tainted.has(name) and not @model.retired.has(name)
      :checking => expect not sweep.is_finished(@state) and not @model.retired.has(name)
      :clear => expect not tainted.has(name)
    }
  }
}

fn World.check_plan(self) {
  tainted = @model.tainted()
  steps = plan.make(@state).steps
  expect steps.map(step => step.name).sorted()
    == names.filter(name => tainted.has(name) and not @model.retired.has(name))

  for at, step in steps {
    expect not step.findings.is_empty()
    text = @model.current(step.name)
    for later in steps[at + 1..] {
      later_text = @model.current(later.name)
      expect later_text == text or not has_copy(text, later_text)

      // Only in a cycle may a step reference a later one.
      if text.contains(later.name) { expect step.in_cycle and later.in_cycle }
    }
  }
}

// Edits only the assets that the plan says need an edit.
fn World.follow_plan(edit self) {
  steps = plan.make(@state).steps
  for step in steps {
    if step.needs_edit { @upload(step.name, @new_text("mended")) }
  }
}

test "every status agrees with the model, during the search and after it" (seed: u64) {
  set_time_limit(120s)
  var world = World.new(seed)
  for _ in 0..30 {
    world.step()
    world.check_statuses()
  }

  shelf.settle(edit world.state)
  world.check_statuses()
}

test "the plan has each affected asset, inner ones first, and following it clears all" (seed: u64) {
  set_time_limit(120s)
  var world = World.new(seed)
  for _ in 0..30 { world.step() }
  shelf.settle(edit world.state)
  world.check_plan()

  world.follow_plan()
  shelf.settle(edit world.state)
  expect world.model.tainted() == world.model.retired
  expect plan.make(world.state).steps.is_empty()
}
