// Compares random histories with a slow, plain reading of the spec, which shares no search or graph
// code with the server.
import codec
import json
import random
import sha256
import ./catalog
import ./impact
import ./plan
import ./report
import ./shelf
import ./state { State }
import ./sweep { Outcome, RoundSize }
import ./warnings

// None of these is part of another, so a plain search for one finds just its references.
const names: List<Text> = ["a.x", "b.x", "c.x", "d.x", "e.x", "f g.x"]

// `history` has every upload as a name and a text, oldest first.
type Model { history: List<(Text, Text)> = [], retired: Set<Text> = Set() }

fn Model.current(self, name: Str) -> Text {
  (@history.last_where(upload => upload.0 == name) else panic("every name is uploaded first")).1
}

// The escapes that the uploads below use.
const escapes: [(Str, Str)] = [
  ("%20", " "),
  ("%25", "%"),
  ("%26", "&"),
  ("%3C", "<"),
  ("%3E", ">"),
  ("%5C", `\`),
  ("&lt;", "<"),
  ("&gt;", ">"),
  (`\"`, `"`),
  (`\/`, "/"),
  (`\\`, `\`),
  ("=\n", ""),
  ("=\r\n", ""),
  ("%2E", "."),
  ("&#46;", "."),
  (`\u002e`, "."),
  ("%61", "a"),
  ("&#10;", "\n"),
  (`\n`, "\n"),
  ("%2B", "+"),
  ("%2F", "/"),
  ("%3D", "="),
  ("&amp;", "&"),
]

const escape_starts = ascii_set(`%&\=`)

fn unescape(text: Str) -> Text {
  var plain = "", rest = text
  while rest.find_in(escape_starts) is some(at) {
    plain.add(rest[..at])
    (spelling, meaning) = escapes.first_where(escape => rest[at..].starts_with(escape.0))
      else (rest[at..at + 1], rest[at..at + 1])
    plain.add(meaning)
    rest = rest[at + spelling.size..]
  }

  plain + rest
}

fn decode(base64: Str) -> List<u8>? {
  codec.from_base64(base64.words().list().join("").replace("=", ""))
}

// The uploads below put a "|" on each side of their base64.
fn has_copy(outer: Str, inner: Str) -> Bool {
  plain = unescape(outer)
  outer.contains(inner)
    or plain.contains(inner)
    or plain.split('|').any(part => decode(part) is some(bytes) and bytes.contains(inner))
}

fn as_name(text: Str) -> Text { text.lower_ascii().replace("+", " ") }

fn mentions(text: Str, name: Str) -> Bool { as_name(unescape(text)).contains(name) }

// The names that are retired, or whose file has something retired in it at any depth, and the
// versions that are or have.
data Tainted { names: Set<Text>, texts: Set<Text> }

fn Model.tainted(self) -> Tainted {
  var bad_names = copy @retired
  var bad_texts = Set.of(@history.filter(upload => @retired.has(upload.0)).map(upload => upload.1))
  loop {
    known = bad_names.size + bad_texts.size
    for (name, text) in @history {
      if bad_names.any(bad => mentions(text, bad)) or bad_texts.any(bad => has_copy(text, bad)) {
        bad_texts.add(text)
        if text == @current(name) { bad_names.add(name) }
      }
    }

    if bad_names.size + bad_texts.size == known {
      return Tainted { names: bad_names, texts: bad_texts }
    }
  }
}

// `round` has been searched and isn't recorded yet, so other changes can come in between.
type World {
  state: State = State {},
  model: Model = Model {},
  round: Outcome? = none,
  rng: random.Rng,
}

fn World.new(seed: u64) -> World {
  var world = World { rng: random.new(seed) }
  for name in names { world.upload(name, world.new_text("")) }
  world
}

// The marks give its base64 the digits that differ between the two alphabets.
fn World.new_text(self, inside: Str) -> Text {
  "<version {@model.history.size}???>>> &amp; \"/ {inside}>"
}

fn World.any_name(edit self) -> Text { names[@rng.below(names.size)] }

fn World.upload(edit self, name: Str, text: Str) {
  shelf.put(edit @state, name, text)
  @model.history.push((name, text))
}

// Returns nothing, a name, or a copy of any version of any asset.
fn World.any_part(edit self) -> Text {
  other = copy @model.history[@rng.below(@model.history.size)].1
  match @rng.below(5) {
    0 => ""
    1 | 2 => @any_reference()
    3 => if other.has('|') { other } else { @any_spelling(other) }
    else => {
      payload = "-".repeat(@rng.below(3)) + other + "-".repeat(@rng.below(3))
      "|{@any_base64(payload)}|"
    }
  }
}

// The text has no base64, since `has_copy` can't read what a second layer of escapes makes of that.
fn World.any_spelling(edit self, text: Str) -> Text {
  match @rng.below(6) {
    0 => escaped(text, ["%25", "%26", "%5C", "%3D", "%3C", "%3E"])
    1 => escaped(text, ["&amp;", "%25", `\\`, "%3D", "&lt;", "&gt;"])
    2 => escaped(text, [`\\`, "%25", "%26", "%3D", `\"`, `\/`])
    else => text
  }
}

fn escaped(text: Str, spellings: [Str]) -> Text {
  written = Map.of(spellings, spelling => (unescape(spelling), copy spelling))
  text.char_list().map(c => written.get("{c}") else "{c}").join("")
}

fn World.any_reference(edit self) -> Text {
  name = @any_name()
  match @rng.below(11) {
    0 => name.upper_ascii()
    1 => name.replace(".", "%2E").replace("a", "%61")
    2 => name.replace(".", "&#46;")
    3 => name.replace(".", `\u002e`)
    4 => name.replace(" ", "+")
    5 => name.replace(" ", ["%20", "%2B", "%2520"][@rng.below(3)])
    6 => name.replace(".", "=\r\n.=\n")
    else => name
  }
}

fn World.any_base64(edit self, payload: Str) -> Text {
  width = 4 + 4 * @rng.below(19)
  match @rng.below(7) {
    0 => codec.base64_with(payload, codec.Base64Options { url: true, padded: false })
    1 => codec.base64_wrapped(payload, width, "\r\n  ")
    2 => codec.base64_wrapped(payload, width, "&#10;")
    3 => codec.base64_wrapped(payload, width, `\n`)
    4 => codec.base64(payload).percent_encode()
    else => codec.base64(payload)
  }
}

// Records the round that's under way, or else starts one, with limits that it can reach.
fn World.search_a_little(edit self) {
  if @round.take() is some(outcome) { return sweep.record(edit @state, outcome) }
  bytes = if @rng.below(2) == 0 { 1 + @rng.below(100) } else { 16 << 20 }
  limit = RoundSize { files: 1 + @rng.below(9), targets: 1 + @rng.below(5), bytes }
  @round = sweep.next_round(@state, limit).search()
}

fn World.settle(edit self) {
  while @round is not none or not sweep.is_finished(@state) { @search_a_little() }
}

fn World.step(edit self) {
  name = @any_name()
  match @rng.below(12) {
    0 => {
      successor = @any_name()
      shelf.retire(edit @state, name, successor) catch _ { return }
      @model.retired.add(name)
    }
    1 => if @model.retired.swap_remove(name) { catalog.reinstate(edit @state, name) }
    2 => @settle()
    3 | 4 | 5 => for _ in 0..=@rng.below(3) { @search_a_little() }
    _ if @model.retired.has(name) => {}
    6 => @upload(name, @model.current(@any_name()))
    else => {
      (first, second) = (@any_part(), @any_part())
      @upload(name, @new_text("{first} {second}"))
    }
  }
}

fn World.check_statuses(self) {
  tainted = @model.tainted().names
  for name in names {
    status = shelf.status(@state, name)
    notice = warnings.notice_for(@state, name, digest(@model.current(name)))
    expect notice.status == status and (notice.warning is none) == (status is :clear)
    match status {
      :retired => expect @model.retired.has(name)
      :affected => expect tainted.has(name) and not @model.retired.has(name)
      :checking => expect not sweep.is_finished(@state) and not @model.retired.has(name)
      :unreadable => expect false
      :clear => expect not tainted.has(name)
    }
  }
}

// Each version is judged by its own text, whatever its asset has had since.
fn World.check_versions(self) {
  tainted = @model.tainted().texts
  for (name, text) in @model.history {
    notice = warnings.notice_for(@state, name, digest(text))
    expect (notice.warning is none) == (notice.status is :clear)
    expect (notice.status is :retired) == @model.retired.has(name)
    match notice.status {
      :retired => {}
      :affected => expect tainted.has(text)
      :checking => expect not sweep.is_finished(@state)
      :unreadable => expect false
      :clear => expect not tainted.has(text)
    }
  }
}

fn digest(text: Str) -> Text { codec.hex(sha256.sha256(text)) }

// Follows README.md's directions from a finding's JSON to the bytes, and returns what it's of: a
// name, or the text of a version.
fn Model.check_finding(self, text: Str, finding: json.Node) -> Text {
  asset = finding.at("asset").text()
  written = text[finding.at("offset").int()..]
  rest = if finding.at("is_escaped").bool() { unescape(written) } else { copy written }
  kind = finding.at("kind").text()
  expect (finding.at("skip").opt_int() is not none) == (kind == "base64")
  expect (finding.at("sha256").opt_text() is none) == (kind == "reference")
  expect (finding.at("replace_with").opt_text() is not none) == @retired.has(asset)
  if kind == "reference" {
    expect as_name(rest).starts_with(asset)
    return asset
  }

  told = finding.at("sha256").text()
  (_, inner) = @history.first_where(upload => upload.0 == asset and digest(upload.1) == told)
    else panic("the digest is that of one of the asset's versions")
  if kind == "exact" {
    expect rest.starts_with(inner)
    expect finding.at("is_escaped").bool() == not text.contains(inner)
  } else {
    expect kind == "base64"
    digits = rest.bytes.filter(c => c.is_letter() or c.is_digit() or c is '+' | '/' | '-' | '_')
    standard = digits.replace("-", "+").replace("_", "/") + "AAA".bytes
    expect codec.from_base64(standard[..standard.size / 4 * 4]) is some(bytes)
      and bytes[finding.at("skip").int()..].starts_with(inner)
  }

  inner
}

// Each finding is true, and once the search is over they name all that has to be replaced.
fn World.check_findings(self) {
  tainted = @model.tainted()
  assessed = impact.assess(@state, names)
  for name in names {
    text = @model.current(name)
    reply = json.parse(json.encode(report.describe(@state, assessed, name)))
    expect reply.at("sha256").text() == digest(text) and reply.at("size").int() == text.size
    var told = Set<Text>()
    for finding in reply.at("findings").items() { told.add(@model.check_finding(text, finding)) }

    var expected = Set<Text>()
    if not @model.retired.has(name) {
      expected.extend(tainted.names.keys().filter(inner => inner != name and mentions(text, inner)))
      expected.extend(tainted.texts.keys().filter(inner => inner != text and has_copy(text, inner)))
      if @model.history.any(upload => upload.1 == text and @model.retired.has(upload.0)) {
        expected.add(text)
      }
    }

    expect expected.has_all(told)
    if sweep.is_finished(@state) { expect told == expected }
  }
}

// Returns the assets that a copy of this version is a copy of: those that have it now. If none
// does, it's the first that had it, unless the version is retired and so has a successor.
fn Model.sources(self, version: Str) -> List<Text> {
  holders = @history.filter(upload => upload.1 == version).map(upload => upload.0)
  current = holders.filter(holder => @current(holder) == version)
  is_retired = holders.any(holder => @retired.has(holder))
  if current.is_empty() and not is_retired { [holders[0]] } else { current }
}

// Returns the affected assets, other than itself, that this one leads to through what's tainted. If
// `is_loose`, that's also through a retired asset's name, and to any asset that ever had a version
// that was copied.
fn Model.led_to(self, name: Str, tainted: Tainted, is_loose: Bool) -> List<Text> {
  var seen_names = Set.of([copy name]), seen_texts = Set<Text>()
  loop {
    known = seen_names.size + seen_texts.size
    followed = seen_names.keys().filter(seen => is_loose or not @retired.has(seen))
    seen_texts.extend(followed.map(seen => @current(seen)))
    for text in seen_texts.keys() {
      for (inner, version) in @history {
        is_copied = version != text and tainted.texts.has(version) and has_copy(text, version)
        if is_copied { seen_texts.add(version) }
        has_inner = is_copied and (is_loose or @sources(version).has(inner))
        if tainted.names.has(inner) and (has_inner or mentions(text, inner)) {
          seen_names.add(inner)
        }
      }
    }

    if seen_names.size + seen_texts.size == known {
      return seen_names.keys().filter(seen => seen != name and not @retired.has(seen))
    }
  }
}

// A step only comes before one that it leads to if that one leads back to it, and `in_cycle` marks
// just those. A loose link is never a reason to put a container first.
fn World.check_cycles(self) {
  tainted = @model.tainted()
  steps = plan.make(@state).steps
  for is_loose in [false, true] {
    inners = Map.of(names, name => (name, @model.led_to(name, tainted, is_loose)))
    for at, step in steps {
      for later in steps[at + 1..] {
        if inners[step.name].has(later.name) { expect inners[later.name].has(step.name) }
      }

      is_in_cycle = inners[step.name].any(inner => inners[inner].has(step.name))
      if not is_loose { expect step.in_cycle == is_in_cycle }
    }
  }
}

// A step only comes before its `replace_with`, or what that waits for, if that waits for it too.
fn World.check_successors(self) {
  tainted = @model.tainted()
  steps = plan.make(@state).steps
  var waits = Map.of(names, name => (name, Set.of(@model.led_to(name, tainted, is_loose: true))))
  for step in steps {
    waits[step.name].extend(step.findings.filter_map(finding => finding.replace_with))
  }

  for via in steps {
    for name in names {
      if waits[name].has(via.name) { waits[name] = waits[name].union(waits[via.name]) }
    }
  }

  for at, step in steps {
    for later in steps[at + 1..] {
      if waits[step.name].has(later.name) { expect waits[later.name].has(step.name) }
    }
  }
}

fn World.check_plan(self) {
  tainted = @model.tainted().names
  steps = plan.make(@state).steps
  expect steps.map(step => step.name).sorted()
    == names.filter(name => tainted.has(name) and not @model.retired.has(name))

  for at, step in steps {
    expect not step.findings.is_empty()
    text = @model.current(step.name)
    for later in steps[at + 1..] {
      later_text = @model.current(later.name)
      expect later_text == text or not has_copy(text, later_text)

      // Only in a cycle may a step reference a later one, or have a finding that names it.
      if mentions(text, later.name) or step.findings.any(finding => finding.asset == later.name) {
        expect step.in_cycle and later.in_cycle
      }
    }
  }
}

// Edits only the assets that the plan says need an edit.
fn World.follow_plan(edit self) {
  steps = plan.make(@state).steps
  for step in steps {
    if step.needs_edit { @upload(step.name, @new_text("mended")) }
  }
}

test "every status agrees with the model, during the search and after it" (seed: u64) {
  set_time_limit(120s)
  var world = World.new(seed)
  for _ in 0..30 {
    world.step()
    world.check_statuses()
  }

  world.settle()
  world.check_statuses()
}

test "each version's status agrees with the model, during the search and after it" (seed: u64) {
  set_time_limit(120s)
  var world = World.new(seed)
  for _ in 0..30 { world.step() }
  world.check_versions()
  world.settle()
  world.check_versions()
}

test "a client finds the bytes where each finding says, and is told of them all" (seed: u64) {
  set_time_limit(120s)
  var world = World.new(seed)
  for _ in 0..30 { world.step() }
  world.check_findings()
  world.settle()
  world.check_findings()
}

test "the plan has each affected asset, inner ones first, and following it clears all" (seed: u64) {
  set_time_limit(120s)
  var world = World.new(seed)
  for _ in 0..30 { world.step() }
  world.settle()
  world.check_plan()
  world.check_cycles()
  world.check_successors()

  world.follow_plan()
  world.settle()
  expect world.model.tainted().names == world.model.retired
  expect plan.make(world.state).steps.is_empty()
}
