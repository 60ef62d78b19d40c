// These tests break each rule in `State.rules` on purpose. The routes never do, so nothing else
// would notice if a rule were weakened or removed.
import server/members
import ./contents
import ./findings

// Begins a change by the member of this name, or by no one if it's empty.
fn change_by(name: Str, role: Role) -> Tx {
  var hiring = saved_state.fake_tx("", Moment.epoch())
  if name.is_empty() { return hiring }
  id = members.add_account(edit hiring, name, members.no_password(), database).id
  members.set_role(edit hiring, id, role.rank, members.allowed_by_app(), database)
  var tx = saved_state.fake_tx(id, Moment.epoch(), role.rank)
  tx.members = hiring.members
  tx
}

// Returns the rule that `user` would break by this edit. There's one asset, which has been searched
// for the first of two targets, and has a finding.
fn broken_by(user: Str, role: Role, make_edit: fn(edit State), wakes: Bool = true) -> Text? {
  var before = State {}
  add_asset(edit before, "logo.png")
  before.contents.add("00", "abc")
  before.files.put("00", File { size: 3, searched: 1 })
  before.targets.insert(0, :name("a"))
  before.targets.insert(1, :name("b"))
  before.findings.add("00", [mention("a")])
  before.entry_names.insert(("00", 0), "a.xml".bytes)
  var after = copy before, tx = change_by(user, role)
  make_edit(edit after)
  if wakes { searcher.wake(after, edit tx) }
  saved_state.run_rules(before, after, edit tx)
  tx.broken_rule.map(rule => "{rule.text()}")
}

fn is_allowed(role: Role, make_edit: fn(edit State)) -> Bool {
  broken_by("ann", role, make_edit) is none
}

fn broken_by_search(make_edit: fn(edit State)) -> Text? { broken_by("", :staff, make_edit) }

fn add_asset(edit state: State, name: Str) {
  state.versions.put((name, "00"), Moment.epoch())
  state.assets.put(name, Asset { department: "Brand", digest: "00", uploaded_at: Moment.epoch() })
}

fn mention(name: Str) -> Finding { Finding { target: :name(name), form: :reference, offset: 0 } }

test "only a designer changes an asset" {
  expect is_allowed(:designer, state => add_asset(edit state, "page.html"))
  expect not is_allowed(:staff, state => add_asset(edit state, "page.html"))
}

test "an asset and its file are kept" {
  expect not is_allowed(:admin, state => state.assets.remove("logo.png"))
  expect broken_by_search(state => state.files.remove("00")) == "an asset and its file are kept"
  expect broken_by_search(state => state.files.put("00", File { size: 2, searched: 1 }))
    == "an asset and its file are kept"
  expect not is_allowed(:admin, state => state.files.remove("00"))
  expect not is_allowed(:admin, state => {
    _ = state.assets.update("logo.png", asset => { asset.digest = "01" })
  })
}

test "no version is forgotten" {
  expect not is_allowed(:admin, state => state.versions.remove(("logo.png", "00")))
}

test "only a brand manager changes a retirement" {
  retirement = Retirement { successor: "new.png", retired_at: Moment.epoch() }
  expect is_allowed(:brand_manager, state => state.retirements.put("logo.png", retirement))
  expect not is_allowed(:designer, state => state.retirements.put("logo.png", retirement))
}

test "a target is never changed" {
  expect is_allowed(:staff, state => state.targets.insert(2, :file("00")))
  expect not is_allowed(:admin, state => state.targets.put(0, :file("00")))
  expect not is_allowed(:admin, state => state.targets.remove(0))
}

test "a new file has all of its bytes" {
  stored = each(0, 1, 65_536, 69_999, 70_000)
  broken = broken_by("ann", :designer, state => {
    state.files.insert("01", File { size: 70_000 })
    state.contents.add("01", List.filled(stored, u8(7)))
  })

  expect broken == if stored == 70_000 { none } else { some("a new file has all of its bytes") }
}

test "stored bytes are never changed" {
  expect broken_by_search(
    state => contents.overwrite(edit state.contents, "00", each(none, some("xyz")))
  ) == "stored bytes are never changed"
}

test "no finding is dropped" {
  expect broken_by_search(state => state.findings.add("00", [mention("b")])) is none
  expect broken_by_search(state => match each(0..4) {
    0 => findings.overwrite(edit state.findings, "00", none)
    1 => findings.overwrite(edit state.findings, "00", some([]))
    2 => findings.overwrite(edit state.findings, "00", some([mention("b")]))
    else =>
      findings.overwrite(edit state.findings, "00", some([Finding { ..mention("a"), offset: 1 }]))
  }) == "no finding is dropped"
}

test "an entry's name is never changed" {
  expect broken_by_search(state => state.entry_names.insert(("00", 1), "b.xml".bytes)) is none
  expect broken_by_search(state => match each(0..2) {
    0 => state.entry_names.remove(("00", 0))
    else => state.entry_names.put(("00", 0), "b.xml".bytes)
  }) == "an entry's name is never changed"
}

test "a file's search goes through the targets in order" {
  expect broken_by_search(state => state.files.put("00", File { size: 3, searched: 2 })) is none
  expect broken_by_search(state => match each(0..4) {
    0 => state.files.put("00", File { size: 3, searched: 0 })
    1 => state.files.put("00", File { size: 3, searched: 3 })
    2 => state.files.insert("01", File { size: 0, searched: 2 })
    else => {
      state.targets.insert(2, :name("c"))
      state.files.put("00", File { size: 3, searched: 3 })
    }
  }) == "a file's search goes through the targets in order"
}

test "no request records a search" {
  expect broken_by("ada", :admin, state => match each(0..3) {
    0 => state.files.put("00", File { size: 3, searched: 2 })
    1 => state.entry_names.insert(("00", 1), "b.xml".bytes)
    else => state.findings.add("00", [mention("b")])
  }) == "no request records a search"
}

test "an unfinished search has a job" {
  searched = each(1, 2)
  broken = broken_by("", :staff, state => state.files.put("00", File { size: 3, searched }), false)
  expect broken == if searched == 2 { none } else { some("an unfinished search has a job") }
}

test "a new successor isn't retired" {
  retirement = Retirement { successor: "logo.png", retired_at: Moment.epoch() }
  expect broken_by("max", :brand_manager, state => state.retirements.put("logo.png", retirement))
    == "a new successor isn't retired"
}

test "an admin's change leaves them an admin" {
  expect is_allowed(:admin, state => add_asset(edit state, "page.html"))

  var tx = change_by("ada", :admin)
  (id, permission) = (copy tx.user_id, members.allowed_by_app())
  if each(false, true) {
    members.remove_account(edit tx, id, permission, database)
  } else {
    members.set_role(edit tx, id, Role.brand_manager.rank, permission, database)
  }

  saved_state.run_rules(State {}, State {}, edit tx)
  expect tx.broken_rule.map(rule => "{rule.text()}") == "an admin's change leaves them an admin"
}
