// These tests break each rule in `State.rules` on purpose. The routes never do, so nothing else
// would notice if a rule were weakened or removed.

// Returns whether the rules let someone in `role` make this edit, where there's one asset.
fn is_allowed(role: Role, make_edit: fn(edit State)) -> Bool {
  var before = State {}
  add_asset(edit before, "logo.png")
  before.targets.insert(0, :name("logo.png"))
  var after = copy before, tx = saved_state.fake_tx("ann", Moment.epoch(), role.rank)
  make_edit(edit after)
  saved_state.run_rules(before, after, edit tx)
  tx.broken_rule is none
}

fn add_asset(edit state: State, name: Str) {
  state.versions.put((name, "00"), Moment.epoch())
  state.files.put("00", File { size: 0 })
  state.assets.put(name, Asset { department: "Brand", digest: "00", uploaded_at: Moment.epoch() })
}

test "only a designer changes an asset" {
  expect is_allowed(:designer, state => add_asset(edit state, "page.html"))
  expect not is_allowed(:staff, state => add_asset(edit state, "page.html"))
}

test "an asset's file is kept" {
  expect not is_allowed(:admin, state => state.files.remove("00"))
  expect not is_allowed(:admin, state => {
    _ = state.assets.update("logo.png", asset => { asset.digest = "01" })
  })
}

test "no version is forgotten" {
  expect not is_allowed(:admin, state => state.versions.remove(("logo.png", "00")))
}

test "only a brand manager changes a retirement" {
  retirement = Retirement { successor: "new.png", retired_at: Moment.epoch() }
  expect is_allowed(:brand_manager, state => state.retirements.put("logo.png", retirement))
  expect not is_allowed(:designer, state => state.retirements.put("logo.png", retirement))
}

test "a target is never changed" {
  expect is_allowed(:staff, state => state.targets.insert(1, :file("00")))
  expect not is_allowed(:admin, state => state.targets.put(0, :file("00")))
  expect not is_allowed(:admin, state => state.targets.remove(0))
}
