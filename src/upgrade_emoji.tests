// Starts the server on data that was saved by the last release that missed an emoji in JSON.
import cores
import error
import server/http
import server/jobs
import server/members
import server/rules
import server/saved_state { Tx }
import server/saved_state_disk
import server/scenarios { TestClient, start }
import server/store
import /test/common/packing { item, zipped }
import ./contents { Contents }
import ./main
import ./problems { Problem }
import ./scenes { log_in, status_of, wait_for_search }
import ./search { Finding, Target }
import ./shelf
import ./state { Asset, Retirement, State }
import ./sweep

with scenarios

// What that release stored, as saved/ has it, but with no indexes.
data OldFile {
  size: Size,
  searched: Size = 0,
  needs_opening: Bool = false,
  problem: Problem? = none,
}

OldFile is store.Row {
  version = 3
  fn upgrade(take old: OlderFile) -> OldFile { OldFile { size: old.size } }
}

data OlderFile { size: Size }

OlderFile is store.Row {
  version = 2
  fn upgrade(take old: Size) -> OlderFile { OlderFile { size: old } }
}

type OldState {
  assets: store.Table<Text, Asset> = store.Table(),
  files: store.Table<Text, OldFile> = store.Table(),
  contents: Contents = Contents.new(),
  versions: store.Table<(Text, Text), Moment> = store.Table(),
  retirements: store.Table<Text, Retirement> = store.Table(),
  targets: store.Table<Int, Target> = store.Table(),
  findings_3: store.Table<Text, List<Finding>> = store.Table(),
  entry_names: store.Table<(Text, Int), List<u8>, store.OnDisk> = store.Table(),
}

OldState is store.Tables

OldState is saved_state.Stored {
  keeps_members = true
  keeps_jobs = true

  fn rules(_before: OldState, _after: OldState, edit _tx: Tx) {}
}

const old_database = saved_state.Database<OldState>.new()

const entry_name = "n".repeat(2_000)

// Stores some uploads as that release left them, once its search was over. It only saw the logo in
// the archive.
fn add_old_rows(edit stored: OldState) {
  var state = State {}
  shelf.put(edit state, "logo 🚀.svg", "<svg>🚀</svg>")
  shelf.put(edit state, "new.png", "the new logo")
  shelf.put(edit state, "page.json", `{"src":"logo \ud83d\ude80.svg"}`)
  shelf.put(edit state, "a.zip", zipped([item(entry_name, "<svg>🚀</svg>")]))
  shelf.retire(edit state, "logo 🚀.svg", "new.png")

  (logo, archive) = (state.asset("logo 🚀.svg").digest, state.asset("a.zip").digest)
  finding = Finding { target: :file(logo), form: :exact, offset: 0, inside: [0] }
  stored.findings_3.insert(archive, [finding])
  stored.entry_names.insert((archive, 0), entry_name.bytes)
  sweep.watch(edit state, :file(archive))

  for (name, asset) in state.assets.all().to_list() { stored.assets.insert(name, asset) }
  for (key, time) in state.versions.all().to_list() { stored.versions.insert(key, time) }
  for (name, pair) in state.retirements.all().to_list() { stored.retirements.insert(name, pair) }
  for (number, target) in state.targets.all().to_list() { stored.targets.insert(number, target) }
  for (digest, file) in state.files.all().to_list() {
    stored.files.insert(digest, OldFile { size: file.size, searched: state.targets.size() })
    stored.contents.add(digest, state.read_file(digest))
  }
}

data OldRounds {}
OldRounds is jobs.Queue { name = "search_rounds" }

// Leaves the search unfinished, with a job whose every try fails.
fn stall(edit stored: OldState, edit tx: Tx) {
  for digest in stored.files.all().keys() {
    _ = stored.files.update(digest, file => { file.searched = 2 })
  }

  OldRounds {}.add(edit tx, "search", "")
}

fn add_old_routes(edit router: http.Router<Text>) {
  options = jobs.Options { waits: [1s, 5s, 30s], give_up: :not_ever }
  router.health("/healthz", () => true)
  router.background(() => {
    OldRounds {}.run_calls(old_database, :exact, _ => fail error.other("too large"), options)
  })
}

fn old_main() {
  with saved_state.Store = saved_state_disk.open(old_database) {
    is_stuck = Env.get("SEARCH") == "stuck"
    old_database.change(rules.no_caller(), (stored, tx) => {
      add_old_rows(edit stored)
      if is_stuck { stall(edit stored, edit tx) }
    })

    cores.each(1, _ => {
      http.serve(
        "127.0.0.1",
        8090,
        http.Config {},
        request => members.identify_caller(request, old_database.members()),
        http.coded_errors,
        add_old_routes,
        store: old_database.upkeep(),
      )
    })
  }
}

fn either_build() -> u8 {
  if Env.get("BUILD") == "new" { return main.main() }
  old_main() catch e { panic("the old release failed: {e}") }
  0
}

// The scene begins on the old release, and `start(["BUILD=new"])` upgrades it.
fn with_old_release(search: Str, scene: fn()) {
  choice = "SEARCH={search}"
  settings: [Str] = ["BUILD=old", choice, "ADMIN_NAME=ada", "ADMIN_PASSWORD=ada password"]
  scenarios.run(either_build, settings: settings, scene)
}

// What the old search missed is found, and what it found is told once.
fn expect_searched_again(client: TestClient) {
  expect status_of(client, "page.json") is "checking" | "affected"
  wait_for_search(client)
  for name in ["page.json", "a.zip"] {
    report = client.get("/assets/{name}")
    expect report.text_at("status") == "affected" and report.int_at("findings.size") == 1
  }
}

test "after an upgrade, a file with an escaped emoji is never clear, and gets found unasked" {
  with_old_release("over", () => {
    scenarios.set_disk_fault(:slow(200ms))  // So the first answers come during the search.
    start(["BUILD=new"])
    expect_searched_again(log_in("ada"))
  })
}

test "after an upgrade, a search that was stuck ends by itself" {
  with_old_release("stuck", () => {
    scenarios.wait(1h)
    start(["BUILD=new"])
    expect_searched_again(log_in("ada"))
  })
}

test "after an upgrade, a stored archive's long names are cut" {
  with_old_release("over", () => {
    start(["BUILD=new"])
    ada = log_in("ada")
    wait_for_search(ada)
    expect ada.get("/assets/a.zip").text_at("findings.0.inside.0") == entry_name[..1_024]
  })
}

test "whatever fails during an upgrade, an escaped emoji is found" {
  set_time_limit(5m)
  with_old_release("over", () => {
    simulate(() => {
      start(["BUILD=new"])
      scenarios.wait(2s)
    })

    expect_searched_again(log_in("ada"))
  })
}
