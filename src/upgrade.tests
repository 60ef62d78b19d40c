// Starts the server on data that the first release saved, whose search saw through less.
import cores
import server/auth
import server/http { Anyone, NoLimit, Request }
import server/members
import server/rules
import server/saved_state { Tx }
import server/saved_state_disk
import server/scenarios { TestClient, kill, start }
import server/store
import server/verbs { Verbs }
import ./access { Role }
import ./contents { Contents }
import ./main
import ./scenes { log_in, status_of, wait_for_search }
import ./search { Form, Target }
import ./shelf
import ./state { Asset, Retirement, State }
import ./sweep

with scenarios

// What that release stored, as saved/ has it, but with no indexes.
data OldFile { size: Size, searched: Size = 0 }
data OldFinding { target: Target, form: Form, offset: Int, is_escaped: Bool = false }

type OldState {
  assets: store.Table<Text, Asset> = store.Table(),
  files: store.Table<Text, OldFile> = store.Table(),
  contents: Contents = Contents.new(),
  versions: store.Table<(Text, Text), Moment> = store.Table(),
  retirements: store.Table<Text, Retirement> = store.Table(),
  targets: store.Table<Int, Target> = store.Table(),
  findings: store.Table<Text, List<OldFinding>> = store.Table(),
}

OldState is store.Tables

OldState is saved_state.Stored {
  keeps_members = true
  keeps_jobs = true

  fn rules(_before: OldState, _after: OldState, edit _tx: Tx) {}
}

const old_database = saved_state.Database<OldState>.new()

// Each file, and where that release found the logo's name in it, and whether that was escaped.
const uploads: [(Str, Str, (Int, Bool)?)] = [
  ("Old Logo.svg", `<svg id="old"/>`, none),
  ("new.svg", `<svg id="new"/>`, none),
  ("a.css", "url(data:image/svg+xml,%3Csvg%20id%3D%22old%22%2F%3E)", none),
  ("d.html", `<img src="Old+Logo.svg">`, none),
  ("outer.html", "<include d.html>", none),
  ("known.html", `<img src="Old Logo.svg">`, some((10, false))),
  ("longer.eml", "Old%20Logo.svg=\r\nz", some((0, true))),
]

// Stores the uploads as that release left them, once its search was over.
fn add_old_rows(edit stored: OldState) {
  var state = State {}
  for (name, text, _) in uploads { shelf.put(edit state, name, text) }
  shelf.retire(edit state, "Old Logo.svg", "new.svg")
  for (name, _, found) in uploads {
    (offset, is_escaped) = found else continue
    digest = state.asset(name).digest
    finding = OldFinding { target: :name("Old Logo.svg"), form: :reference, offset, is_escaped }
    stored.findings.insert(digest, [finding])
    sweep.watch(edit state, :file(digest))
  }

  for (name, asset) in state.assets.all().to_list() { stored.assets.insert(name, asset) }
  for (key, time) in state.versions.all().to_list() { stored.versions.insert(key, time) }
  for (name, pair) in state.retirements.all().to_list() { stored.retirements.insert(name, pair) }
  for (number, target) in state.targets.all().to_list() { stored.targets.insert(number, target) }
  for (digest, file) in state.files.all().to_list() {
    stored.files.insert(digest, OldFile { size: file.size, searched: state.targets.size() })
    stored.contents.add(digest, state.read_file(digest))
  }
}

fn old_sign_in(request: http.SignInRequest) -> auth.SignIn<Text> {
  members.identify_caller(request, old_database.members())
}

fn add_old_routes(edit router: http.Router<Text>) {
  router.with(members.slow, group => {
    group.write("POST /login", (_: Anyone<NoLimit>, request: Request) => {
      members.log_in_by_name(request, old_database)
    })
  })
}

fn old_main() {
  with saved_state.Store = saved_state_disk.open(old_database) {
    members.add_admin_from_env("ADMIN_NAME", "ADMIN_PASSWORD", old_database, role: Role.admin.rank)
    old_database.change(rules.no_caller(), (stored, _) => add_old_rows(edit stored))
    cores.each(1, _ => {
      http.serve(
        "127.0.0.1",
        8090,
        http.Config {},
        old_sign_in,
        http.coded_errors,
        add_old_routes,
        store: old_database.upkeep(),
      )
    })
  }
}

fn either_build() -> u8 {
  if Env.get("BUILD") == "new" { return main.main() }
  old_main() catch e { panic("the old release failed: {e}") }
  0
}

// The scene begins on the old release, and `start(["BUILD=new"])` upgrades it.
fn with_old_release(scene: fn(TestClient)) {
  settings: [Str] = ["BUILD=old", "ADMIN_NAME=ada", "ADMIN_PASSWORD=ada password"]
  scenarios.run(either_build, settings: settings, () => scene(log_in("ada")))
}

const affected: [Str] = ["a.css", "d.html", "outer.html", "known.html"]

fn expect_warnings(client: TestClient) {
  for name in affected {
    download = client.get("/assets/{name}/content")
    expect download.header("x-brand-status") is "checking" | "affected"
    expect download.header("x-brand-warning") != ""
  }
}

// Nothing that the old search found is told twice, or told if it's no longer so.
fn expect_searched_again(client: TestClient) {
  wait_for_search(client)
  for name in affected {
    report = client.get("/assets/{name}")
    expect report.text_at("status") == "affected" and report.int_at("findings.size") == 1
  }

  expect status_of(client, "longer.eml") == "clear"
}

test "after an upgrade, what was missed is never clear, and gets found unasked" {
  with_old_release(ada => {
    scenarios.set_disk_fault(:slow(200ms))  // So the first answers come during the search.
    start(["BUILD=new"])
    expect status_of(ada, "new.svg") == "checking"
    expect_warnings(ada)
    scenarios.set_disk_fault(:ok)
    expect_searched_again(ada)

    // That's only done once, so the next start has no search to save, even on a full disk.
    kill()
    scenarios.set_disk_fault(:full)
    start([])
    expect status_of(ada, "new.svg") == "clear"
  })
}

test "whatever fails during an upgrade, the stored files are searched again" {
  set_time_limit(5m)
  with_old_release(ada => {
    simulate(() => {
      start(["BUILD=new"])
      scenarios.wait(2s)
    })

    expect_warnings(ada)
    expect_searched_again(ada)
  })
}
