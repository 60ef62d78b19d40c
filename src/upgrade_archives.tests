// Starts the server on data that was saved by the last release that didn't open archives.
import cores
import server/http
import server/members
import server/rules
import server/saved_state { Tx }
import server/saved_state_disk
import server/scenarios { TestClient, start }
import server/store
import /test/common/packing { item, zipped }
import ./contents { Contents }
import ./main
import ./scenes { log_in, status_of, wait_for_search }
import ./search { Form, Target }
import ./shelf
import ./state { Asset, Retirement, State }
import ./sweep

with scenarios

// What that release stored, as saved/ has it, but with no indexes.
data OldFile { size: Size, searched: Size = 0 }
data OldFinding { target: Target, form: Form, offset: Int, is_escaped: Bool = false }

OldFile is store.Row {
  version = 2
  fn upgrade(take old: Size) -> OldFile { OldFile { size: old } }
}

type OldState {
  assets: store.Table<Text, Asset> = store.Table(),
  files: store.Table<Text, OldFile> = store.Table(),
  contents: Contents = Contents.new(),
  versions: store.Table<(Text, Text), Moment> = store.Table(),
  retirements: store.Table<Text, Retirement> = store.Table(),
  targets: store.Table<Int, Target> = store.Table(),
  findings_2: store.Table<Text, List<OldFinding>> = store.Table(),
}

OldState is store.Tables

OldState is saved_state.Stored {
  keeps_members = true
  keeps_jobs = true

  fn rules(_before: OldState, _after: OldState, edit _tx: Tx) {}
}

const old_database = saved_state.Database<OldState>.new()

// Stores some uploads as that release left them, once its search was over. It only saw the logo in
// the entry that isn't deflated.
fn add_old_rows(edit stored: OldState, is_logo_retired: Bool) {
  var state = State {}
  shelf.put(edit state, "logo.svg", "OLD LOGO")
  shelf.put(edit state, "new.svg", "NEW LOGO")
  shelf.put(edit state, "a.zip", zipped([item("a", "hello", flags: 1)]))
  shelf.put(edit state, "stored.zip", zipped([item("a", "OLD LOGO", method: 0)]))
  shelf.put(edit state, "letter.docx", zipped([
    item("word/media/image1.svg", "OLD LOGO"),
    item("word/_rels/document.xml.rels", `<R Target="https://cdn/logo.svg"/>`),
  ]))

  if is_logo_retired {
    shelf.retire(edit state, "logo.svg", "new.svg")
    (logo, digest) = (state.asset("logo.svg").digest, state.asset("stored.zip").digest)
    stored.findings_2.insert(digest, [OldFinding { target: :file(logo), form: :exact, offset: 31 }])
    sweep.watch(edit state, :file(digest))
  }

  for (name, asset) in state.assets.all().to_list() { stored.assets.insert(name, asset) }
  for (key, time) in state.versions.all().to_list() { stored.versions.insert(key, time) }
  for (name, pair) in state.retirements.all().to_list() { stored.retirements.insert(name, pair) }
  for (number, target) in state.targets.all().to_list() { stored.targets.insert(number, target) }
  for (digest, file) in state.files.all().to_list() {
    stored.files.insert(digest, OldFile { size: file.size, searched: state.targets.size() })
    stored.contents.add(digest, state.read_file(digest))
  }
}

fn old_main() {
  with saved_state.Store = saved_state_disk.open(old_database) {
    is_logo_retired = Env.get("RETIRED") == "logo"
    old_database.change(
      rules.no_caller(),
      (stored, _) => add_old_rows(edit stored, is_logo_retired),
    )
    cores.each(1, _ => {
      http.serve(
        "127.0.0.1",
        8090,
        http.Config {},
        request => members.identify_caller(request, old_database.members()),
        http.coded_errors,
        router => router.health("/healthz", () => true),
        store: old_database.upkeep(),
      )
    })
  }
}

fn either_build() -> u8 {
  if Env.get("BUILD") == "new" { return main.main() }
  old_main() catch e { panic("the old release failed: {e}") }
  0
}

// The scene begins on the old release, and `start(["BUILD=new"])` upgrades it.
fn with_old_release(retired: Str, scene: fn()) {
  choice = "RETIRED={retired}"
  settings: [Str] = ["BUILD=old", choice, "ADMIN_NAME=ada", "ADMIN_PASSWORD=ada password"]
  scenarios.run(either_build, settings: settings, scene)
}

// What the old search found in an archive's own bytes is now told once, of its entry.
fn expect_opened(client: TestClient) {
  expect status_of(client, "letter.docx") is "checking" | "affected"
  expect status_of(client, "a.zip") is "checking" | "unreadable"
  wait_for_search(client)
  expect client.get("/assets/letter.docx").int_at("findings.size") == 2
  expect status_of(client, "letter.docx") == "affected"
    and status_of(client, "a.zip") == "unreadable"
  report = client.get("/assets/stored.zip")
  expect report.int_at("findings.size") == 1 and report.json_at("findings.0.inside") == `["a"]`
}

test "after an upgrade, an archive is never clear before it's opened, and is opened unasked" {
  with_old_release("logo", () => {
    scenarios.set_disk_fault(:slow(200ms))  // So the first answers come during the search.
    start(["BUILD=new"])
    ada = log_in("ada")
    expect status_of(ada, "a.zip") == "checking"
    expect_opened(ada)
  })
}

test "an upgrade opens the stored archives even if nothing is retired" {
  with_old_release("nothing", () => {
    start(["BUILD=new"])
    ada = log_in("ada")
    wait_for_search(ada)
    expect status_of(ada, "a.zip") == "unreadable" and status_of(ada, "letter.docx") == "clear"
    expect status_of(ada, "new.svg") == "clear"
  })
}

test "whatever fails during an upgrade, the stored archives are opened" {
  set_time_limit(5m)
  with_old_release("logo", () => {
    simulate(() => {
      start(["BUILD=new"])
      scenarios.wait(2s)
    })

    expect_opened(log_in("ada"))
  })
}
