// Starts the server on data that earlier releases saved, whose searches saw through less. The
// versions are those of `File` in state.stet, and old_releases.tests has what each one stored.
import server/saved_state
import server/saved_state_disk
import server/scenarios { TestClient, kill, start }
import /test/common/packing { item, zipped }
import ./main
import ./old_releases { FindingV1, StateV1, StateV2, StateV3 }
import ./old_releases { database_v1, database_v2, database_v3 }
import ./scenes { log_in, status_of, wait_for_search }
import ./search { Finding }
import ./shelf
import ./state { State }
import ./sweep

with scenarios

// The stores that a scene can begin with.
type OldStore = v1 | v2(is_logo_retired: Bool) | v3(is_stuck: Bool)

// Each `with` has to be out here, for the closure to be able to read its store's disk.
fn old_main(old_store: OldStore) {
  match old_store {
    :v1 => with saved_state.Store = saved_state_disk.open(database_v1) {
      old_releases.run(database_v1, (stored, _) => add_v1_rows(edit stored))
    }
    :v2(is_logo_retired) => with saved_state.Store = saved_state_disk.open(database_v2) {
      old_releases.run(database_v2, (stored, _) => add_v2_rows(edit stored, is_logo_retired))
    }
    :v3(is_stuck) => with saved_state.Store = saved_state_disk.open(database_v3) {
      old_releases.run(database_v3, (stored, tx) => {
        add_v3_rows(edit stored)
        if is_stuck { stored.stall(edit tx) }
      })
    }
  }
}

fn either_build(old_store: OldStore) -> u8 {
  if Env.get("BUILD") == "new" { return main.main() }
  old_main(old_store) catch e { panic("the old release failed: {e}") }
  0
}

// The scene begins on the release that saved this store.
fn with_old_release(old_store: OldStore, scene: fn()) {
  settings: [Str] = ["BUILD=old", "ADMIN_NAME=ada", "ADMIN_PASSWORD=ada password"]
  scenarios.run(() => either_build(old_store), settings: settings, scene)
}

// Stops the old release, and starts today's on its data.
fn upgrade() { start(["BUILD=new"]) }

// The first answers after this come during the search.
fn upgrade_on_slow_disk() {
  scenarios.set_disk_fault(:slow(200ms))
  upgrade()
}

fn upgrade_with_faults() {
  simulate(() => {
    upgrade()
    scenarios.wait(2s)  // The search gets its share of the faults.
  })
}

// Version 1's search saw through fewer escapes. These are some files, each with where it found the
// logo's name, and whether that was escaped.
const v1_uploads: [(Str, Str, (Int, Bool)?)] = [
  ("Old Logo.svg", `<svg id="old"/>`, none),
  ("new.svg", `<svg id="new"/>`, none),
  ("a.css", "url(data:image/svg+xml,%3Csvg%20id%3D%22old%22%2F%3E)", none),
  ("d.html", `<img src="Old+Logo.svg">`, none),
  ("outer.html", "<include d.html>", none),
  ("known.html", `<img src="Old Logo.svg">`, some((10, false))),
  ("longer.eml", "Old%20Logo.svg=\r\nz", some((0, true))),
]

// Those uploads as version 1 left them, once its search was over.
fn add_v1_rows(edit stored: StateV1) {
  var state = State {}
  for (name, text, _) in v1_uploads { shelf.put(edit state, name, text) }
  shelf.retire(edit state, "Old Logo.svg", "new.svg")
  for (name, _, found) in v1_uploads {
    (offset, is_escaped) = found else continue
    digest = state.asset(name).digest
    finding = FindingV1 { target: :name("Old Logo.svg"), form: :reference, offset, is_escaped }
    stored.findings.insert(digest, [finding])
    sweep.watch(edit state, :file(digest))
  }

  stored.copy_from(state)
}

const v1_affected: [Str] = ["a.css", "d.html", "outer.html", "known.html"]

fn expect_warnings(client: TestClient) {
  for name in v1_affected {
    download = client.get("/assets/{name}/content")
    expect download.header("x-brand-status") is "checking" | "affected"
    expect download.header("x-brand-warning") != ""
  }
}

// Nothing that the old search found is told twice, or told if it's no longer so.
fn expect_escapes_found(client: TestClient) {
  wait_for_search(client)
  for name in v1_affected {
    report = client.get("/assets/{name}")
    expect report.text_at("status") == "affected" and report.int_at("findings.size") == 1
  }

  expect status_of(client, "longer.eml") == "clear"
}

test "after an upgrade, what was missed is never clear, and gets found unasked" {
  with_old_release(:v1, () => {
    ada = log_in("ada")
    upgrade_on_slow_disk()
    expect status_of(ada, "new.svg") == "checking"
    expect_warnings(ada)
    scenarios.set_disk_fault(:ok)
    expect_escapes_found(ada)

    // That's only done once, so the next start has no search to save, even on a full disk.
    kill()
    scenarios.set_disk_fault(:full)
    start([])
    expect status_of(ada, "new.svg") == "clear"
  })
}

test "whatever fails during an upgrade, the stored files are searched again" {
  set_time_limit(5m)
  with_old_release(:v1, () => {
    ada = log_in("ada")
    upgrade_with_faults()
    expect_warnings(ada)
    expect_escapes_found(ada)
  })
}

// Some uploads as version 2 left them, once its search was over. It didn't open archives, so
// it only saw the logo in the entry that isn't deflated.
fn add_v2_rows(edit stored: StateV2, is_logo_retired: Bool) {
  var state = State {}
  shelf.add_logos(edit state)
  shelf.put(edit state, "a.zip", zipped([item("a", "hello", flags: 1)]))
  shelf.put(edit state, "stored.zip", zipped([item("a", "OLD LOGO", method: 0)]))
  shelf.put(edit state, "letter.docx", zipped([
    item("word/media/image1.svg", "OLD LOGO"),
    item("word/_rels/document.xml.rels", `<R Target="https://cdn/logo.png"/>`),
  ]))

  if is_logo_retired {
    shelf.retire_logo(edit state)
    (logo, digest) = (state.asset("logo.png").digest, state.asset("stored.zip").digest)
    finding = FindingV1 { target: :file(logo), form: :exact, offset: 31 }
    stored.findings_2.insert(digest, [finding])
    sweep.watch(edit state, :file(digest))
  }

  stored.copy_from(state)
}

// What the old search found in an archive's own bytes is now told once, of its entry.
fn expect_opened(client: TestClient) {
  expect status_of(client, "letter.docx") is "checking" | "affected"
  expect status_of(client, "a.zip") is "checking" | "unreadable"
  wait_for_search(client)
  expect client.get("/assets/letter.docx").int_at("findings.size") == 2
  expect status_of(client, "letter.docx") == "affected"
    and status_of(client, "a.zip") == "unreadable"
  report = client.get("/assets/stored.zip")
  expect report.int_at("findings.size") == 1 and report.json_at("findings.0.inside") == `["a"]`
}

test "after an upgrade, an archive is never clear before it's opened, and is opened unasked" {
  with_old_release(:v2(is_logo_retired: true), () => {
    upgrade_on_slow_disk()
    ada = log_in("ada")
    expect status_of(ada, "a.zip") == "checking"
    expect_opened(ada)
  })
}

test "an upgrade opens the stored archives even if nothing is retired" {
  with_old_release(:v2(is_logo_retired: false), () => {
    upgrade()
    ada = log_in("ada")
    wait_for_search(ada)
    expect status_of(ada, "a.zip") == "unreadable" and status_of(ada, "letter.docx") == "clear"
    expect status_of(ada, "new.png") == "clear"
  })
}

test "whatever fails during an upgrade, the stored archives are opened" {
  set_time_limit(5m)
  with_old_release(:v2(is_logo_retired: true), () => {
    upgrade_with_faults()
    expect_opened(log_in("ada"))
  })
}

const entry_name = "n".repeat(2_000)

// Some uploads as version 3 left them, once its search was over. It missed an emoji in JSON, so
// it only saw the logo in the archive, and it kept that entry's whole name.
fn add_v3_rows(edit stored: StateV3) {
  var state = State {}
  shelf.put(edit state, "logo 🚀.svg", "<svg>🚀</svg>")
  shelf.put(edit state, "new.png", "the new logo")
  shelf.put(edit state, "page.json", `{"src":"logo \ud83d\ude80.svg"}`)
  shelf.put(edit state, "a.zip", zipped([item(entry_name, "<svg>🚀</svg>")]))
  shelf.retire(edit state, "logo 🚀.svg", "new.png")

  (logo, archive) = (state.asset("logo 🚀.svg").digest, state.asset("a.zip").digest)
  finding = Finding { target: :file(logo), form: :exact, offset: 0, inside: [0] }
  stored.findings_3.insert(archive, [finding])
  stored.entry_names.insert((archive, 0), entry_name.bytes)
  sweep.watch(edit state, :file(archive))

  stored.copy_from(state)
}

// What the old search missed is found, and what it found is told once.
fn expect_emoji_found(client: TestClient) {
  expect status_of(client, "page.json") is "checking" | "affected"
  wait_for_search(client)
  for name in ["page.json", "a.zip"] {
    report = client.get("/assets/{name}")
    expect report.text_at("status") == "affected" and report.int_at("findings.size") == 1
  }
}

test "after an upgrade, a file with an escaped emoji is never clear, and gets found unasked" {
  with_old_release(:v3(is_stuck: false), () => {
    upgrade_on_slow_disk()
    expect_emoji_found(log_in("ada"))
  })
}

test "after an upgrade, a search that was stuck ends by itself" {
  with_old_release(:v3(is_stuck: true), () => {
    scenarios.wait(1h)
    upgrade()
    expect_emoji_found(log_in("ada"))
  })
}

test "after an upgrade, a stored archive's long names are cut" {
  with_old_release(:v3(is_stuck: false), () => {
    upgrade()
    ada = log_in("ada")
    wait_for_search(ada)
    expect ada.get("/assets/a.zip").text_at("findings.0.inside.0") == entry_name[..1_024]
  })
}

test "whatever fails during an upgrade, an escaped emoji is found" {
  set_time_limit(5m)
  with_old_release(:v3(is_stuck: false), () => {
    upgrade_with_faults()
    expect_emoji_found(log_in("ada"))
  })
}
