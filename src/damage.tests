// Changes a bit of the store's files while the server is stopped.
import codec
import random
import sim
import server/scenarios { TestClient, kill, start }
import ./scenes { add_logos, log_in, put_file, retire_logo, wait_for_search, with_server }

with scenarios

// These bytes can't be compressed, so each part of the store gets some blocks of its own.
fn noise(edit rng: random.Rng, size: Size) -> List<u8> {
  List.filled_by(size, _ => u8(rng.below(256)))
}

// Returns the files that it stores. The index has enough findings for them to be on disk too, and
// what's uploaded after it pushes it all out of the journal.
fn fill_store(client: TestClient) -> List<(Text, List<u8>)> {
  var rng = random.new(1)
  pages = List.filled_by(32, _ => "{codec.hex(noise(edit rng, 120))}.html")
  var files = List.filled_by(3, i => ("{i}.jpg", noise(edit rng, 3_000)))
  files.push(("index.html", copy pages.join(" ").bytes))
  for (name, bytes) in files { _ = put_file(client, name, bytes) }
  for page in pages { _ = put_file(client, page, "OLD LOGO") }
  add_logos(client)
  retire_logo(client)
  wait_for_search(client)
  _ = put_file(client, "filler", List.filled(1 << 20, u8(0)))
  wait_for_search(client)
  files
}

// Changes a bit in each of the store's tables, this many hundredths of the way through what isn't
// the filler's zeros.
fn damage_store(percent: Int) {
  scenarios.main_host().edit_disk(disk => {
    for path in disk.files.keys().filter(path => path.ends_with(".table")) {
      var bytes = copy disk.files[path]
      var places = List<Int>()
      for at, byte in bytes {
        if byte != 0 { places.push(at) }
      }

      bytes[places[places.size * percent / 100]] ^= 1
      disk.write_file(path, bytes)
    }
  })
}

fn described(client: TestClient, name: Str) -> List<Text> {
  ["", "/versions"].map(part => client.get("/assets/{name}{part}").body)
}

fn expect_kept_or_refused(client: TestClient, name: Str, bytes: [u8]) {
  before = described(client, name)
  reply = put_file(client, name, bytes, "Sales")
  if reply.status() is 200 | 201 {
    scenarios.wait(5s)  // What the search finds in it mustn't spoil its download.
    download = client.get("/assets/{name}/content")
    expect download.status() == 200 and download.bytes() == bytes
    if bytes.contains(".html") {
      expect download.header("x-brand-status") is "affected" | "checking"
      expect download.header("x-brand-warning") != ""
    }
  } else {
    expect reply.status() == 500 and reply.text_at("error") == "damaged"
    expect described(client, name) == before
  }
}

test "wherever the disk is damaged, an upload can be downloaded or else changes nothing" {
  set_time_limit(120s)
  sim.allow_panics(1_000)  // That's how the store ends a read of damaged rows.
  with_server(() => {
    ada = log_in("ada")
    files = fill_store(ada)
    scenarios.wait(1m)
    kill()
    damage_store(5 * each(1..19))
    since = scenarios.checkpoint()
    start([])

    // The store's own rows are in those files too, and it doesn't start without them.
    if since.exit_codes() == [4] { return }
    expect_kept_or_refused(ada, "memo.txt", "See index.html")
    for (name, bytes) in files {
      expect_kept_or_refused(ada, name, bytes)
      expect_kept_or_refused(ada, "copy-{name}", bytes)
    }
  })
}
