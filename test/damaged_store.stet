// Checks that the built server refuses an upload whose stored bytes the disk has damaged.
import io
import json
import web
import ./common/steps { add, add_logos, check, finished_progress, log_in, retire_logo, start, stop }

const file_count = 40

// Changes one bit in the middle of the largest file that holds uploads.
fn damage_store() {
  names = io.list_names("data/store").filter(name => name.ends_with(".table"))
  tables = names.map(name => (name, io.read("data/store/{name}")))
  (name, stored) = tables.max_by(table => table.1.size) else panic("the uploads are in files")
  var bytes = copy stored
  bytes[bytes.size / 2] ^= 1
  io.save("data/store/{name}", bytes)
}

// Returns the reply's body, or none if it's 500 `damaged`.
fn unless_damaged(api: web.Client, path: Url, request: web.Request) -> List<u8>? {
  :response(reply) = api.send(path, request) else panic("the server answers")
  if reply.status == 200 { return reply.body }
  check(reply.status == 500, "a request that fails gets 500")
  check(json.parse(reply.body).at("error").text() == "damaged", "it says why")
  none
}

fn download(api: web.Client, name: Str) -> List<u8>? {
  unless_damaged(api, "/assets/{name}/content", web.Request { max_body: 4 << 20 })
}

fn main() {
  var server = start()
  api = log_in()
  add_logos(api)
  retire_logo(api)
  files = List.filled_by(
    file_count,
    i => ("{i}.jpg", List.filled_by(3, _ => Random.bytes(1 << 20)).flat_map(it => it)),
  )
  for (name, bytes) in files { add(api, name, bytes) }
  _ = finished_progress(api)
  stop(server)
  damage_store()

  server = start()
  [(lost, original)] =
    files.filter(((name, _)) => download(api, name) is none) else panic("one file is damaged")
  before = api.get("/assets").body
  for name in [lost, "copy.jpg"] {
    request = web.Request { method: "PUT", body: :bytes("image/jpeg", original) }
    reply = unless_damaged(api, "/assets/{name}?department=Sales", request)
    check(reply is none, "its good copy isn't acknowledged")
  }

  check(api.get("/assets").body == before, "no asset is added or changed")
  for (name, bytes) in files {
    check(name == lost or download(api, name) == some(bytes), "the others download as before")
  }

  stop(server)
}
