// Checks that the built server lists thousands of versions of one asset, and gives each one back,
// even the largest.
import codec
import exec
import json
import sha256
import web
import ./common/steps { add, check, log_in, start, stop, upload }

const max_file_bytes = 32 << 20
const draft_count = 2_000

fn digest_of(bytes: [u8]) -> Text { codec.hex(sha256.sha256(bytes)) }

fn main() {
  var server = start()
  api = log_in()

  largest = List.filled_by(max_file_bytes, i => u8(i % 251))
  add(api, "poster.psd", largest)
  var sent = Set.of([digest_of(largest)])
  for i in 0..draft_count {
    check(upload(api, "poster.psd", "draft {i}") == 200, "a version is stored")
    sent.add(digest_of("draft {i}"))
  }

  _ = exec.stop(server, :kill, 0s)
  server = start()
  listing = json.parse(api.get("/assets/poster.psd/versions").body)
  digests = listing.at("versions").items().map(version => version.at("sha256").text())
  check(digests.sorted() == sent.keys().sorted(), "each version is listed once")
  for digest in digests {
    path: Url = "/assets/poster.psd/content?sha256={digest}"
    download = api.request(path, web.Request { max_body: max_file_bytes })
    check(digest_of(download.body) == digest, "each version comes back whole")
  }

  stop(server)
}
