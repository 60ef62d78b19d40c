// A check of the built server on real sockets and files, with the largest upload and a long chain.
import codec
import exec
import json
import unix
import web
import ./common/steps { add, add_logos, check, finished_plan, log_in, retire_logo, start, upload }

const max_file_bytes = 32 << 20
const chain_length = 200

fn main() {
  var server = start()
  api = log_in()

  logo = Random.bytes(20_000)
  add_logos(api, logo)
  for i in 0..chain_length {
    inner = if i == 0 { "logo.png" } else { "page-{i - 1}.html" }
    add(api, "page-{i}.html", "<a href={inner}>")
  }

  retire_logo(api)
  names = finished_plan(api).at("steps").items().map(step => step.at("name").text())
  check(names == List.filled_by(chain_length, i => "page-{i}.html"), "the plan follows the chain")

  // The largest file is all base64, and the logo is at its very end, one byte into a group.
  padding = max_file_bytes / 4 * 3 - logo.size
  largest = codec.base64(List.filled_by(padding, i => u8(i % 251)) + logo)
  check(upload(api, "too-large.eml", largest + "x") == 413, "a larger file is refused")
  add(api, "largest.eml", largest)

  // Its search goes on after a crash.
  _ = exec.stop(server, :kill, 0s)
  server = start()
  check(finished_plan(api).at("steps").items().count() == chain_length + 1, "it joins the plan")
  report = json.parse(api.get("/assets/largest.eml").body)
  finding = report.at("findings").item(0)
  check(finding.at("offset").int() == padding / 3 * 4, "the offset is the logo's")
  check(finding.at("skip").int() == 1, "the logo is one byte into its group")

  download = api.request("/assets/largest.eml/content", web.Request { max_body: max_file_bytes })
  check(download.body == largest.bytes, "the largest file comes back whole")
  check(download.header("x-brand-status") == "affected", "its download is warned about")

  // On Windows, :term is a kill.
  stopped = exec.stop(server, :term, 10s)
  check(stopped is :exited(0) or Process.system() is :windows, "the server stops cleanly")
}
