// A check of the built server on real sockets and files, with the largest upload, a long chain and
// large plans. It's run in an empty folder, with the program's path in PROGRAM and a free address
// in URL.
import codec
import exec
import json
import settings
import tasks
import unix
import web

const max_file_bytes = 32 << 20
const chain_length = 200
const crowd_size = 2_000
const site_size = 1_200

fn check(holds: Bool, what: Literal) {
  if not holds { panic(what) }
}

// Starts the server, and waits until it says that it's ready.
fn start() -> exec.Child {
  program = settings.program("PROGRAM") else panic("PROGRAM isn't set")
  options = exec.Start {
    output: :pipe,
    error: :inherit,
    env: [
      exec.Variable { name: "ADMIN_NAME", value: "ada" },
      exec.Variable { name: "ADMIN_PASSWORD", value: "a long password" },
    ],
    overrides: exec.any_environment(),
  }

  :started(server) = exec.start(program, options) else panic("the server didn't start")
  if Exec.stream(server, :output)?.next() is none { panic("the server didn't start") }
  server
}

fn upload(api: web.Client, name: Str, bytes: [u8]) -> u16? {
  request = web.Request { method: "PUT", body: :bytes("application/octet-stream", bytes) }
  api.send("/assets/{name}?department=Web", request).status()
}

fn finished_plan(api: web.Client) -> json.Doc {
  for _ in 0..600 {
    if json.parse(api.get("/progress").body).at("is_complete").bool() {
      return json.parse(api.request("/plan", web.Request { max_body: 1 << 30, timeout: 1m }).body)
    }

    _ = tasks.sleep(200ms)
  }

  panic("the search didn't finish")
}

// One affected file has many names, and many others have a copy of it.
fn check_shared_file(api: web.Client) {
  earlier = finished_plan(api).at("steps").items().count()
  footer = "<footer><img src=logo.png></footer>"
  for i in 0..crowd_size {
    check(upload(api, "footer-{i}.html", footer) == 201, "a footer is stored")
    check(upload(api, "letter-{i}.html", "Letter {i} {footer}") == 201, "a letter is stored")
  }

  names = finished_plan(api).at("steps").items().map(step => step.at("name").text())
  check(names.size == earlier + 2 * crowd_size, "the plan has each footer and letter")
  last_footer = names.find_last_where(name => name.starts_with("footer-")) else panic("it has them")
  check(not names[..last_footer].any(name => name.starts_with("letter-")), "footers come first")
}

// Each page links to every other, which makes over a million findings. The pages have the same
// bytes, so that the search is quick.
fn check_linked_site(api: web.Client) {
  pages = List.filled_by(site_size, i => "product-{i}.html")
  menu = "logo.png {pages.join(" ")}"
  for page in pages {
    check(upload(api, page, menu) == 201, "a page of the site is stored")
  }

  plan = finished_plan(api)
  steps = plan.at("steps").items().filter(step => step.at("name").text().starts_with("product-"))
  check(steps.size == site_size, "the plan has each page of the site")
  check(steps.all(step => step.at("findings").items().count() == site_size), "it has each link")
}

fn main() {
  url = settings.url("URL") else panic("URL isn't set")
  var api = web.Client { site: web.site(url) }, server = start()
  login = json.object().put("name", "ada").put("password", "a long password").finish()
  token = json.parse(api.post("/login", :json(login)).body).at("token").text()
  api.auth = web.bearer_from_secret(copy token, url)

  logo = Random.bytes(20_000)
  check(upload(api, "logo.png", logo) == 201, "the logo is stored")
  check(upload(api, "new.png", "the new logo") == 201, "its successor is stored")
  for i in 0..chain_length {
    inner = if i == 0 { "logo.png" } else { "page-{i - 1}.html" }
    check(upload(api, "page-{i}.html", "<a href={inner}>") == 201, "a page is stored")
  }

  pairing = json.object().put("successor", "new.png").finish()
  _ = api.request("/retirements/logo.png", web.Request { method: "PUT", body: :json(pairing) })
  names = finished_plan(api).at("steps").items().map(step => step.at("name").text())
  check(names == List.filled_by(chain_length, i => "page-{i}.html"), "the plan follows the chain")

  // The largest file is all base64, and the logo is at its very end, one byte into a group.
  padding = max_file_bytes / 4 * 3 - logo.size
  largest = codec.base64(List.filled_by(padding, i => u8(i % 251)) + logo)
  check(upload(api, "too-large.eml", largest + "x") == 413, "a larger file is refused")
  check(upload(api, "largest.eml", largest) == 201, "the largest file is stored")

  // Its search goes on after a crash.
  _ = exec.stop(server, :kill, 0s)
  server = start()
  check(finished_plan(api).at("steps").items().count() == chain_length + 1, "it joins the plan")
  report = json.parse(api.get("/assets/largest.eml").body)
  finding = report.at("findings").item(0)
  check(finding.at("offset").int() == padding / 3 * 4, "the offset is the logo's")
  check(finding.at("skip").int() == 1, "the logo is one byte into its group")

  download = api.request("/assets/largest.eml/content", web.Request { max_body: max_file_bytes })
  check(download.body == largest.bytes, "the largest file comes back whole")
  check(download.header("x-brand-status") == "affected", "its download is warned about")

  check_shared_file(api)
  check_linked_site(api)

  // On Windows, :term is a kill.
  stopped = exec.stop(server, :term, 10s)
  check(stopped is :exited(0) or Process.system() is :windows, "the server stops cleanly")
}
