// Steps that the scripts share. Each script is run in an empty folder, with the program's path in
// PROGRAM and a free address in URL.
import error
import exec
import json
import settings
import tasks
import web

pub fn check(holds: Bool, what: Literal) {
  if not holds { panic(what) }
}

// Starts the server, and waits until it says that it's ready.
pub fn start() -> exec.Child {
  program = settings.program("PROGRAM") else panic("PROGRAM isn't set")
  options = exec.Start {
    output: :pipe,
    error: :inherit,
    env: [
      exec.Variable { name: "ADMIN_NAME", value: "ada" },
      exec.Variable { name: "ADMIN_PASSWORD", value: "a long password" },
    ],
    overrides: exec.any_environment(),
  }

  :started(server) = exec.start(program, options) else panic("the server didn't start")
  if Exec.stream(server, :output)?.next() is none { panic("the server didn't start") }
  server
}

pub fn stop(server: exec.Child) { _ = exec.stop(server, :term, 10s) }

pub fn upload(api: web.Client, name: Str, bytes: [u8]) -> u16? {
  request = web.Request { method: "PUT", body: :bytes("application/octet-stream", bytes) }
  api.send("/assets/{name}?department=Web", request).status()
}

pub fn add(api: web.Client, name: Str, bytes: [u8]) {
  check(upload(api, name, bytes) == 201, "a new asset is stored")
}

pub fn get_large(api: web.Client, path: Url) -> json.Doc {
  json.parse(api.request(path, web.Request { max_body: 1 << 30, timeout: 1m }).body)
}

pub fn finished_progress(api: web.Client) -> json.Doc {
  for _ in 0..600 {
    progress = json.parse(api.get("/progress").body)
    if progress.at("is_complete").bool() { return progress }
    _ = tasks.sleep(200ms)
  }

  panic("the search didn't finish")
}

pub fn finished_plan(api: web.Client) -> json.Doc {
  _ = finished_progress(api)
  get_large(api, "/plan")
}

// Follows `next` through the list of assets, and returns each one's name and count of findings.
pub fn listed(api: web.Client, limit: Int? = none) -> List<(Text, Int)> {
  var assets = List<(Text, Int)>(), from = ""
  loop {
    page = get_large(api, match limit {
      some(most) => "/assets?from={from}&limit={most}"
      none => "/assets?from={from}"
    })

    items = page.at("assets").items()
    check(1 <= items.count() <= (limit else 100), "a page has an asset, and no more than its limit")
    assets.append(items.map(it => (it.at("name").text(), it.at("findings").items().count())))
    from = page.at("next").opt_text() else return assets
  }
}

pub fn log_in() -> web.Client {
  url = settings.url("URL") else panic("URL isn't set")
  var api = web.Client { site: web.site(url) }
  login = json.object().put("name", "ada").put("password", "a long password").finish()
  token = json.parse(api.post("/login", :json(login)).body).at("token").text()
  api.auth = web.bearer_from_secret(copy token, url)
  api
}

pub const old_logo = "the old logo"

pub fn add_logos(api: web.Client, logo: [u8] = old_logo) {
  add(api, "logo.png", logo)
  add(api, "new.png", "the new logo")
}

pub fn retire_logo(api: web.Client) {
  pairing = json.object().put("successor", "new.png").finish()
  _ = api.request("/retirements/logo.png", web.Request { method: "PUT", body: :json(pairing) })
}

// Runs a script as the admin of a new server. One that restarts the server calls `start` instead.
pub fn with_server(script: fn(web.Client) fails error.Error | json.Error) {
  server = start()
  script(log_in())
  stop(server)
}

// The same, once logo.png holds `logo` and is retired for new.png.
pub fn with_retired_logo(
  logo: [u8] = old_logo,
  script: fn(web.Client) fails error.Error | json.Error,
) {
  with_server(api => {
    add_logos(api, logo)
    retire_logo(api)
    script(api)
  })
}
