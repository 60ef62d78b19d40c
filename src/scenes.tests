// Steps that the scenes share. A scene runs the real server on a simulated network, disk and clock.
import codec
import json
import server/scenarios { Reply, TestClient, anonymous, as_user, becomes_true }
import ./main

pub fn with_server(scene: fn()) {
  scenarios.run(main.main, settings: ["ADMIN_NAME=ada", "ADMIN_PASSWORD=ada password"], scene)
}

pub fn log_in(name: Str) -> TestClient {
  as_user(name)
    .with_login(anonymous().post("/login", "name={name}&password={name}+password", :form))
}

// Has the admin add a member, and logs them in.
pub fn hire(name: Str, role: Str) -> TestClient {
  member = json.object().put("name", name).put("password", "{name} password").put("role", role)
  expect log_in("ada").post("/members", member.finish()).status() == 201
  log_in(name)
}

pub fn put_file(client: TestClient, name: Str, bytes: [u8], department: Str = "Brand") -> Reply {
  client.call_with_bytes("PUT", "/assets/{name.percent_encode()}?department={department}", bytes)
}

pub fn put_retirement(client: TestClient, name: Str, successor: Str) -> Reply {
  pairing = json.object().put("successor", successor).finish()
  client.put("/retirements/{name.percent_encode()}", pairing)
}

pub fn status_of(client: TestClient, name: Str) -> Text {
  client.get("/assets/{name.percent_encode()}").text_at("status")
}

// Returns the asset, kind, offset and entries of each of an asset's findings.
pub fn findings_of(client: TestClient, name: Str) -> List<Text> {
  json.parse(client.get("/assets/{name.percent_encode()}").body).at("findings").items().map(it => {
    (asset, kind) = (it.at("asset").text(), it.at("kind").text())
    "{asset} {kind} {it.at("offset").int()} {it.at("inside").json()}"
  })
}

// Waits until the search is over. No scene's successor has anything retired in it, so each has to
// be clear by then.
pub fn wait_for_search(client: TestClient) {
  expect becomes_true(5m, () => client.get("/progress").json_at("is_complete") == "true")
  for pair in json.parse(client.get("/retirements").body).at("retirements").items() {
    expect status_of(client, pair.at("replace_with").text()) == "clear"
  }
}

// Uploads a file, and waits until the search is over.
pub fn put_and_search(client: TestClient, name: Str, bytes: [u8], department: Str = "Web") {
  expect put_file(client, name, bytes, department).status() is 200 | 201
  wait_for_search(client)
}

// The name and the text of a logo, and of its successor.
pub data Logos {
  old: (Text, Text) = ("logo.png", "OLD LOGO"),
  new: (Text, Text) = ("new.png", "NEW LOGO"),
}

pub fn add_logos(client: TestClient, logos: Logos = Logos {}) {
  for (name, text) in [logos.old, logos.new] { expect put_file(client, name, text).status() == 201 }
}

pub fn retire_logo(client: TestClient, logos: Logos = Logos {}) {
  expect put_retirement(client, logos.old.0, logos.new.0).status() == 204
}

// Runs a scene on a server that has just the logos, and gives it the admin who retired the old one.
pub fn with_retired_logo(logos: Logos = Logos {}, scene: fn(TestClient)) {
  with_server(() => {
    ada = log_in("ada")
    add_logos(ada, logos)
    retire_logo(ada, logos)
    scene(ada)
  })
}

// A logo is in a badge, which is in a header, which a page references. Nothing is retired yet.
pub fn add_site(client: TestClient) {
  add_logos(client)
  badge = "<svg>{codec.base64("-OLD LOGO")}</svg>"
  for (name, text, department) in [
    ("badge.svg", badge[..], "Brand"),
    ("header.html", "<header>{badge}</header>", "Web"),
    ("about.html", "<include header.html>", "Web"),
    ("prices.txt", "Everything is free.", "Sales"),
  ] {
    expect put_file(client, name, text, department).status() == 201
  }
}

// Adds the site, retires its logo, and returns the admin who did so.
pub fn start_rebranding() -> TestClient {
  ada = log_in("ada")
  add_site(ada)
  retire_logo(ada)
  wait_for_search(ada)
  ada
}
