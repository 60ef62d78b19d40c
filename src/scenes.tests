// Steps that the scenes share. A scene runs the real server on a simulated network, disk and clock.
import codec
import json
import server/scenarios { Reply, TestClient, anonymous, as_user, becomes_true }
import ./main

pub fn with_server(scene: fn()) {
  scenarios.run(main.main, settings: ["ADMIN_NAME=ada", "ADMIN_PASSWORD=ada password"], scene)
}

pub fn log_in(name: Str) -> TestClient {
  as_user(name)
    .with_login(anonymous().post("/login", "name={name}&password={name}+password", :form))
}

// Has the admin add a member, and logs them in.
pub fn hire(name: Str, role: Str) -> TestClient {
  member = json.object().put("name", name).put("password", "{name} password").put("role", role)
  expect log_in("ada").post("/members", member.finish()).status() == 201
  log_in(name)
}

pub fn put_file(client: TestClient, name: Str, bytes: [u8], department: Str = "Brand") -> Reply {
  client.call_with_bytes("PUT", "/assets/{name.percent_encode()}?department={department}", bytes)
}

pub fn put_retirement(client: TestClient, name: Str, successor: Str) -> Reply {
  pairing = json.object().put("successor", successor).finish()
  client.put("/retirements/{name.percent_encode()}", pairing)
}

pub fn status_of(client: TestClient, name: Str) -> Text {
  client.get("/assets/{name.percent_encode()}").text_at("status")
}

// The successor is clear only once the whole search is over.
pub fn wait_for_search(client: TestClient, successor: Str = "new.png") {
  expect becomes_true(5m, () => status_of(client, successor) == "clear")
}

// A logo is in a badge, which is in a header, which a page references. Nothing is retired yet.
pub fn add_site(client: TestClient) {
  badge = "<svg>{codec.base64("-OLD LOGO")}</svg>"
  for (name, text, department) in [
    ("logo.png", "OLD LOGO", "Brand"),
    ("new.png", "NEW LOGO", "Brand"),
    ("badge.svg", badge[..], "Brand"),
    ("header.html", "<header>{badge}</header>", "Web"),
    ("about.html", "<include header.html>", "Web"),
    ("prices.txt", "Everything is free.", "Sales"),
  ] {
    expect put_file(client, name, text, department).status() == 201
  }
}

// Adds the site, retires its logo, and returns the admin who did so.
pub fn start_rebranding() -> TestClient {
  ada = log_in("ada")
  add_site(ada)
  expect put_retirement(ada, "logo.png", "new.png").status() == 204
  wait_for_search(ada)
  ada
}
