// Steps that the scenes share. A scene runs the real server on a simulated network, disk and clock.
import json
import server/scenarios { Reply, TestClient, anonymous, as_user }
import ./main

pub fn with_server(scene: fn()) {
  scenarios.run(main.main, settings: ["ADMIN_NAME=ada", "ADMIN_PASSWORD=ada password"], scene)
}

pub fn log_in(name: Str) -> TestClient {
  as_user(name)
    .with_login(anonymous().post("/login", "name={name}&password={name}+password", :form))
}

// Has the admin add a member, and logs them in.
pub fn hire(name: Str, role: Str) -> TestClient {
  member = json.object().put("name", name).put("password", "{name} password").put("role", role)
  expect log_in("ada").post("/members", member.finish()).status() == 201
  log_in(name)
}

pub fn put_file(client: TestClient, name: Str, bytes: [u8], department: Str = "Brand") -> Reply {
  client.call_with_bytes("PUT", "/assets/{name.percent_encode()}?department={department}", bytes)
}

pub fn put_retirement(client: TestClient, name: Str, successor: Str) -> Reply {
  pairing = json.object().put("successor", successor).finish()
  client.put("/retirements/{name.percent_encode()}", pairing)
}
