import server/scenarios { anonymous, power_loss, start }
import ./scenes { log_in, put_file, with_server }

with scenarios

test "an upload adds an asset, and another replaces it in the same department" {
  with_server(() => {
    ada = log_in("ada")
    added = put_file(ada, "Old Logo.png", "abc", "Sales")
    expect added.status() == 201 and added.text_at("name") == "Old Logo.png"
    expect added.text_at("sha256").starts_with("ba7816bf8f01cfea")

    replaced = ada.call_with_bytes("PUT", "/assets/Old%20Logo.png", "abcd")
    expect replaced.status() == 200 and replaced.text_at("department") == "Sales"
  })
}

test "an upload needs a login, a department and a name of its own" {
  with_server(() => {
    ada = log_in("ada")
    expect put_file(anonymous(), "logo.png", "abc").status() == 401
    expect ada.call_with_bytes("PUT", "/assets/logo.png", "abc").status() == 400
    expect put_file(ada, "logo.png", "abc").status() == 201
    expect put_file(ada, "LOGO.png", "abc").text_at("error") == "name_taken"
  })
}

test "a download has the bytes that were last uploaded, even after a power failure" {
  with_server(() => {
    ada = log_in("ada")
    bytes = List.filled_by(70_000, i => u8(i % 256))
    for name in ["a.bin", "b.bin"] { expect put_file(ada, name, bytes).status() == 201 }
    expect put_file(ada, "b.bin", "").status() == 200

    power_loss()
    start([])
    expect ada.get("/assets/a.bin/content").bytes() == bytes
    emptied = ada.get("/assets/b.bin/content")
    expect emptied.status() == 200 and emptied.body == ""
    expect ada.get("/assets/c.bin/content").status() == 404
    expect anonymous().get("/assets/a.bin/content").status() == 401
  })
}
