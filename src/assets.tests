import server/scenarios { anonymous }
import ./scenes { log_in, put_file, with_server }

with scenarios

test "an upload adds an asset, and another replaces it in the same department" {
  with_server(() => {
    ada = log_in("ada")
    added = put_file(ada, "Old Logo.png", "abc", "Sales")
    expect added.status() == 201 and added.text_at("name") == "Old Logo.png"
    expect added.text_at("sha256").starts_with("ba7816bf8f01cfea")

    replaced = ada.call_with_bytes("PUT", "/assets/Old%20Logo.png", "abcd")
    expect replaced.status() == 200 and replaced.text_at("department") == "Sales"
  })
}

test "an upload needs a login, a department and a name of its own" {
  with_server(() => {
    ada = log_in("ada")
    expect put_file(anonymous(), "logo.png", "abc").status() == 401
    expect ada.call_with_bytes("PUT", "/assets/logo.png", "abc").status() == 400
    expect put_file(ada, "logo.png", "abc").status() == 201
    expect put_file(ada, "LOGO.png", "abc").text_at("error") == "name_taken"
  })
}
