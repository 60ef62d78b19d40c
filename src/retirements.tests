import tasks
import server/scenarios { TestClient }
import ./scenes { findings_of, hire, log_in, put_and_search, put_file, put_retirement }
import ./scenes { with_retired_logo, with_server }

with scenarios

fn add_pictures(client: TestClient) {
  for name in ["a.png", "b.png", "c.png"] { _ = put_file(client, name, "picture {name[..1]}") }
}

test "only a brand manager retires an asset, which can't change until they reinstate it" {
  with_server(() => {
    (dee, max) = (hire("dee", "designer"), hire("max", "brand_manager"))
    add_pictures(dee)
    expect put_retirement(dee, "a.png", "b.png").status() == 403
    expect put_retirement(max, "a.png", "b.png").status() == 204
    expect dee.get("/retirements").text_at("retirements.0.successor") == "b.png"
    expect put_file(dee, "a.png", "another").text_at("error") == "retired"

    expect dee.delete("/retirements/a.png").status() == 403
    expect max.delete("/retirements/a.png").status() == 204
    expect max.delete("/retirements/a.png").status() == 404
    expect put_file(dee, "a.png", "another").status() == 200
  })
}

test "a successor that's retired in turn leads to its own" {
  with_server(() => {
    ada = log_in("ada")
    add_pictures(ada)
    _ = put_retirement(ada, "a.png", "b.png")
    _ = put_retirement(ada, "b.png", "c.png")
    expect ada.get("/retirements").text_at("retirements.0.replace_with") == "c.png"
    expect put_retirement(ada, "c.png", "a.png").text_at("error") == "successor_retired"
  })
}

test "a successor has to exist, and be possible to tell from what it replaces" {
  with_server(() => {
    ada = log_in("ada")
    add_pictures(ada)
    _ = put_file(ada, "a.png", "picture c")
    _ = put_file(ada, "a.png", "retouched")
    _ = put_file(ada, "New a.png", "new")
    expect put_retirement(ada, "x.png", "a.png").status() == 404
    expect put_retirement(ada, "a.png", "x.png").status() == 400
    expect put_retirement(ada, "a.png", "a.png").text_at("error") == "same_bytes"
    expect put_retirement(ada, "a.png", "c.png").text_at("error") == "same_bytes"
    expect put_retirement(ada, "a.png", "New a.png").text_at("error") == "similar_name"
    expect ada.get("/retirements").int_at("retirements.size") == 0
  })
}

test "a successor has to suit the assets that it replaces through an earlier retirement too" {
  with_server(() => {
    ada = log_in("ada")
    add_pictures(ada)
    (successor, bytes, refusal) = each(
      ("New a.png", "new", "similar_name"),
      ("New%20a.png", "new", "similar_name"),
      ("d.png", "picture a", "same_bytes"),
    )

    _ = put_file(ada, successor, bytes)
    expect put_retirement(ada, "a.png", "b.png").status() == 204
    expect put_retirement(ada, "b.png", "c.png").status() == 204
    refused = put_retirement(ada, each("c.png", "b.png", "a.png"), successor)
    expect refused.status() == 409 and refused.text_at("error") == refusal
    expect ada.get("/retirements").text_at("retirements.0.replace_with") == "c.png"
  })
}

test "when two assets are paired with each other at once, only one is retired" {
  with_server(() => {
    ada = log_in("ada")
    add_pictures(ada)
    names = ["a.png", "b.png"]
    statuses = simulate(only: [], () => {
      tasks.map_index(2, i => put_retirement(ada, names[i], names[1 - i]).status())
    })

    expect statuses.has(204) and statuses.has(409)
  })
}

test "a successor's name can't differ only by a plus for a space" {
  with_server(() => {
    ada = log_in("ada")
    _ = put_file(ada, "a b.png", "old")
    expect put_file(ada, "a+b.png", "new").status() == 201
    expect put_retirement(ada, "a b.png", "a+b.png").text_at("error") == "similar_name"
  })
}

test "a letter outside ASCII doesn't make a name a longer one" {
  with_retired_logo(ada => {
    put_and_search(ada, "ロゴ.png", "one")
    put_and_search(ada, "新ロゴ.png", "two")
    refused = put_retirement(ada, "ロゴ.png", "新ロゴ.png")
    expect refused.status() == 409 and refused.text_at("error") == "similar_name"

    expect put_retirement(ada, "ロゴ.png", "new.png").status() == 204
    put_and_search(ada, "page.html", `<img src="新ロゴ.png">`)
    expect findings_of(ada, "page.html") == ["ロゴ.png reference 13 []"]
  })
}
