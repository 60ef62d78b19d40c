import json
import tasks
import server/scenarios { anonymous, as_user }
import ./scenes { hire, put_file, with_server }

with scenarios

test "designers and those above them upload, and everyone downloads" {
  with_server(() => {
    (sam, dee, max) = (hire("sam", "staff"), hire("dee", "designer"), hire("max", "brand_manager"))
    expect put_file(sam, "a.txt", "abc").status() == 403
    expect put_file(dee, "a.txt", "abc").status() == 201
    expect put_file(max, "a.txt", "abcd").status() == 200
    expect sam.get("/assets/a.txt/content").body == "abcd"
  })
}

test "only an admin adds and removes members, and a removed one is shut out" {
  with_server(() => {
    (dee, max) = (hire("dee", "designer"), hire("max", "brand_manager"))
    intruder = `{"name":"eve","password":"eve password","role":"admin"}`
    expect anonymous().post("/members", intruder).status() == 401
    expect max.post("/members", intruder).status() == 403
    expect max.delete("/members/dee").status() == 403
    expect put_file(dee, "a.txt", "abc").status() == 201

    expect scenes.log_in("ada").delete("/members/dee").status() == 204
    expect dee.get("/assets/a.txt/content").status() == 401
    expect max.get("/assets/a.txt/content").body == "abc"
  })
}

test "a member can be removed by any name that they could be added under" {
  with_server(() => {
    name = each("Dee@example.com", "Dee Lee", "Zoë")
    ada = scenes.log_in("ada")
    login = json.object().put("name", name).put("password", "a long password")
    member = json.object().put("name", name).put("password", "a long password").put("role", "staff")
    expect ada.post("/members", member.finish()).status() == 201
    dee = as_user("dee").with_login(anonymous().post("/login", login.finish()))
    expect dee.get("/assets").status() == 200

    expect ada.delete("/members/{name.percent_encode()}").status() == 204
    expect dee.get("/assets").status() == 401
  })
}

test "a member replaces the password that the admin gave them" {
  with_server(() => {
    change = `{"old_password":"sam password","password":"only sam knows"}`
    expect hire("sam", "staff").put("/me/password", change).status() == 200
    expect anonymous().post("/login", `{"name":"sam","password":"sam password"}`).status() == 401
    expect anonymous().post("/login", `{"name":"sam","password":"only sam knows"}`).status() == 200
  })
}

test "logging out ends just that session" {
  with_server(() => {
    (first, second) = (hire("sam", "staff"), scenes.log_in("sam"))
    expect second.post("/logout", "").status() == 204
    expect second.get("/plan").status() == 401 and first.get("/plan").status() == 200
  })
}

test "an admin removes another, whose sessions end at once, but not themselves" {
  with_server(() => {
    (bo, ada) = (hire("bo", "admin"), scenes.log_in("ada"))
    bo_at_home = scenes.log_in("bo")
    for name in ["ada", "ADA"] {
      refused = ada.delete("/members/{name}")
      expect refused.status() == 403 and refused.text_at("error") == "outranked"
    }

    expect ada.delete("/members/bo").status() == 204
    expect bo.get("/assets").status() == 401 and bo_at_home.get("/assets").status() == 401
    expect not can_log_in("bo") and can_log_in("ada")
  })
}

fn can_log_in(name: Str) -> Bool {
  anonymous().post("/login", "name={name}&password={name}+password", :form).status() == 200
}

test "of two admins who remove each other at the same moment, exactly one stays" {
  set_time_limit(5m)
  with_server(() => {
    (bo, ada) = (hire("bo", "admin"), scenes.log_in("ada"))
    replies = simulate(only: [], () => tasks.map_index(2, i => {
      if i == 0 { ada.delete("/members/bo") } else { bo.delete("/members/ada") }
    }))

    has_won = replies.map(reply => reply.status() == 204)
    expect has_won[0] != has_won[1] and [can_log_in("ada"), can_log_in("bo")] == has_won
  })
}

test "a removal that's under way fails once its admin has been removed" {
  with_server(() => {
    (bo, ada) = (hire("bo", "admin"), scenes.log_in("ada"))
    (late, first) = tasks.all(
      () => bo.with_slow_body(2s).call("DELETE", "/members/ada", "        ", :text),
      () => {
        scenarios.wait(1s)
        ada.delete("/members/bo")
      },
    )

    expect first.status() == 204 and late.status() == 401 and can_log_in("ada")
  })
}

test "a member of any role is removed just if another who's an admin asks" {
  with_server(() => {
    (asker, leaver) = (each(Role.all), each(Role.all))
    ann = hire("ann", asker.name)
    bo = hire("bo", leaver.name)
    expect ann.delete("/members/ann").status() == 403
    expect ann.delete("/members/bo").status() == if asker is :admin { 204 } else { 403 }
    expect bo.get("/assets").status() == if asker is :admin { 401 } else { 200 }
  })
}

// README.md gives these steps.
test "whoever runs the server gets back in after a thief has removed the other admins" {
  with_server(() => {
    thief = hire("bo", "admin")
    expect thief.delete("/members/ada").status() == 204
    scenarios.start([])
    expect not can_log_in("ada")

    scenarios.start(["ADMIN_NAME=eve", "ADMIN_PASSWORD=eve password"])
    expect scenes.log_in("eve").delete("/members/bo").status() == 204
    expect thief.get("/assets").status() == 401
  })
}
