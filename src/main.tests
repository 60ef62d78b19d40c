// Tests of the whole server: races, failures, and who may use each route.
import json
import tasks
import server/access_test { Customer }
import server/request_search
import server/scenarios { TestClient, kill, start }
import ./scenes { add_logos, add_site, hire, log_in, put_file, put_retirement, retire_logo }
import ./scenes { status_of, wait_for_search, with_server }

with scenarios

// Three writes that need each other's findings, and a download among them.
fn act_together(client: TestClient) -> List<scenarios.Reply> {
  tasks.map_index(4, i => match i {
    0 => put_retirement(client, "logo.png", "new.png")
    1 => put_file(client, "inner.html", "<OLD LOGO>")
    2 => put_file(client, "outer.html", "<include inner.html>")
    else => client.get("/assets/inner.html/content")
  })
}

test "uploads and a retirement that come together are all searched" {
  set_time_limit(5m)
  with_server(() => {
    ada = log_in("ada")
    add_logos(ada)
    simulate(only: [], () => {
      replies = act_together(ada)
      expect replies[..3].map(reply => reply.status()) == [204, 201, 201]
      wait_for_search(ada)
    })

    expect status_of(ada, "inner.html") == "affected" and status_of(ada, "outer.html") == "affected"
  })
}

// This runs many times, with a crash, a power loss, a full disk or a failed sync at each write.
test "whatever fails, what was acknowledged is kept and gets searched" {
  set_time_limit(5m)
  with_server(() => {
    ada = log_in("ada")
    add_logos(ada)
    replies = simulate(() => {
      sent = act_together(ada)
      scenarios.wait(2s)  // The search gets its share of the faults.
      sent
    })

    wait_for_search(ada)
    is_retired = status_of(ada, "logo.png") == "retired"
    inner = ada.get("/assets/inner.html/content")
    outer = ada.get("/assets/outer.html/content")
    if replies[0].end is :status(204) { expect is_retired }
    if replies[1].end is :status(201) { expect inner.status() == 200 }
    if replies[2].end is :status(201) { expect outer.status() == 200 }

    if inner.status() == 200 {
      expect inner.body == "<OLD LOGO>"
      expect inner.header("x-brand-status") == if is_retired { "affected" } else { "clear" }
    }

    if outer.status() == 200 {
      is_affected = is_retired and inner.status() == 200
      expect outer.header("x-brand-status") == if is_affected { "affected" } else { "clear" }
    }
  })
}

test "an affected file is never clear once its logo is retired, even across a crash" {
  set_time_limit(5m)
  with_server(() => {
    ada = log_in("ada")
    add_site(ada)
    simulate(only: [], () => {
      retire_logo(ada)
      expect ada.get("/assets/about.html/content").header("x-brand-warning") != ""
      kill()
      start([])
      expect ada.get("/assets/about.html/content").header("x-brand-warning") != ""
    })

    wait_for_search(ada)
    expect status_of(ada, "about.html") == "affected"
  })
}

// Everyone works for one company, so a "customer" here is a team with a person in each role. The
// next two tests find each route by themselves.
fn set_up_team(name: Str) -> Customer {
  admin = log_in("ada")
  manager = hire("{name}-manager", "brand_manager")
  designer = hire("{name}-designer", "designer")
  staff = hire("{name}-staff", "staff")
  leaver = hire("{name}-leaver", "brand_manager")
  _ = put_file(designer, "{name}-old.png", "OLD {name}")
  _ = put_file(designer, "{name}-new.png", "NEW {name}")
  _ = put_file(designer, "{name}.html", "<img src={name}-old.png>")
  _ = put_retirement(manager, "{name}-old.png", "{name}-new.png")
  change =
    json.object().put("old_password", "{name}-spare password").put("password", "a new secret")
  _ = hire("{name}-spare", "staff").put("/me/password", change.finish())
  _ = admin.delete("/members/{name}-leaver")
  Customer {
    people: [manager, designer, staff],
    staff: [admin],
    staff_only: ["/members/*"],
    refused: [
      (designer, "PUT DELETE /retirements/*"),
      (staff, "PUT DELETE /retirements/*"),
      (staff, "PUT /assets/*"),
      (leaver, "/* except /login /healthz"),
    ],
  }
}

test "each route refuses strangers and those in too low a role" {
  set_time_limit(5m)
  access_test.run(with_server, set_up_team, [:shared("/*")])
}

test "no sequence of requests breaks a rule or panics" (seed: request_search.Seed) {
  set_time_limit(5m)
  request_search.run(with_server, seed, set_up_team)
}
