import server/scenarios
import ./scenes { hire, start_rebranding, with_server }

with scenarios

test "staff see the plan" {
  with_server(() => {
    _ = start_rebranding()
    reply = hire("sam", "staff").get("/plan")
    expect reply.json_at("is_complete") == "true" and reply.int_at("steps.size") == 3
    expect reply.text_at("steps.0.name") == "badge.svg"
    expect reply.text_at("steps.0.findings.0.replace_with") == "new.png"
    expect reply.text_at("steps.2.name") == "about.html"
  })
}

test "staff see each department's progress" {
  with_server(() => {
    _ = start_rebranding()
    reply = hire("sam", "staff").get("/progress")
    expect reply.int_at("total.affected") == 3 and reply.int_at("departments.size") == 3
    expect reply.text_at("departments.2.department") == "Web"
    expect reply.json_at("departments.2.assets")
      == `{"retired":0,"affected":2,"checking":0,"unreadable":0,"clear":0,"percent_clear":0}`
  })
}
