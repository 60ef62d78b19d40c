// Checks that the built server's search ends when a hundred files each have 10,000 findings.
import json
import /test/common/steps { add, add_logos, check, finished_plan, listed, retire_logo, with_server }

const item_count = 10_000
const export_count = 120

fn main() {
  with_server(api => {
    add_logos(api)
    lines = List.filled_by(item_count, i => "{i.zero_pad(5)},logo.png\n")
    for i, line in lines { add(api, "item-{i}.csv", line) }
    retire_logo(api)
    _ = finished_plan(api)
    for day in 0..export_count { add(api, "export-{day}.csv", "day {day}\n{lines.join("")}") }

    names = finished_plan(api).at("steps").items().map(step => step.at("name").text())
    check(names.size == item_count + export_count, "each item and export is affected")
    check(names[item_count..].all(name => name.starts_with("export-")), "the exports come last")
    successor = json.parse(api.get("/assets/new.png").body)
    check(successor.at("status").text() == "clear", "the new logo is clear")
    export = json.parse(api.get("/assets/export-7.csv").body)
    check(export.at("findings").items().count() == item_count + 1, "an export has all its findings")
    all = names + ["logo.png", "new.png"]
    check(listed(api).map(((name, _)) => name) == all.sorted(), "the list has each asset once")
  })
}
