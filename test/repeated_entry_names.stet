// Checks that the built server answers when hundreds of findings are inside the longest names.
import json
import ./common/packing { item, zipped }
import ./common/steps { add, check, finished_plan, get_large, with_retired_logo }

const page_count = 300
const archives: [Str] = ["a.zip", "b.zip", "c.zip", "d.zip", "e.zip"]

// Four ZIPs in one another. JSON takes six bytes for each byte of their entries' names.
fn nested(text: Str) -> List<u8> {
  var bytes = copy text.bytes
  for _ in 0..4 { bytes = zipped([item("\u{1}".repeat(0xffff), bytes)]) }
  bytes
}

fn check_findings(asset: json.Node) {
  findings = asset.at("findings").items()
  check(findings.count() == page_count, "an archive has a finding of each page")
  cut = List.filled(4, "\u{1}".repeat(1_024))
  for finding in findings {
    check(finding.at("kind").text() == "reference", "each is a reference")
    check(finding.at("inside").items().map(it => it.text()) == cut, "its names are cut")
  }
}

fn main() {
  with_retired_logo(api => {
    pages = List.filled_by(page_count, i => "p{i}.html")
    for i, page in pages { add(api, page, "the old logo {i}.") }
    for i, name in archives { add(api, name, nested(pages.join(" ") + " ".repeat(i))) }

    plan = finished_plan(api)
    steps = plan.at("steps").items().filter(step => archives.has(step.at("name").text()))
    check(steps.size == archives.size, "each archive is a step")
    for step in steps { check_findings(step) }

    report = get_large(api, "/assets/a.zip")
    check(report.at("status").text() == "affected", "an archive is affected")
    check(report.at("problem").opt_text() is none, "a long name isn't a problem")
    check_findings(report.root())
    check_findings(get_large(api, "/assets").at("assets").item(0))
  })
}
