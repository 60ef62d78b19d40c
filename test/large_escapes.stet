// Checks that the built server searches the largest file when it's all escapes.
import json
import ./common/steps { add, check, finished_plan, with_retired_logo }

const max_file_bytes = 32 << 20

fn main() {
  // The escape stands for the bytes C3 A9, so millions of near copies start in the middle of one.
  logo = concat([[u8(0xa9)], "é".repeat(100_000)])
  with_retired_logo(logo, api => {
    written = "%A9" + "%C3=\r\n%A9".repeat(100_000)
    padding = `\u00e9`.repeat((max_file_bytes - written.size) / 6)
    add(api, "largest.json", padding + written)
    check(finished_plan(api).at("steps").items().count() == 1, "it's the plan's one step")
    report = json.parse(api.get("/assets/largest.json").body)
    finding = report.at("findings").item(0)
    check(finding.at("kind").text() == "exact" and finding.at("is_escaped").bool(), "it's escaped")
    check(finding.at("offset").int() == padding.size, "the offset is where the logo is written")
  })
}
