// Checks that the built server opens the largest archives, and that crafted ones don't stall it.
import json
import web
import ./common/packing { gzipped, item, overlapping, zipped }
import ./common/steps { add, check, finished_plan, old_logo, with_retired_logo }

const max_unpacked_bytes = 128 << 20
const max_entries = 10_000

fn report_on(api: web.Client, name: Str) -> json.Doc { json.parse(api.get("/assets/{name}").body) }

// Returns its status, and its problem if it has one.
fn verdict_on(api: web.Client, name: Str) -> Text {
  report = report_on(api, name)
  "{report.at("status").text()} {report.at("problem").opt_text() else "whole"}"
}

fn check_totals(api: web.Client) {
  zeros = List.filled(max_unpacked_bytes + 1, u8(0))
  add(api, "most-bytes.gz", gzipped(zeros[1..]))
  add(api, "more-bytes.gz", gzipped(zeros))
  add(api, "most-entries.zip", zipped(List.filled(max_entries, item("a", ""))))
  add(api, "more-entries.zip", zipped(List.filled(max_entries + 1, item("a", ""))))
  add(api, "last-byte.gz", gzipped(concat([zeros[1 + old_logo.size..], old_logo])))
  _ = finished_plan(api)
  for total in ["bytes.gz", "entries.zip"] {
    check(verdict_on(api, "most-{total}") == "clear whole", "a total may be reached")
    check(verdict_on(api, "more-{total}") == "unreadable too_large", "it may not be passed")
  }

  offset = report_on(api, "last-byte.gz").at("findings").item(0).at("offset").int()
  check(offset == max_unpacked_bytes - old_logo.size, "the logo is found at the very end")
}

// Each entry is the same 30 MiB of empty blocks, so reading them all would take hours.
fn check_overlap(api: web.Client) {
  packed =
    List.filled_by(30 << 20, i => if i % 5 < 3 { u8(0) } else { 0xff }) + packing.deflated("")
  add(api, "overlap.zip", overlapping(max_entries, "", packed))
  _ = finished_plan(api)
  check(verdict_on(api, "overlap.zip") == "unreadable damaged", "the overlap is given up on")
}

fn main() {
  with_retired_logo(api => {
    check_totals(api)
    check_overlap(api)
  })
}
