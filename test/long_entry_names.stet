// Checks that the search ends when its findings are inside entries with the longest names.
import codec
import web
import ./common/packing { gzipped, item }
import ./common/steps { add, check, finished_plan, with_retired_logo }

// Writes a ZIP whose entries have the longest name in its directory, and none in their own headers.
fn with_long_names(contents: [List<u8>]) -> List<u8> {
  var entries = List<u8>(), records = List<u8>()
  for bytes in contents {
    packed = packing.deflated(bytes)
    sizes = packing.sizes_of(bytes, packed)
    records.append(packing.record(item("!".repeat(0xffff), ""), sizes, entries.size))
    entries.append(packing.header(item("", ""), sizes) + packed)
  }

  packing.with_directory(entries, records, contents.size)
}

// Each finding is under three names of its own, which would take over 64 MiB if they weren't cut.
fn check_long_names(api: web.Client) {
  var texts = List<Text>()
  for i in 0..125 {
    page = "<page {i}>logo.png"
    add(api, "page-{i}.html", page)
    texts.extend([page, codec.base64(page), "page-{i}.html"])
  }

  _ = finished_plan(api)
  nested = texts.map(text => with_long_names([with_long_names([copy text.bytes])]))
  add(api, "names.gz", gzipped(with_long_names(nested)))
  step = finished_plan(api)
      .at("steps")
      .items()
      .first_where(it => it.at("name").text() == "names.gz")
    else panic("it's a step")
  findings = step.at("findings").items()
  check(findings.count() > texts.size, "it has each page's copies and name")
  check(findings.all(it => it.at("inside").item(3).text().size == 1_024), "the names are cut")
}

fn main() {
  with_retired_logo(api => { check_long_names(api) })
}
