// Checks that the built server answers for an asset whose every version holds all the earlier ones.
import /test/common/steps { check, finished_progress, get_large, listed, upload, with_retired_logo }

const version_count = 2_500

fn main() {
  with_retired_logo(api => {
    var log = "logo.png\n"
    for i in 0..version_count {
      log.add("line {i}\n")
      check(upload(api, "log.txt", log) is some(200 | 201), "a version is stored")
    }

    _ = finished_progress(api)
    download = api.get("/assets/log.txt/content")
    check(download.body == log.bytes, "it can be downloaded")
    check(download.header("x-brand-status") == "affected", "its download is warned about")
    findings = get_large(api, "/assets/log.txt").at("findings").items().count()
    check(findings == version_count, "it has the logo's name, and each earlier version")
    check(listed(api).has(("log.txt", version_count)), "the list has those findings too")
  })
}
