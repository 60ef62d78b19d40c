// Checks that the built server's search ends when it has over 64 MiB of findings to save.
// slow/many_exports.stet does the same with ordinary files.
import codec
import ./common/steps { add, check, finished_progress, get_large, retire_logo, upload, with_server }

const version_count = 5_000
const file_count = 120

fn main() {
  with_server(api => {
    add(api, "new.png", "!")

    // Each version of the logo is two bytes, which keeps the search quick.
    var versions = List<u8>()
    for i in 0..version_count {
      version = [u8(128 + i / 128), u8(128 + i % 128)]
      check(upload(api, "logo.png", version) is some(200 | 201), "a version is stored")
      versions.extend(version)
    }

    retire_logo(api)
    _ = finished_progress(api)
    for i in 0..file_count {
      add(api, "{i}.bin", concat([codec.base64(versions), versions, "{i}."]))
    }

    counts = finished_progress(api)
    check(counts.at("total").at("affected").int() == file_count, "each file is affected")
    check(counts.at("total").at("clear").int() == 1, "the new logo is clear")
    for i in 0..file_count {
      findings = get_large(api, "/assets/{i}.bin").at("findings").items().count()
      check(findings == 2 * version_count, "each has every version, both exact and in base64")
    }
  })
}
