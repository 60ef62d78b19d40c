import codec
import /test/common/packing { gzipped }
import ./labels
import ./shelf { add_logos, put, retire, retire_logo, retired_logo, settle }

fn found_in(state: State, name: Str) -> List<Target> {
  state.findings_in(state.asset(name).digest).map(finding => finding.target)
}

fn file(bytes: Str) -> Target { :file(labels.digest_of(bytes)) }

test "a search follows a retired file outward, in rounds of any size" {
  badge = "<svg>{codec.base64("OLD LOGO")}</svg>"
  header = "<header>{codec.base64(badge)}</header>"
  var state = State {}
  put(edit state, "page.html", "<include header.html>")
  put(edit state, "header.html", header)
  put(edit state, "badge.svg", badge)
  add_logos(edit state)
  expect is_finished(state)

  retire_logo(edit state)
  expect not is_finished(state)
  settle(edit state, RoundSize {
    files: each(1, 100),
    targets: each(1, 100),
    bytes: each(1, 9_999),
  })

  expect found_in(state, "badge.svg") == [file("OLD LOGO")]
  expect found_in(state, "header.html") == [file(badge)]
  expect found_in(state, "page.html") == [:name("header.html")]
  expect found_in(state, "new.png") == []
}

test "a file that's uploaded during a round gets its own turn" {
  var state = retired_logo()
  round = next_round(state)
  put(edit state, "late.html", "<OLD LOGO>")
  record(edit state, round.search())
  expect not is_finished(state)
  settle(edit state)
  expect found_in(state, "late.html") == [file("OLD LOGO")]
}

test "a new name for a watched file is watched too" {
  var state = State {}
  put(edit state, "page.html", "<img src=spare.png>")
  add_logos(edit state)
  retire_logo(edit state)
  settle(edit state)

  put(edit state, "spare.png", "OLD LOGO")
  settle(edit state)
  expect found_in(state, "page.html") == [:name("spare.png")]
}

test "a file is found in an archive that's smaller than it" {
  page = "OLD LOGO" + " ".repeat(5_000)
  var state = State {}
  put(edit state, "page.html", page)
  put(edit state, "a.gz", gzipped(page))
  put(edit state, "new.html", "Welcome")
  retire(edit state, "page.html", "new.html")
  settle(edit state, RoundSize { files: each(1, 100) })
  expect found_in(state, "a.gz") == [file(page)]
}

test "a round stops once it has unpacked enough, and the next goes on from there" {
  var state = State {}
  for name in ["a", "b", "c"] {
    put(edit state, name, gzipped("{name} d {" ".repeat(5_000)}"))
  }

  put(edit state, "d", gzipped("d".repeat(5_000)))
  retire(edit state, "d", "a")
  limit = RoundSize { bytes: 10_000 }
  expect next_round(state, limit).search().files.size == 2
  settle(edit state, limit)
  expect ["a", "b", "c"].all(name => found_in(state, name).has(:name("d")))
}

test "with nothing retired, only an archive leaves the search with work to do" {
  var state = State {}
  put(edit state, "a.txt", "hello")
  expect is_finished(state)
  put(edit state, "a.gz", gzipped("hello"))
  expect not is_finished(state) and shelf.status(state, "a.gz") == :checking
  settle(edit state)
  expect shelf.status(state, "a.gz") == :clear
}
