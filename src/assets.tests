import server/scenarios { Reply, TestClient, anonymous, power_loss, start }
import ./scenes { Logos, hire, log_in, put_and_search, put_file, start_rebranding, status_of }
import ./scenes { wait_for_search, with_retired_logo, with_server }
import ./shelf

with scenarios

test "an upload adds an asset, and another replaces it in the same department" {
  with_server(() => {
    ada = log_in("ada")
    added = put_file(ada, "Old Logo.png", "abc", "Sales")
    expect added.status() == 201 and added.text_at("name") == "Old Logo.png"
    expect added.text_at("sha256").starts_with("ba7816bf8f01cfea")

    replaced = ada.call_with_bytes("PUT", "/assets/Old%20Logo.png", "abcd")
    expect replaced.status() == 200 and replaced.text_at("department") == "Sales"
  })
}

test "an upload with no body makes an empty version, and if-none-match doesn't stop the next" {
  with_retired_logo(ada => {
    digest = put_file(ada, "note.txt", "one", "Web").text_at("sha256")
    expect put_file(ada, "note.txt", "", "Sales").status() == 200
    wait_for_search(ada)
    emptied = ada.get("/assets/note.txt/content")
    expect emptied.status() == 200 and emptied.body == ""
    expect ada.get("/assets/note.txt/content?sha256={digest}").body == "one"
    departments = json.parse(ada.get("/progress").body).at("departments").items()
    expect departments.map(row => row.at("department").text()) == ["Brand", "Sales"]

    careful = ada.with_header("if-none-match", "*")
    expect careful.call_with_bytes("PUT", "/assets/note.txt", "two").status() == 200
    expect ada.get("/assets/note.txt/content").body == "two"
  })
}

test "an upload needs a login, a department and a name of its own" {
  with_server(() => {
    ada = log_in("ada")
    expect put_file(anonymous(), "logo.png", "abc").status() == 401
    expect ada.call_with_bytes("PUT", "/assets/logo.png", "abc").status() == 400
    expect put_file(ada, "logo.png", "abc").status() == 201
    expect put_file(ada, "LOGO.png", "abc").text_at("error") == "name_taken"
  })
}

test "a download has the bytes that were last uploaded, even after a power failure" {
  with_server(() => {
    ada = log_in("ada")
    bytes = List.filled_by(70_000, i => u8(i % 256))
    for name in ["a.bin", "b.bin"] { expect put_file(ada, name, bytes).status() == 201 }
    expect put_file(ada, "b.bin", "").status() == 200

    power_loss()
    start([])
    expect ada.get("/assets/a.bin/content").bytes() == bytes
    emptied = ada.get("/assets/b.bin/content")
    expect emptied.status() == 200 and emptied.body == ""
    expect ada.get("/assets/c.bin/content").status() == 404
    expect anonymous().get("/assets/a.bin/content").status() == 401
  })
}

test "an asset shows what was found in it, where, and what to use instead" {
  with_server(() => {
    ada = start_rebranding()
    logo = ada.get("/assets/logo.png")
    expect logo.text_at("status") == "retired" and logo.text_at("replace_with") == "new.png"

    badge = ada.get("/assets/badge.svg")
    expect badge.text_at("status") == "affected" and badge.int_at("findings.size") == 1
    expect badge.text_at("findings.0.kind") == "base64"
    expect badge.int_at("findings.0.offset") == 5 and badge.int_at("findings.0.skip") == 1
    expect badge.text_at("findings.0.sha256") == logo.text_at("sha256")
    expect badge.text_at("findings.0.replace_with") == "new.png"

    header = ada.get("/assets/header.html")
    expect header.text_at("findings.0.asset") == "badge.svg"
    expect header.text_at("findings.0.kind") == "exact" and header.int_at("findings.0.offset") == 8
    expect ada.get("/assets/about.html").json_at("findings")
      == `[{"asset":"header.html","kind":"reference","inside":[],"offset":9,"is_escaped":false}]`
    expect ada.get("/assets/nothing.png").status() == 404
  })
}

// The old one's name and text both have characters that get escaped.
const svg_logos = Logos {
  old: ("Old Logo.svg", `<svg id="old"/>`),
  new: ("new.svg", `<svg id="new"/>`),
}

// Returns what's said of a file with this text once it's searched.
fn report_on(client: TestClient, text: Str) -> Reply {
  put_and_search(client, "page", text)
  client.get("/assets/page")
}

fn expect_old_logo(reply: Reply, kind: Str, offset: Int, is_escaped: Bool) {
  expect reply.text_at("status") == "affected" and reply.int_at("findings.size") == 1
  expect reply.text_at("findings.0.asset") == "Old Logo.svg"
  expect reply.text_at("findings.0.replace_with") == "new.svg"
  expect reply.text_at("findings.0.kind") == kind and reply.int_at("findings.0.offset") == offset
  expect reply.json_at("findings.0.is_escaped") == "{is_escaped}"
}

test "a logo that's escaped in a stylesheet, JSON or XML is an exact copy" {
  (text, offset) = each(
    ("url(data:image/svg+xml,%3Csvg%20id%3D%22old%22%2F%3E)", 23),
    (`{"i":"<svg id=\"old\"\/>"}`, 6),
    (`<v>&lt;svg id="old"/&gt;</v>`, 3),
  )

  with_retired_logo(svg_logos, ada => {
    expect_old_logo(report_on(ada, text), "exact", offset, is_escaped: true)
  })
}

test "a link with a plus for a space is a reference" {
  with_retired_logo(svg_logos, ada => {
    expect_old_logo(report_on(ada, `<img src="Old+Logo.svg">`), "reference", 10, is_escaped: false)
  })
}

test "a name that a mail wraps over two lines is a reference" {
  with_retired_logo(svg_logos, ada => {
    expect_old_logo(report_on(ada, "src=3D\"Old Lo=\r\ngo.svg\""), "reference", 7, is_escaped: true)
  })
}

test "a second layer of escapes isn't undone" {
  with_retired_logo(svg_logos, ada => {
    expect report_on(ada, `<img src="Old%2520Logo.svg">`).text_at("status") == "clear"
  })
}

test "an emoji that JSON writes as a pair of escapes hides neither a name nor a copy" {
  with_retired_logo(Logos { old: ("logo 🚀.svg", "<svg>🚀</svg>") }, ada => {
    for (text, kind, offset) in [
      (`{"src":"logo \ud83d\ude80.svg"}`, "reference", 8),
      (`{"src":"logo \uD83D\uDE80.svg"}`, "reference", 8),
      (`{"i":"<svg>\ud83d\ude80<\/svg>"}`, "exact", 6),
      (`"\ud83d","logo \ud83d\ude80.svg"`, "reference", 10),
    ] {
      reply = report_on(ada, text)
      expect reply.text_at("status") == "affected" and reply.int_at("findings.size") == 1
      expect reply.text_at("findings.0.asset") == "logo 🚀.svg"
      expect reply.text_at("findings.0.kind") == kind
      expect reply.int_at("findings.0.offset") == offset
      expect reply.json_at("findings.0.is_escaped") == "true"
    }

    for halves in [`\ude80\ud83d`, `\ud83d \ude80`, `\\ud83d\\ude80`] {
      expect report_on(ada, "\"logo {halves}.svg\"").text_at("status") == "clear"
    }
  })
}

test "a later upload is searched too, and a reinstated logo affects nothing" {
  with_server(() => {
    ada = start_rebranding()
    _ = put_file(ada, "spare.png", "OLD LOGO")
    _ = put_file(ada, "late.html", "<img src=spare.png>")
    wait_for_search(ada)
    expect status_of(ada, "late.html") == "affected"
    expect ada.get("/assets/spare.png").text_at("findings.0.asset") == "logo.png"

    _ = ada.delete("/retirements/logo.png")
    expect status_of(ada, "late.html") == "clear" and status_of(ada, "logo.png") == "clear"
  })
}

test "assets are listed by name, in pages" {
  with_server(() => {
    ada = start_rebranding()
    first = ada.get("/assets?limit=4")
    expect first.int_at("assets.size") == 4 and first.text_at("assets.0.name") == "about.html"
    expect first.text_at("assets.0.status") == "affected"
    rest = ada.get("/assets?limit=4&from={first.text_at("next")}")
    expect rest.int_at("assets.size") == 2 and rest.json_at("next") == "null"
  })
}

// Page 0 has the logo's name, and each later one has the names of as many others as it's given.
fn linked_pages(link_counts: [u8]) -> State {
  var state = State {}
  shelf.add_logos(edit state)
  shelf.put(edit state, "0.html", "logo.png")
  for i, count in link_counts {
    links = List.filled_by(Int(count) % (i + 2), inner => "{inner}.html")
    shelf.put(edit state, "{i + 1}.html", "<{i} {links.join(" ")}>")
  }

  shelf.retire_logo(edit state)
  shelf.settle(edit state)
  state
}

test "however little room a page has, the pages give each asset once, with all its findings" (
  link_counts: [u8; 12],
  limit: PageSize,
  max_bytes: u16,
) {
  state = linked_pages(link_counts)
  var listed = List<Report>(), from = ""
  loop {
    page = page_of(state, Paging { from, limit }, max_bytes)
    expect 1 <= page.assets.size <= limit

    // A finding takes over 100 bytes, and only a page's last asset may take it past its room.
    expect page.assets[..page.assets.size - 1].sum(it => it.findings.size) * 100 <= max_bytes
    listed.extend(page.assets)
    from = page.next else break
  }

  names = state.assets.all().keys()
  expect listed == names.map(name => report.describe(state, impact.assess(state, [name]), name))
}

test "a page is as long as its limit if its findings are small, however long the names are" {
  var state = State {}
  for i in 0..502 {
    shelf.put(edit state, "{i}".pad_end(255, 'x'), "", "d".repeat(255))
  }

  page = page_of(state, Paging { limit: 500 }, max_page_bytes)
  expect page.assets.size == 500 and page.next is not none
}

// Returns a designer, once new.svg is stored.
fn designer_of_new_logo() -> TestClient {
  dee = hire("dee", "designer")
  expect put_file(dee, "new.svg", `<svg id="new"/>`).status() == 201
  dee
}

test "an upload that's a fragment, packed or wrapped in a form is refused" {
  (header, value, status) = each(
    ("content-range", "bytes 5-7/15", 400),
    ("content-encoding", "GZIP", 415),
    ("content-type", "multipart/form-data; boundary=x", 415),
  )

  with_server(() => {
    dee = designer_of_new_logo()
    refused = put_file(dee.with_header(header, value), "new.svg", "NEW")
    expect refused.status() == status and refused.contains("the file's own bytes, whole")
    expect dee.get("/assets/new.svg/content").body == `<svg id="new"/>`

    // Login and role are checked first.
    expect put_file(anonymous().with_header(header, value), "new.svg", "NEW").status() == 401
    expect put_file(hire("sam", "staff").with_header(header, value), "new.svg", "NEW").status()
      == 403

    plain = dee
      .with_header("content-encoding", "identity")
      .with_header("content-type", "application/x-www-form-urlencoded")
    expect put_file(plain, "new.svg", "NEW").status() == 200
  })
}

// Ways to write each header, and whether the body is then still the file's own bytes.
const ranges: [(Str, Bool)] = [
  ("", true),
  ("Content-Range: bytes 0-2/3\r\n", false),
  ("content-range:\r\n", false),
]

const encodings: [(Str, Bool)] = [
  ("", true),
  ("Content-Encoding: IDENTITY\r\n", true),
  ("content-encoding: identity , identity\r\n", true),
  ("CONTENT-ENCODING: br\r\n", false),
  ("content-encoding: identity, gzip\r\n", false),
  ("content-encoding: identity\r\ncontent-encoding: gzip\r\n", false),
]

const types: [(Str, Bool)] = [
  ("", true),
  ("content-type: multipart/related; boundary=x\r\n", true),
  ("content-type: text/plain; name=\"multipart/form-data\"\r\n", true),
  ("content-type: not a type\r\n", true),
  ("Content-Type: Multipart/Form-Data\r\n", false),
  ("content-type: multipart/form-data ;boundary=\"x\"\r\n", false),
]

test "an upload is stored just if all of its headers say that the body is the file" {
  with_server(() => {
    login = anonymous().post("/login", "name=ada&password=ada+password", :form)
    ada = scenarios.as_user("ada").with_login(login)
    (range, is_whole) = ranges[each(0..ranges.size)]
    for e, (encoding, is_unpacked) in encodings {
      for t, (type_line, is_unwrapped) in types {
        path = "/assets/{e}-{t}"
        head = "PUT {path}?department=Web HTTP/1.1\r\nhost: 127.0.0.1\r\ncontent-length: 3\r\n"
          + "authorization: Bearer {login.text_at("token")}\r\n"
        reply = scenarios.write(path, "{head}{range}{encoding}{type_line}\r\nNEW", 1s)[0]
        download = ada.get("{path}/content")
        if is_whole and is_unpacked and is_unwrapped {
          expect reply.status() == 201 and download.body == "NEW"
        } else {
          expect reply.status() == if is_whole { 415 } else { 400 }
          expect reply.contains("the file's own bytes, whole") and download.status() == 404
        }
      }
    }
  })
}
