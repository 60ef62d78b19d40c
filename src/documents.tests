// Scenes in which archives are uploaded, searched and reported on.
import codec
import server/scenarios { TestClient }
import /test/common/packing { gzipped, item, zipped }
import ./scenes { findings_of, log_in, put_and_search, put_file, put_retirement, status_of }
import ./scenes { with_retired_logo, with_server }

with scenarios

test "a document's entries are searched, whether they're deflated, stored or streamed" {
  (method, flags): (u16, u16) = each((8, 0), (0, 0), (8, 8))
  with_retired_logo(ada => {
    put_and_search(ada, "letter.docx", zipped([
      item("word/media/image1.svg", "OLD LOGO", method, flags),
      item("word/_rels/document.xml.rels", `<R Target="https://cdn/logo.png"/>`, method, flags),
    ]))

    expect status_of(ada, "letter.docx") == "affected"
    expect findings_of(ada, "letter.docx") == [
      `logo.png exact 0 ["word/media/image1.svg"]`,
      `logo.png reference 23 ["word/_rels/document.xml.rels"]`,
    ]
  })
}

test "a gzip has one entry with no name, and a plain file's findings are inside nothing" {
  with_retired_logo(ada => {
    page = gzipped(`<img src="data:;base64,T0xEIExPR08=">`)
    put_and_search(ada, "kit.bin", zipped([item("web/page.gz", page)]))
    put_and_search(ada, "two.gz", gzipped("OLD ") + gzipped("LOGO"))
    put_and_search(ada, "note.txt", "See logo.png")
    expect findings_of(ada, "kit.bin") == [`logo.png base64 23 ["web/page.gz",""]`]
    expect ada.get("/assets/kit.bin").int_at("findings.0.skip") == 0
    expect findings_of(ada, "two.gz") == [`logo.png exact 0 [""]`]
    expect findings_of(ada, "note.txt") == ["logo.png reference 4 []"]
  })
}

test "the bytes of an entry's name that aren't UTF-8 show as U+FFFD" {
  with_retired_logo(ada => {
    put_and_search(ada, "a.zip", zipped([item(concat(["é", [u8(0xff)], ".svg"]), "OLD LOGO")]))
    expect ada.get("/assets/a.zip").text_at("findings.0.inside.0") == "é\u{fffd}.svg"
  })
}

test "an entry's name is cut at 1,024 bytes, even in the middle of a character" {
  (letters, ending) = each((1_023, "\u{fffd}"), (1_022, "é"))
  with_retired_logo(ada => {
    start = "a".repeat(letters)
    put_and_search(ada, "b.zip", zipped([item("{start}é", "OLD LOGO")]))
    expect findings_of(ada, "b.zip") == ["logo.png exact 0 [\"{start}{ending}\"]"]
    expect not ada.get("/assets/b.zip").contains("problem")
  })
}

test "retiring an archive doesn't retire its entries" {
  with_retired_logo(ada => {
    styles = item("styles.xml", "<styles/>")
    old_document = zipped([styles, item("body.xml", "one")])
    put_and_search(ada, "old.docx", old_document)
    put_and_search(ada, "new.docx", zipped([styles, item("body.xml", "two")]))
    expect put_retirement(ada, "old.docx", "new.docx").status() == 204
    put_and_search(ada, "all.zip", zipped([item("t/1.docx", old_document)]))
    expect status_of(ada, "new.docx") == "clear" and status_of(ada, "all.zip") == "affected"
    expect findings_of(ada, "all.zip") == [`old.docx exact 0 ["t/1.docx"]`]
    expect ada.get("/assets/all.zip").text_at("findings.0.replace_with") == "new.docx"
  })
}

fn expect_unreadable(client: TestClient, name: Str, problem: Str) {
  report = client.get("/assets/{name}")
  expect report.text_at("status") == "unreadable" and report.text_at("problem") == problem
  download = client.get("/assets/{name}/content")
  expect download.status() == 200 and download.header("x-brand-status") == "unreadable"
  expect download.header("x-brand-warning").contains(problem)
}

test "what can't be opened is unreadable, even if nothing is retired" {
  with_server(() => {
    ada = log_in("ada")
    _ = put_file(ada, "new.png", "NEW LOGO")
    sound = zipped([item("a", "hello")])
    var wrong_crc = copy sound
    for at in [14, sound.size - 22 - 47 + 16] { wrong_crc[at] ^= 1 }
    put_and_search(ada, "e.zip", sound, "Legal")
    put_and_search(ada, "d.zip", sound[..40], "Legal")
    put_and_search(ada, "c.zip", wrong_crc, "Legal")
    put_and_search(ada, "b.zip", zipped([item("a", "hello", method: 12)]), "Legal")
    put_and_search(ada, "a.zip", zipped([item("a", "hello", flags: 1)]), "Legal")
    put_and_search(ada, "page.html", `<a href="a.zip">` + codec.base64(wrong_crc))

    expect_unreadable(ada, "a.zip", "encrypted")
    expect_unreadable(ada, "b.zip", "unsupported")
    expect_unreadable(ada, "c.zip", "damaged")
    expect_unreadable(ada, "d.zip", "damaged")
    expect status_of(ada, "e.zip") == "clear" and not ada.get("/assets/e.zip").contains("problem")
    expect status_of(ada, "page.html") == "clear" and status_of(ada, "new.png") == "clear"
    expect ada.get("/progress").json_at("departments.1.assets")
      == `{"retired":0,"affected":0,"checking":0,"unreadable":4,"clear":1,"percent_clear":20}`
    expect ada.get("/plan").body
      == `{"is_complete":true,"steps":[],"unreadable":["a.zip","b.zip","c.zip","d.zip"]}`
  })
}

test "an affected or retired archive stays so, and shows its problem" {
  with_retired_logo(ada => {
    locked = item("secret", "hello", flags: 1)
    put_and_search(ada, "mixed.zip", zipped([
      locked,
      item("b.svg", "OLD LOGO"),
      item("a.svg", "OLD LOGO"),
    ]))
    report = ada.get("/assets/mixed.zip")
    expect report.text_at("status") == "affected" and report.text_at("problem") == "encrypted"
    expect findings_of(ada, "mixed.zip") == [`logo.png exact 0 ["b.svg"]`]
    plan = ada.get("/plan")
    expect plan.text_at("steps.0.name") == "mixed.zip" and plan.int_at("unreadable.size") == 0

    expect ada.delete("/retirements/logo.png").status() == 204
    expect_unreadable(ada, "mixed.zip", "encrypted")

    expect put_retirement(ada, "mixed.zip", "new.png").status() == 204
    retired = ada.get("/assets/mixed.zip")
    expect retired.text_at("status") == "retired" and retired.text_at("problem") == "encrypted"

    expect ada.delete("/retirements/mixed.zip").status() == 204
    put_and_search(ada, "mixed.zip", zipped([item("a", "hello")]))
    expect status_of(ada, "mixed.zip") == "clear"
    expect not ada.get("/assets/mixed.zip").contains("problem")
  })
}

test "archives may be four deep, and not five" {
  with_retired_logo(ada => {
    four = gzipped(gzipped(gzipped(gzipped("hello"))))
    put_and_search(ada, "four.gz", four)
    put_and_search(ada, "five.gz", gzipped(four))
    expect status_of(ada, "four.gz") == "clear"
    expect_unreadable(ada, "five.gz", "too_large")
  })
}
