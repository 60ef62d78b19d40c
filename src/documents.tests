// Scenes in which archives are uploaded, searched and reported on.
import json
import server/scenarios { TestClient }
import /test/common/packing { gzipped, item, zipped }
import ./scenes { log_in, put_file, put_retirement, status_of, wait_for_search, with_server }

with scenarios

fn with_retired_logo(scene: fn(TestClient)) {
  with_server(() => {
    ada = log_in("ada")
    _ = put_file(ada, "logo.svg", "OLD LOGO")
    _ = put_file(ada, "new.svg", "NEW LOGO")
    expect put_retirement(ada, "logo.svg", "new.svg").status() == 204
    scene(ada)
  })
}

// Uploads a file, and waits until the search is over.
fn add(client: TestClient, name: Str, bytes: [u8], department: Str = "Web") {
  expect put_file(client, name, bytes, department).status() is 200 | 201
  wait_for_search(client, "new.svg")
}

fn findings_of(client: TestClient, name: Str) -> List<Text> {
  json.parse(client.get("/assets/{name}").body).at("findings").items().map(it => {
    "{it.at("asset").text()} {it.at("kind").text()} {it.at("offset").int()} {it.at("inside").json()}"
  })
}

test "a document's entries are searched, whether they're deflated, stored or streamed" {
  (method, flags): (u16, u16) = each((8, 0), (0, 0), (8, 8))
  with_retired_logo(ada => {
    add(ada, "letter.docx", zipped([
      item("word/media/image1.svg", "OLD LOGO", method, flags),
      item("word/_rels/document.xml.rels", `<R Target="https://cdn/logo.svg"/>`, method, flags),
    ]))

    expect status_of(ada, "letter.docx") == "affected"
    expect findings_of(ada, "letter.docx") == [
      `logo.svg exact 0 ["word/media/image1.svg"]`,
      `logo.svg reference 23 ["word/_rels/document.xml.rels"]`,
    ]
  })
}

test "a gzip has one entry with no name, and a plain file's findings are inside nothing" {
  with_retired_logo(ada => {
    page = gzipped(`<img src="data:;base64,T0xEIExPR08=">`)
    add(ada, "kit.bin", zipped([item("web/page.gz", page)]))
    add(ada, "two.gz", gzipped("OLD ") + gzipped("LOGO"))
    add(ada, "note.txt", "See logo.svg")
    expect findings_of(ada, "kit.bin") == [`logo.svg base64 23 ["web/page.gz",""]`]
    expect ada.get("/assets/kit.bin").int_at("findings.0.skip") == 0
    expect findings_of(ada, "two.gz") == [`logo.svg exact 0 [""]`]
    expect findings_of(ada, "note.txt") == ["logo.svg reference 4 []"]
  })
}

test "the bytes of an entry's name that aren't UTF-8 show as U+FFFD" {
  with_retired_logo(ada => {
    add(ada, "a.zip", zipped([item(concat(["é", [u8(0xff)], ".svg"]), "OLD LOGO")]))
    expect ada.get("/assets/a.zip").text_at("findings.0.inside.0") == "é\u{fffd}.svg"
  })
}

test "retiring an archive doesn't retire its entries" {
  with_retired_logo(ada => {
    styles = item("styles.xml", "<styles/>")
    old_document = zipped([styles, item("body.xml", "one")])
    add(ada, "old.docx", old_document)
    add(ada, "new.docx", zipped([styles, item("body.xml", "two")]))
    expect put_retirement(ada, "old.docx", "new.docx").status() == 204
    add(ada, "all.zip", zipped([item("t/1.docx", old_document)]))
    expect status_of(ada, "new.docx") == "clear" and status_of(ada, "all.zip") == "affected"
    expect findings_of(ada, "all.zip") == [`old.docx exact 0 ["t/1.docx"]`]
    expect ada.get("/assets/all.zip").text_at("findings.0.replace_with") == "new.docx"
  })
}
