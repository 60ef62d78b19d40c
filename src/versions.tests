import json
import tasks
import server/scenarios { Reply, TestClient, anonymous, kill, start }
import /test/common/packing { item, zipped }
import ./catalog { Upload }
import ./labels
import ./scenes { add_logos, hire, log_in, put_file, retire_logo, status_of }
import ./scenes { wait_for_search, with_server }

const one = "7692c3ad3540bb803c020b3aee66cd8887123234ea0c6e7143c0add73ff431ed"
const two = "3fc4ccfe745870e2c0d99f71f30ff0656c8dedd41cc1d7d3d376b0dbe685e2f3"
const three = "8b5b9db0c13db24256c829aa364aa90c6d2eba318b9232a4ab9313b954d3555f"
const older_logo = "117620b2b8fdac01b1134cd9679fa615a17d1d3cfdd1c5a2971c68c69ac0c617"
const empty = "e3b0c44298fc1c149afbf4c8996fb92427ae41e4649b934ca495991b7852b855"

// Uploads each body under this name, a second apart.
fn put_each(client: TestClient, name: Str, bodies: [Str]) {
  for body in bodies {
    expect put_file(client, name, body).status() is 200 | 201
    scenarios.wait(1s)
  }
}

// Returns the digest and size of each version that's listed, and whether it's current.
fn listed(client: TestClient, name: Str) -> List<(Text, Int, Bool)> {
  items = json.parse(client.get("/assets/{name}/versions").body).at("versions").items()
  items.map(it => (it.at("sha256").text(), it.at("size").int(), it.at("is_current").bool()))
}

fn download(client: TestClient, name: Str, digest: Str) -> Reply {
  client.get("/assets/{name}/content?sha256={digest}")
}

test "an asset's versions are listed, newest first, and staff download any of them" with scenarios {
  with_server(() => {
    put_each(log_in("ada"), "note.txt", ["one", "two", "three"])
    sam = hire("sam", "staff")
    expect listed(sam, "note.txt") == [(three, 5, true), (two, 3, false), (one, 3, false)]
    first = download(sam, "note.txt", one)
    expect first.body == "one"
    expect first.header("content-disposition").contains(`filename="note.txt"`)
    expect download(sam, "note.txt", three).body == "three"
    expect sam.get("/assets/note.txt/content").body == "three"
  })
}

test "bytes that are uploaded again are listed once, with their first time" with scenarios {
  with_server(() => {
    ada = log_in("ada")
    put_each(ada, "note.txt", ["one"])
    first_time = ada.get("/assets/note.txt").text_at("uploaded_at")
    put_each(ada, "note.txt", ["two", "one"])
    expect listed(ada, "note.txt") == [(two, 3, false), (one, 3, true)]
    expect ada.get("/assets/note.txt/versions").text_at("versions.1.uploaded_at") == first_time
    expect ada.get("/assets/note.txt").text_at("uploaded_at") != first_time
  })
}

test "a list of versions needs a login and an asset's name" with scenarios {
  with_server(() => {
    ada = log_in("ada")
    put_each(ada, "a.txt", ["one"])
    expect ada.get("/assets/c.txt/versions").status() == 404
    expect anonymous().get("/assets/a.txt/versions").status() == 401
  })
}

test "a download needs a login, and the digest of one of that asset's versions" with scenarios {
  with_server(() => {
    ada = log_in("ada")
    put_each(ada, "a.txt", ["one"])
    put_each(ada, "b.txt", ["two"])
    expect download(ada, "a.txt", two).status() == 404
    expect download(ada, "a.txt", three).status() == 404
    expect download(ada, "c.txt", one).status() == 404
    expect download(anonymous(), "a.txt", one).status() == 401
  })
}

test "a digest that isn't 64 hex digits in lower case is refused" with scenarios {
  with_server(() => {
    ada = log_in("ada")
    put_each(ada, "a.txt", ["one"])
    odd: List<Text> = ["7692c3ad", "", one.upper_ascii(), one[1..], "{one}0", "g{one[1..]}"]
    for value in odd + ["+", "{one}%20", "%ff", "%zz", "{one}&sha256={one}", "&sha256={one}"] {
      expect download(ada, "a.txt", value).status() == 400
      expect download(ada, "c.txt", value).status() == 400
    }

    expect ada.get("/assets/a.txt/content?sha256").status() == 400
    expect ada.get("/assets/a.txt/content?v=1&v=%ff&%zz").body == "one"
  })
}

test "a finding's digest downloads that version of the retired asset" with scenarios {
  with_server(() => {
    ada = log_in("ada")
    put_each(ada, "logo.png", ["OLDER LOGO", "OLD LOGO"])
    put_each(ada, "new.png", ["NEW"])
    retire_logo(ada)
    put_each(ada, "page.html", ["<p>OLDER LOGO</p>"])
    wait_for_search(ada)

    page = ada.get("/assets/page.html")
    expect page.text_at("findings.0.asset") == "logo.png"
    expect page.text_at("findings.0.kind") == "exact" and page.int_at("findings.0.offset") == 3
    expect page.text_at("findings.0.sha256") == older_logo
    logo = download(ada, "logo.png", older_logo)
    expect logo.body == "OLDER LOGO" and logo.header("x-brand-status") == "retired"
    expect logo.header("x-brand-warning").contains("Use new.png instead")
    expect listed(ada, "logo.png").map(it => it.1) == [8, 10]
  })
}

test "an empty version is listed and downloaded" with scenarios {
  with_server(() => {
    ada = log_in("ada")
    put_each(ada, "blank.txt", ["", "one"])
    expect listed(ada, "blank.txt") == [(one, 3, true), (empty, 0, false)]
    blank = download(ada, "blank.txt", empty)
    expect blank.status() == 200 and blank.bytes().is_empty()
  })
}

test "versions that were stored before a kill are listed and downloaded" with scenarios {
  with_server(() => {
    ada = log_in("ada")
    put_each(ada, "note.txt", ["one", "two"])
    kill()
    start([])
    expect listed(ada, "note.txt") == [(two, 3, true), (one, 3, false)]
    expect download(ada, "note.txt", one).body == "one"
  })
}

test "a download is warned about by its own bytes, whichever version is current" with scenarios {
  pages: [(List<u8>, Str)] = [
    ("<p>OLD LOGO</p>".bytes, "affected"),
    (zipped([item("a", "hello", flags: 1)]), "unreadable"),
    ("<p>NEW LOGO</p>".bytes, "clear"),
  ]

  with_server(() => {
    ada = log_in("ada")
    add_logos(ada)

    // The first round of checks is of files that were replaced before anything was retired.
    for (bytes, _) in pages { _ = put_file(ada, "page", bytes) }
    retire_logo(ada)
    for (current, current_status) in reverse pages {
      _ = put_file(ada, "page", current)
      wait_for_search(ada)
      expect status_of(ada, "page") == current_status
      for (bytes, status) in pages {
        reply = download(ada, "page", labels.digest_of(bytes))
        expect reply.bytes() == bytes and reply.header("x-brand-status") == status
        expect reply.contains("x-brand-warning") == (status != "clear")
      }
    }
  })
}

test "uploads to one name that come together are each listed and downloaded" with scenarios {
  set_time_limit(5m)
  with_server(() => {
    ada = log_in("ada")
    put_each(ada, "note.txt", ["one"])
    simulate(only: [], () => {
      replies = tasks.map_index(4, i => match i {
        0 | 1 => put_file(ada, "note.txt", "two")
        2 => put_file(ada, "note.txt", "three")
        else => download(ada, "note.txt", one)
      })

      expect replies.all(reply => reply.status() == 200) and replies[3].body == "one"
    })

    items = listed(ada, "note.txt")
    expect items.map(it => it.0).sorted() == [two, one, three]
    expect items.filter(it => it.2).map(it => it.0)
      == [ada.get("/assets/note.txt").text_at("sha256")]
    for (digest, _, _) in items {
      expect labels.digest_of(download(ada, "note.txt", digest).bytes()) == digest
    }
  })
}

// One name begins the other. There are few times, so they tie, and they may go back as a clock can.
const names: [Str] = ["a", "a.txt"]
const texts: [Str] = ["", "one", "two", "three"]

data Sent { name: Int, text: Int, second: Int }
  where 0 <= name < 2 and 0 <= text < 4 and 0 <= second < 3

test "after any uploads, the list is what a plain reading of them gives" (uploads: List<Sent>) {
  var state = State {}
  for sent in uploads {
    bytes = texts[sent.text]
    digest = labels.digest_of(bytes)
    new = Upload { name: names[sent.name], department: "Brand", digest, bytes }
    _ = catalog.upload(edit state, new, Moment.from_seconds(sent.second))
  }

  for at, name in names {
    own = uploads.filter(sent => sent.name == at)
    last = own.last() else {
      expect history(state, name) fails error.Error { status: 404, .. }
      continue
    }

    var expected = List<Version>()
    for second in reverse 0..3 {
      for text in texts.sorted_by(it => labels.digest_of(it)) {
        if own.first_where(sent => texts[sent.text] == text)?.second != second { continue }
        expected.push(Version {
          sha256: labels.digest_of(text),
          size: text.size,
          uploaded_at: Moment.from_seconds(second),
          is_current: text == texts[last.text],
        })
      }
    }

    expect history(state, name).versions == expected
  }
}
