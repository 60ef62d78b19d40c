import server/scenarios { Reply, TestClient, anonymous }
import ./catalog { Upload }
import ./labels
import ./scenes { hire, log_in, put_file, with_server }

const one = "7692c3ad3540bb803c020b3aee66cd8887123234ea0c6e7143c0add73ff431ed"
const two = "3fc4ccfe745870e2c0d99f71f30ff0656c8dedd41cc1d7d3d376b0dbe685e2f3"
const three = "8b5b9db0c13db24256c829aa364aa90c6d2eba318b9232a4ab9313b954d3555f"

// Uploads each body under this name, a second apart.
fn put_each(client: TestClient, name: Str, bodies: [Str]) {
  for body in bodies {
    expect put_file(client, name, body).status() is 200 | 201
    scenarios.wait(1s)
  }
}

// Returns the digest and size of each version that's listed, and whether it's current.
fn listed(client: TestClient, name: Str) -> List<(Text, Int, Bool)> {
  items = json.parse(client.get("/assets/{name}/versions").body).at("versions").items()
  items.map(it => (it.at("sha256").text(), it.at("size").int(), it.at("is_current").bool()))
}

test "an asset's versions are listed, newest first" with scenarios {
  with_server(() => {
    put_each(log_in("ada"), "note.txt", ["one", "two", "three"])
    sam = hire("sam", "staff")
    expect listed(sam, "note.txt") == [(three, 5, true), (two, 3, false), (one, 3, false)]
  })
}

test "bytes that are uploaded again are listed once, with their first time" with scenarios {
  with_server(() => {
    ada = log_in("ada")
    put_each(ada, "note.txt", ["one"])
    first_time = ada.get("/assets/note.txt").text_at("uploaded_at")
    put_each(ada, "note.txt", ["two", "one"])
    expect listed(ada, "note.txt") == [(two, 3, false), (one, 3, true)]
    expect ada.get("/assets/note.txt/versions").text_at("versions.1.uploaded_at") == first_time
    expect ada.get("/assets/note.txt").text_at("uploaded_at") != first_time
  })
}

test "a list of versions needs a login and an asset's name" with scenarios {
  with_server(() => {
    ada = log_in("ada")
    put_each(ada, "a.txt", ["one"])
    expect ada.get("/assets/c.txt/versions").status() == 404
    expect anonymous().get("/assets/a.txt/versions").status() == 401
  })
}

// One name begins the other. There are few times, so they tie, and they may go back as a clock can.
const names: [Str] = ["a", "a.txt"]
const texts: [Str] = ["", "one", "two", "three"]

data Sent { name: Int, text: Int, second: Int }
  where 0 <= name < 2 and 0 <= text < 4 and 0 <= second < 3

test "after any uploads, the list is what a plain reading of them gives" (uploads: List<Sent>) {
  var state = State {}
  for sent in uploads {
    bytes = texts[sent.text]
    digest = labels.digest_of(bytes)
    new = Upload { name: names[sent.name], department: "Brand", digest, bytes }
    _ = catalog.upload(edit state, new, Moment.from_seconds(sent.second))
  }

  for at, name in names {
    own = uploads.filter(sent => sent.name == at)
    last = own.last() else {
      expect history(state, name) fails error.Error { status: 404, .. }
      continue
    }

    var expected = List<Version>()
    for second in reverse 0..3 {
      for text in texts.sorted_by(it => labels.digest_of(it)) {
        if own.first_where(sent => texts[sent.text] == text)?.second != second { continue }
        expected.push(Version {
          sha256: labels.digest_of(text),
          size: text.size,
          uploaded_at: Moment.from_seconds(second),
          is_current: text == texts[last.text],
        })
      }
    }

    expect history(state, name).versions == expected
  }
}
