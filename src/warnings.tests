import random
import tasks
import server/scenarios
import ./labels
import ./scenes { hire, put_and_search, put_file, put_retirement, start_rebranding }
import ./scenes { wait_for_search, with_retired_logo, with_server }
import ./search { Finding, Target }
import ./shelf

test "a download is warned about until the file inside it is mended" with scenarios {
  with_server(() => {
    ada = start_rebranding()
    sam = hire("sam", "staff")
    page = sam.get("/assets/about.html/content")
    expect page.body == "<include header.html>" and page.header("x-brand-status") == "affected"
    expect page.header("x-brand-warning").contains("retired logo.png, which new.png replaces")

    _ = put_file(ada, "header.html", "<header>new.png</header>")
    wait_for_search(ada)
    mended = sam.get("/assets/about.html/content")
    expect mended.header("x-brand-status") == "clear" and not mended.contains("x-brand-warning")
  })
}

test "a retired file's download names its successor, whatever that's called" with scenarios {
  with_server(() => {
    ada = start_rebranding()
    _ = put_file(ada, "Neues Zeichen ü.png", "NEWER LOGO")
    _ = put_retirement(ada, "logo.png", "Neues Zeichen ü.png")
    logo = ada.get("/assets/logo.png/content")
    expect logo.header("x-brand-status") == "retired"
    expect logo.header("x-brand-warning").contains("Use Neues%20Zeichen%20%C3%BC.png instead")
  })
}

test "a warning names the nearest retired asset" with scenarios {
  with_retired_logo(ada => {
    put_and_search(ada, "seal.png", "OLD SEAL")
    put_and_search(ada, "crest.png", "NEW SEAL")
    expect put_retirement(ada, "seal.png", "crest.png").status() == 204
    put_and_search(ada, "head.html", "<h1>OLD LOGO</h1>")
    put_and_search(ada, "page.html", "head.html seal.png")
    expect ada.get("/assets/page.html/content").header("x-brand-warning")
      == "This file still contains or references the retired seal.png, which crest.png replaces."
        + " See /assets/page.html"

    expect ada.delete("/retirements/seal.png").status() == 204
    wait_for_search(ada)
    expect ada.get("/assets/page.html/content").header("x-brand-warning")
      == "This file still contains or references the retired logo.png, which new.png replaces."
        + " See /assets/page.html"
  })
}

test "a file that hasn't been searched yet has a warning too" {
  var state = shelf.rebranding()
  shelf.put(edit state, "late.html", "<OLD LOGO>")
  notice = notice_for(state, "late.html", state.asset("late.html").digest)
  expect notice.status == :checking and notice.warning is not none
}

test "an affected version's warning only points to the asset's findings while it's current" {
  var state = shelf.rebranding()
  digest = labels.digest_of("<include header.html>")
  warning = "This file still contains or references the retired logo.png, which new.png replaces."
  expect notice_for(state, "about.html", digest).warning == "{warning} See /assets/about.html"

  shelf.put(edit state, "about.html", "mended")
  shelf.settle(edit state)
  expect shelf.status(state, "about.html") == :clear
  expect notice_for(state, "about.html", digest) == Notice { status: :affected, warning }
}

// Returns a store of 80 pages with two versions each. A version is recorded as having most of the
// other versions and names, and the logo is in just one.
fn crowded_store(edit rng: random.Rng) -> State {
  var state = State {}
  shelf.add_logos(edit state)
  var digests = List<Digest>(), targets = List<Target>()
  for i in 0..160 {
    (name, text) = ("{i / 2}.html", "version {i}")
    shelf.put(edit state, name, text)
    digests.push(labels.digest_of(text))
    targets.push(:file(labels.digest_of(text)))
    targets.push_unique(:name(name))
  }

  for digest in digests {
    inners = targets.filter(_ => rng.below(4) > 0)
    state.findings.add(digest, inners.map(target => Finding { target, form: :exact, offset: 0 }))
  }

  logo = Finding { target: :name("logo.png"), form: :reference, offset: 0 }
  state.findings.add(digests[rng.below(digests.size)], [logo])
  state
}

// No plan covers an earlier version, so a download can't count on having room where a plan does.
test "a warning takes memory for each file and name, and not for each finding" (
  seed: u64,
  is_retired: Bool,
) {
  set_time_limit(120s)
  var rng = random.new(seed), store = crowded_store(edit rng)
  if is_retired { shelf.retire_logo(edit store) }
  (state, i) = (Frozen.of(store), rng.below(160))
  notice = tasks.isolated(limits: tasks.Limits { memory: 512 << 10 }, () => {
    notice_for(state, "{i / 2}.html", labels.digest_of("version {i}"))
  })

  expect notice.status == if is_retired { :affected } else { :clear }
}
