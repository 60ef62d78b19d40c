import codec
import tasks
import /test/common/packing { gzipped, item, zipped }
import ./search { Finding }
import ./shelf { put, rebranding, retire, retired_logo, settle }

fn names_in(plan: Plan) -> List<Text> { plan.steps.map(step => step.name) }

test "the plan goes from the inside out, and says which files need an edit" {
  plan = make(rebranding())
  expect plan.is_complete and names_in(plan) == ["badge.svg", "header.html", "about.html"]
  expect plan.steps.map(step => step.needs_edit) == [true, true, false]
  expect not plan.steps.any(step => step.in_cycle)
}

test "an asset comes before one that holds an earlier, smaller version of it" {
  var state = rebranding()
  put(edit state, "badge.svg", "<svg>logo.png {"padding ".repeat(50)}</svg>")
  expect not make(state).is_complete
  settle(edit state)
  expect names_in(make(state)) == ["badge.svg", "header.html", "about.html"]
}

test "an embedded file comes before its container, even if it references that" {
  var state = rebranding()
  part = "<a href=a.html>logo.png</a>"
  put(edit state, "z.html", part)
  put(edit state, "a.html", codec.base64(part))
  settle(edit state)
  expect make(state).steps.filter(step => step.in_cycle).map(step => step.name)
    == ["z.html", "a.html"]
}

test "pages that began as copies of one template aren't inside each other" {
  var state = retired_logo()
  template = "<img src=logo.png>"
  for name in ["template.html", "about.html", "contact.html"] { put(edit state, name, template) }
  put(edit state, "about.html", "{template}<include contact.html>")
  put(edit state, "contact.html", "{template}Write to us, or call us on any weekday.")

  // That still holds once the plan's first step is done, even if the template was sent twice.
  put(edit state, "template.html", template)
  if each(false, true) { put(edit state, "template.html", "<img src=new.png>") }
  settle(edit state)
  plan = make(state)
  expect names_in(plan).ends_with(["contact.html", "about.html"])
  expect not plan.steps.any(step => step.in_cycle)
}

test "a retired page's own links don't put a container before what it includes" {
  var state = State {}
  put(edit state, "old.html", "<a href=home.html>")
  put(edit state, "new.html", "Welcome")
  put(edit state, "home.html", "<include menu.html> old.html")
  put(edit state, "menu.html", "<a href=old.html>Go to the front page</a>")
  retire(edit state, "old.html", "new.html")
  settle(edit state)
  plan = make(state)
  expect names_in(plan) == ["menu.html", "home.html"]
  expect not plan.steps.any(step => step.in_cycle)
}

test "a step waits for an asset that once had a file that it copies" {
  var state = retired_logo()
  for name in ["a.html", "c.html"] { put(edit state, name, "<i>OLD LOGO</i>") }
  put(edit state, "b.html", "Dear <i>OLD LOGO</i>")
  put(edit state, "c.html", "<u>OLD LOGO</u>")
  settle(edit state)
  names = names_in(make(state))
  expect names.sorted() == ["a.html", "b.html", "c.html"] and names.last() == "b.html"
}

test "a step waits for the successor that it's told to use, unless that holds it" {
  var state = State {}
  put(edit state, "logo.svg", "OLD LOGO")
  put(edit state, "page.html", `<img src="logo.svg">`)
  put(edit state, "new.svg", "<svg>NEW, OLD LOGO</svg>")
  retire(edit state, "logo.svg", "new.svg")
  settle(edit state)
  expect names_in(make(state)) == ["new.svg", "page.html"]

  put(edit state, "head.html", "<h1>OLD LOGO</h1>")
  put(edit state, "new.svg", "<svg><h1>OLD LOGO</h1></svg>")
  settle(edit state)
  plan = make(state)
  expect names_in(plan) == ["head.html", "new.svg", "page.html"]
  expect plan.steps.all(step => step.needs_edit and not step.in_cycle)
}

test "a step waits for the last successor, however it holds the retired file" {
  var state = retired_logo()
  page = each("a.html", "z.html")
  put(edit state, page, each("OLD LOGO", "<OLD LOGO>", codec.base64("OLD LOGO"), "logo.png"))
  put(edit state, "newest.png", "It replaces new.png, and is larger than any of the pages.")
  retire(edit state, "new.png", "newest.png")
  settle(edit state)
  expect names_in(make(state)) == ["newest.png", page]
}

test "a wait for a successor gives way to one for an asset that once had a copied file" {
  var state = retired_logo()
  for name in ["a.html", "c.html"] { put(edit state, name, "<i>OLD LOGO</i>") }
  put(edit state, "b.html", "Dear <i>OLD LOGO</i>")
  put(edit state, "c.html", "<u>OLD LOGO</u>")
  put(edit state, "new.png", "<include b.html> <include c.html>")
  settle(edit state)
  plan = make(state)
  expect names_in(plan).ends_with(["b.html", "new.png"])
  expect not plan.steps.any(step => step.in_cycle)
}

test "a page comes before a smaller archive that holds it, even if it links to that" {
  var state = retired_logo()
  page = `OLD LOGO <a href="a.zip">` + " ".repeat(5_000)
  archive = zipped([item("p.html", page)])
  expect archive.size < 300
  put(edit state, "page.html", page)
  put(edit state, "a.zip", archive)
  settle(edit state)
  plan = make(state)
  expect names_in(plan) == ["page.html", "a.zip"] and plan.steps.all(step => step.in_cycle)
  expect plan.steps[1].findings.any(it => {
    (it.asset, it.kind, it.offset) == ("page.html", :exact, 0) and it.inside == ["p.html"]
  })
}

test "a page comes before a smaller archive that holds it, even if it holds an earlier version" {
  var state = retired_logo()
  earlier = gzipped("logo.png")
  page = codec.base64(earlier) + " ".repeat(5_000)
  put(edit state, "a.gz", earlier)
  put(edit state, "page.html", page)
  put(edit state, "a.gz", gzipped(page))
  settle(edit state)
  expect names_in(make(state)) == ["page.html", "a.gz"]
}

// Records what the search would find if one archive had been crafted to have another as its entry.
fn add_crafted_copy(edit state: State, outer: Str, inner: Str) {
  digest = state.asset(outer).digest
  target = Target.file(state.asset(inner).digest)
  finding = Finding { target, form: :exact, offset: 0, inside: [0] }
  state.findings.add(digest, [finding])
}

test "archives that hold themselves or each other are steps, and come before their containers" {
  var state = retired_logo()
  for name in ["b.gz", "c.gz"] { put(edit state, name, gzipped("{name[..1]}, logo.png")) }
  put(edit state, "a.txt", codec.base64(gzipped("b, logo.png")))
  settle(edit state)
  for outer in ["b.gz", "c.gz"] {
    for inner in ["b.gz", "c.gz"] { add_crafted_copy(edit state, outer, inner) }
  }

  plan = make(state)
  expect names_in(plan)[..2].sorted() == ["b.gz", "c.gz"] and names_in(plan)[2] == "a.txt"
  expect plan.steps.map(step => step.in_cycle) == [true, true, false]
}

test "a retired archive that holds itself is one finding under another name" {
  var state = retired_logo()
  for name in ["old.gz", "same.gz"] { put(edit state, name, gzipped("logo.png")) }
  retire(edit state, "old.gz", "new.png")
  settle(edit state)
  add_crafted_copy(edit state, "old.gz", "old.gz")
  copies = make(state).steps[0].findings.filter(it => it.kind is :exact)
  expect copies.size == 1 and copies[0].inside == [""]
}

type Sharing = current | earlier | retired

test "a plan takes memory in proportion to its steps, however many assets have had a file" {
  sharing = each(Sharing.all)
  shared = if sharing is :retired { "OLD LOGO" } else { "<img src=logo.png>" }
  var state = retired_logo()
  for i in 0..400 {
    put(edit state, "footer-{i}.html", shared)
    if sharing is :earlier { put(edit state, "footer-{i}.html", "(logo.png)") }
    put(edit state, "letter-{i}.html", "Letter {i} {shared}")
  }

  settle(edit state)
  plan = tasks.isolated(limits: tasks.Limits { memory: 800 * 4_000 }, () => make(state))
  expect plan.steps.size == 800
  expect plan.steps[..400].all(step => step.name.starts_with("footer-"))
}

test "an empty store has an empty plan" {
  expect make(State {}) == Plan { is_complete: true, steps: [], unreadable: [] }
}
