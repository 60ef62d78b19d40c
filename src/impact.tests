import codec
import ./shelf { add_logos, put, rebranding, retire_logo, settle, status }

test "a file is affected through a chain of copies and references" {
  state = rebranding()
  expect status(state, "logo.png") == :retired
  expect status(state, each("badge.svg", "header.html", "about.html")) == :affected
  expect status(state, each("new.png", "prices.txt")) == :clear
}

test "mending a file clears what references it, but not what holds a copy of it" {
  var state = rebranding()
  put(edit state, "badge.svg", "<svg>{codec.base64("NEW LOGO")}</svg>")
  settle(edit state)
  expect status(state, "badge.svg") == :clear and status(state, "header.html") == :affected

  put(edit state, "header.html", "<header>badge.svg</header>")
  settle(edit state)
  expect status(state, "header.html") == :clear and status(state, "about.html") == :clear
}

test "a copy of a version that was replaced before the retirement is still followed" {
  var state = State {}
  add_logos(edit state)
  put(edit state, "part.html", "<img src=logo.png>")
  put(edit state, "mail.eml", codec.base64("<img src=logo.png>"))
  put(edit state, "part.html", "<img src=new.png>")
  retire_logo(edit state)
  settle(edit state)
  expect status(state, "part.html") == :clear and status(state, "mail.eml") == :affected
}

test "nothing is clear while the search goes on, and what's affected stays so" {
  var state = rebranding()
  put(edit state, "more.txt", "more")
  expect status(state, "prices.txt") == :checking and status(state, "about.html") == :affected
}

test "files that only reference each other are clear once the logo has gone" {
  var state = rebranding()
  put(edit state, "a.html", "b.html logo.png")
  put(edit state, "b.html", "a.html")
  settle(edit state)
  expect status(state, "b.html") == :affected

  put(edit state, "a.html", "b.html new.png")
  settle(edit state)
  expect status(state, "a.html") == :clear and status(state, "b.html") == :clear
}

test "a retired file under another name is affected, unless it's empty" {
  var state = State {}
  for (name, bytes) in [
    ("logo.png", ""),
    ("logo.png", "OLD"),
    ("spare.png", "OLD"),
    ("blank", ""),
  ] {
    put(edit state, name, bytes)
  }

  put(edit state, "new.png", "NEW")
  retire_logo(edit state)
  settle(edit state)
  expect status(state, "spare.png") == :affected and status(state, "blank") == :clear
}
