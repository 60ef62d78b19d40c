import ./shelf { put, settle, status }

// Two of these have the same bytes, and two have names that read as the first's.
const logos: [(Str, Str)] = [
  ("a.png", "first"),
  ("b.png", "second"),
  ("c.png", "third"),
  ("d.png", "first"),
  ("New a.png", "fourth"),
  ("Newer%20A.png", "fifth"),
]

type Logo = Int where 0 <= it < 6

// Pairing a logo with itself stands for reinstating it.
test "a page that uses what it's told to is rid of the retired asset" (pairs: List<(Logo, Logo)>) {
  var state = State {}
  for (name, bytes) in logos { put(edit state, name, bytes) }
  for (from, to) in pairs {
    (name, successor) = (logos[from].0, logos[to].0)
    if from == to {
      reinstate(edit state, name) catch _ {}
    } else {
      shelf.retire(edit state, name, successor) catch _ {}
    }
  }

  // The search itself is the judge, in a store where nothing else is retired.
  for (name, bytes) in logos {
    advised = replacement(state, name) else continue
    var trial = State {}
    put(edit trial, name, bytes)
    put(edit trial, "other.png", "other")
    shelf.retire(edit trial, name, "other.png")
    copied = state.read_file(state.asset(advised).digest)
    put(edit trial, "page.html", concat(["<img src='{advised}'>", copied]))
    settle(edit trial)
    expect status(trial, "page.html") == :clear
  }
}
