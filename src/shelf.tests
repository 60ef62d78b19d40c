// Steps for the tests that work on a State, with no server.
import codec
import ./catalog { Upload }
import ./impact { Status }
import ./labels
import ./state { State }
import ./sweep { RoundSize }

// Each new version is uploaded later than the last.
pub fn put(edit state: State, name: Str, bytes: [u8], department: Str = "Brand") {
  new = Upload { name, department, digest: labels.digest_of(bytes), bytes }
  _ = catalog.upload(edit state, new, Moment.from_ms(state.versions.size()))
}

pub fn retire(edit state: State, name: Str, successor: Str) {
  catalog.retire(edit state, name, successor, Moment.epoch())
}

// Runs the search to its end.
pub fn settle(edit state: State, limit: RoundSize = RoundSize {}) {
  while not sweep.is_finished(state) {
    outcome = sweep.next_round(state, limit).search()
    sweep.record(edit state, outcome)
  }
}

pub fn status(state: State, name: Text) -> Status {
  impact.assess(state, [name]).status(state, name)
}

pub fn add_logos(edit state: State) {
  put(edit state, "logo.png", "OLD LOGO")
  put(edit state, "new.png", "NEW LOGO")
}

pub fn retire_logo(edit state: State) { retire(edit state, "logo.png", "new.png") }

// Returns a store that has just a retired logo and its successor, and hasn't been searched.
pub fn retired_logo() -> State {
  var state = State {}
  add_logos(edit state)
  retire_logo(edit state)
  state
}

// A retired logo is in a badge, which is in a header, which a page references.
pub fn rebranding() -> State {
  badge = "<svg>{codec.base64("OLD LOGO")}</svg>"
  var state = State {}
  add_logos(edit state)
  put(edit state, "badge.svg", badge)
  put(edit state, "header.html", "<header>{codec.base64(badge)}</header>", "Web")
  put(edit state, "about.html", "<include header.html>", "Web")
  put(edit state, "prices.txt", "Everything is free.", "Sales")
  retire_logo(edit state)
  settle(edit state)
  state
}
