// Steps for the tests that work on a State, with no server.
import ./catalog { Upload }
import ./labels
import ./state { State }
import ./sweep { RoundSize }

pub fn put(edit state: State, name: Str, bytes: [u8], department: Str = "Brand") {
  new = Upload { name, department, digest: labels.digest_of(bytes), bytes }
  _ = catalog.upload(edit state, new, Moment.epoch())
}

pub fn retire(edit state: State, name: Str, successor: Str) {
  catalog.retire(edit state, name, successor, Moment.epoch())
}

// Runs the search to its end.
pub fn settle(edit state: State, limit: RoundSize = RoundSize {}) {
  while not sweep.is_finished(state) {
    outcome = sweep.next_round(state, limit).search()
    sweep.record(edit state, outcome)
  }
}
