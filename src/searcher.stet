// Runs the search in the background. While it's unfinished there's exactly one job, saved by the
// change that left work to do, so a crash only costs the round that was under way.
import cores
import error
import tasks
import server/http
import server/jobs
import server/rules
import server/saved_state { Tx }
import server/store
import ./state { State, database }
import ./sweep { Outcome }

data Rounds {}
Rounds is jobs.Queue { name = "search_rounds" }

const owner = "search"

// Call this in each change that adds a file or a target.
pub fn wake(state: State, edit tx: Tx) {
  if not has_job(tx) { add_job_if_needed(state, edit tx) }
}

// Call this before any other change, since an upgrade may have left files to search and no job.
pub fn resume() {
  database.change(rules.no_caller(), (state, tx) => {
    tx.allow_when_full()
    wake(state, edit tx)
  })
}

pub fn has_job(tx: Tx) -> Bool { Rounds {}.count_for(tx, owner) > 0 }

fn add_job_if_needed(state: State, edit tx: Tx) {
  if not sweep.is_finished(state) { Rounds {}.add(edit tx, owner, "") }
}

pub fn add_worker(edit router: http.Router<Text>) {
  // Nothing can be marked clear until a round ends, and one that was stopped for being slow would
  // be just as slow the next time. So a round has no limit on time, and is never given up.
  options = jobs.Options {
    waits: [1s, 5s, 30s],
    give_up: :not_ever,
    try_timeout: forever,
    limits: tasks.Limits {},
  }

  router.background(() => Rounds {}.run(database, :exact, run_round, save_round, options))
}

fn run_round(_job: jobs.Job<Text>) -> Outcome {
  round = store.read_state(database.state(), state => Frozen.of(sweep.next_round(state)))
  cores.compute(() => round.search()) else fail error.other("the search was interrupted")
}

fn save_round(edit state: State, edit tx: Tx, _value: Text, outcome: Outcome) {
  sweep.record(edit state, outcome)
  add_job_if_needed(state, edit tx)
}
