// The routes that show how the rebranding as a whole stands.
import server/http { Request, SignedIn }
import server/verbs { Verbs }
import ./plan { Plan }
import ./progress { Progress }
import ./state { database }

// These are for each route that follows findings, since one asset may lead to all the others. A
// plan does the most, and takes about 300 bytes and 2 µs for each finding.
pub const large_reads = http.Options { cpu: 30s, memory: 2_560 << 20 }

pub fn add_routes(edit router: http.Router<Text>) {
  router.with(large_reads, group => {
    group.read("GET /plan", show_plan)
    group.read("GET /progress", show_progress)
  })
}

fn show_plan(_: SignedIn<Text>, request: Request) -> Plan {
  database.read(request, state => plan.make(state))
}

fn show_progress(_: SignedIn<Text>, request: Request) -> Progress {
  database.read(request, state => progress.measure(state))
}
