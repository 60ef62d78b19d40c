// The routes that show how the rebranding as a whole stands.
import server/http { Request, SignedIn }
import server/verbs { Verbs }
import ./plan { Plan }
import ./progress { Progress }
import ./state { database }

pub fn add_routes(edit router: http.Router<Text>) {
  // These go through every asset, and a plan takes about 300 bytes for each finding.
  router.with(http.Options { cpu: 20s, memory: 2_560 << 20 }, group => {
    group.read("GET /plan", show_plan)
    group.read("GET /progress", show_progress)
  })
}

fn show_plan(_: SignedIn<Text>, request: Request) -> Plan {
  database.read(request, state => plan.make(state))
}

fn show_progress(_: SignedIn<Text>, request: Request) -> Progress {
  database.read(request, state => progress.measure(state))
}
