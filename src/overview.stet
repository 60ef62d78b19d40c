// The routes that show how the rebranding as a whole stands.
import server/http { Request, SignedIn }
import server/verbs { Verbs }
import ./plan { Plan }
import ./progress { Progress }
import ./route_limits
import ./state { database }

pub fn add_routes(edit router: http.Router<Text>) {
  router.with(route_limits.large_reads, group => {
    group.read("GET /plan", show_plan)
    group.read("GET /progress", show_progress)
  })
}

fn show_plan(_: SignedIn<Text>, request: Request) -> Plan {
  database.read(request, state => plan.make(state))
}

fn show_progress(_: SignedIn<Text>, request: Request) -> Progress {
  database.read(request, state => progress.measure(state))
}
