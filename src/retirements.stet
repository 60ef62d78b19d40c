// The routes that pair retired assets with their successors.
import json { Json }
import server/http { Request, Response, SignedIn }
import server/verbs { Verbs }
import ./access { BrandManager }
import ./catalog
import ./labels { Name }
import ./searcher
import ./state { Retirement, State, database }

pub fn add_routes(edit router: http.Router<Text>) {
  router.read("GET /retirements", list)
  router.write("PUT /retirements/:name", retire)
  router.write("DELETE /retirements/:name", reinstate)
}

data Pair is Json { name: Text, successor: Text, replace_with: Text, retired_at: Moment }

fn pair(state: State, name: Str, retirement: Retirement) -> Pair {
  replace_with = catalog.replacement_for_retired(state, name)
  Pair { name, successor: retirement.successor, replace_with, retired_at: retirement.retired_at }
}

data Pairs is Json { retirements: List<Pair> }

fn list(_: SignedIn<Text>, request: Request) -> Pairs {
  database.read(request, state => {
    rows = state.retirements.all().to_list()
    Pairs { retirements: rows.map(((name, retirement)) => pair(state, name, retirement)) }
  })
}

data Pairing is Json { successor: Name }

fn retire(manager: BrandManager, request: Request, name: Name, pairing: Pairing) -> Response {
  database.write(request, manager.caller, (state, tx) => {
    catalog.retire(edit state, name, pairing.successor, tx.now)
    searcher.wake(state, edit tx)
    http.empty(204)
  })
}

fn reinstate(manager: BrandManager, request: Request, name: Name) -> Response {
  database.write(request, manager.caller, (state, _) => {
    catalog.reinstate(edit state, name)
    http.empty(204)
  })
}
