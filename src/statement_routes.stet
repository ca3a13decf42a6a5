// The route for the statement.
import server/http { Request, SignedIn }
import server/verbs { Verbs }
import ./access
import ./ranges { check_range }
import ./state { database }
import ./statement { Statement }
import ./units { Chainage, first_chainage, last_chainage }

pub fn add_routes(edit router: http.Router<Text>) {
  router.read("GET /tunnels/:tunnel/statement", show)
}

data Wanted is http.Query { from: Chainage = first_chainage, to: Chainage = last_chainage }

fn show(caller: SignedIn<Text>, request: Request, tunnel: Str, wanted: Wanted) -> Statement {
  check_range(wanted.from, wanted.to)
  database.read(request, state => {
    statement.between(state, access.viewer(state, caller, tunnel), wanted.from, wanted.to)
  })
}
