// The route for the statement.
import error
import server/http { Request, SignedIn }
import server/verbs { Verbs }
import ./access
import ./state { database }
import ./statement { Statement }
import ./units { Chainage, first_chainage, last_chainage }

pub fn add_routes(edit router: http.Router<Text>) {
  router.read("GET /tunnels/:tunnel/statement", show)
}

data Wanted is http.Query { from: Chainage = first_chainage, to: Chainage = last_chainage }

fn show(caller: SignedIn<Text>, request: Request, tunnel: Str, wanted: Wanted) -> Statement {
  error.check(wanted.from < wanted.to, "`from` has to be before `to`", code: "no_length")
  database.read(request, state => {
    statement.between(state, access.viewer(state, caller, tunnel), wanted.from, wanted.to)
  })
}
