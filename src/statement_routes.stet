// What the contract pays for the tunnel's excess, length by length.
import error
import format
import json { Json }
import server/http { Request, SignedIn }
import server/verbs { Verbs }
import ./access { Viewer }
import ./areas { Quantities }
import ./coverage { Coverage }
import ./pricing { Estimate }
import ./rock_class { Price }
import ./state { database, Design, State }
import ./units { Chainage, CubicMetres, Francs, Metres, first_chainage, last_chainage }

pub fn add_routes(edit router: http.Router<Text>) {
  router.read("GET /tunnels/:tunnel/statement", show)
}

data Wanted is http.Query { from: Chainage = first_chainage, to: Chainage = last_chainage }

data Line is Json { survey: Int, design: Design, price: Price, estimate: format.Flat<Estimate> }

data Statement is Json {
  length: Metres,
  volumes: Quantities<CubicMetres>,
  amount: Francs,
  lines: List<Line>,
}

fn show(caller: SignedIn<Text>, request: Request, tunnel: Str, wanted: Wanted) -> Statement {
  error.check(wanted.from < wanted.to, "`from` has to be before `to`", code: "no_length")
  database.read(request, state => {
    viewer = access.viewer(state, caller, tunnel)
    statement(state, viewer, viewer.ledger(state).between(wanted.from, wanted.to))
  })
}

fn statement(state: State, viewer: Viewer, lengths: Coverage) -> Statement {
  lines = lengths.pieces.map(piece => {
    stored = state.surveys.get((viewer.tunnel(), piece.number)) else panic("surveys stay")
    survey = viewer.open(stored)
    estimate = format.Flat(pricing.estimate(survey.stations, survey.price, piece.from, piece.to))
    Line { survey: piece.number, design: survey.design, price: survey.price, estimate }
  })

  parts = lines.map(line => line.estimate.value)
  volumes = Quantities {
    excavated: parts.sum(it => it.volumes.excavated),
    underbreak: parts.sum(it => it.volumes.underbreak),
    tolerated_excess: parts.sum(it => it.volumes.tolerated_excess),
    paid_excess: parts.sum(it => it.volumes.paid_excess),
    unpaid_excess: parts.sum(it => it.volumes.unpaid_excess),
  }

  Statement {
    length: parts.sum(it => it.to - it.from),
    volumes,
    amount: parts.sum(it => it.amount),
    lines,
  }
}
