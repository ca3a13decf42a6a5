// What the contract pays for the tunnel's excess, length by length.
import format
import json { Json }
import ./access { Viewer }
import ./areas { Quantities }
import ./coverage { Piece }
import ./pricing { Estimate }
import ./rock_class { Price }
import ./state { Design, State }
import ./units { Chainage, CubicMetres, Francs, Metres }

pub data Line { survey: Int, design: Design, price: Price, estimate: format.Flat<Estimate> }
pub Line is Json

pub data Statement {
  length: Metres,
  volumes: Quantities<CubicMetres>,
  amount: Francs,
  lines: List<Line>,
}

pub Statement is Json

pub fn between(state: State, viewer: Viewer, from: Chainage, to: Chainage) -> Statement {
  claim adds_up(result)

  lengths = viewer.ledger(state).between(from, to)
  with_totals(lengths.pieces.map(piece => line_for(state, viewer, piece)))
}

fn line_for(state: State, viewer: Viewer, piece: Piece) -> Line {
  stored = state.surveys.get((viewer.tunnel(), piece.number)) else panic("surveys stay")
  survey = viewer.open(stored)
  estimate = format.Flat(pricing.estimate(survey.stations, survey.price, piece.from, piece.to))
  Line { survey: piece.number, design: survey.design, price: survey.price, estimate }
}

fn with_totals(take lines: List<Line>) -> Statement {
  claim result.lines == old lines and adds_up(result)

  parts = lines.map(line => line.estimate.value)
  volumes = Quantities {
    excavated: parts.sum(it => it.volumes.excavated),
    underbreak: parts.sum(it => it.volumes.underbreak),
    tolerated_excess: parts.sum(it => it.volumes.tolerated_excess),
    paid_excess: parts.sum(it => it.volumes.paid_excess),
    unpaid_excess: parts.sum(it => it.volumes.unpaid_excess),
  }

  Statement {
    length: parts.sum(it => it.to - it.from),
    volumes,
    amount: parts.sum(it => it.amount),
    lines,
  }
}

// ## What the claims mean

// Whether each total is the sum of the lines' figures of the same name.
spec fn adds_up(statement: Statement) -> Bool {
  Statement { length, volumes, amount, lines } = statement
  length.units == total(lines, it => it.to.units - it.from.units)
    and amount.units == total(lines, it => it.amount.units)
    and volumes.excavated.units == total(lines, it => it.volumes.excavated.units)
    and volumes.underbreak.units == total(lines, it => it.volumes.underbreak.units)
    and volumes.tolerated_excess.units == total(lines, it => it.volumes.tolerated_excess.units)
    and volumes.paid_excess.units == total(lines, it => it.volumes.paid_excess.units)
    and volumes.unpaid_excess.units == total(lines, it => it.volumes.unpaid_excess.units)
}

spec fn total(lines: [Line], figure: fn(Estimate) -> Int) -> Int {
  lines.sum(line => figure(line.estimate.value))
}
