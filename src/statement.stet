// What the contract pays for the tunnel's excess, length by length.
import format
import json { Json }
import ./access { Viewer }
import ./areas { Quantities }
import ./coverage { Coverage, Piece, number_at }
import ./invariants
import ./pricing { Estimate }
import ./rock_class { Price }
import ./state { Design, State }
import ./units { Chainage, CubicMetres, Francs, Metres }
import ./worth

pub data Line { survey: Int, design: Design, price: Price, estimate: format.Flat<Estimate> }
pub Line is Json

pub data Statement {
  length: Metres,
  volumes: Quantities<CubicMetres>,
  amount: Francs,
  lines: List<Line>,
}

pub Statement is Json

pub fn between(state: State, viewer: Viewer, from: Chainage, to: Chainage) -> Statement {
  claim adds_up(result)
  claim result.amount.units
    == worth.of(state.surveys, viewer.tunnel(), viewer.coverage(state.ledgers).between(from, to))
  claim every line in result.lines { is_priced_by_its_survey(state, viewer.tunnel(), line) }

  // No place is paid for twice, and none that wasn't asked about is paid for at all.
  claim every place: Chainage {
    result.lines.count(line => pays_for(line, place)) <= if from <= place < to { 1 } else { 0 }
  }

  // What's paid for was accepted, in the line's own survey.
  claim if invariants.hold(state) {
    every line in result.lines, place: Chainage {
      if pays_for(line, place) { is_accepted(state, viewer.tunnel(), line.survey, place) }
    }
  }

  // What was accepted is paid for, by that survey or a later one.
  claim if invariants.hold(state) {
    every number: Int, place: Chainage {
      if from <= place < to and is_accepted(state, viewer.tunnel(), number, place) {
        any line in result.lines { pays_for(line, place) and line.survey >= number }
      }
    }
  }

  lengths = viewer.coverage(state.ledgers).between(from, to)
  lines = lines_for(state, viewer, lengths)

  // The lines follow the pieces, and the pieces follow the ledger.
  prove every i, line in lines { is_line_of(line, lengths.pieces[i]) }
  prove every place: Chainage {
    number_at(lengths.pieces, place)
      == if from <= place < to {
        invariants.paid_by(state.ledgers, viewer.tunnel(), place)
      } else {
        0
      }
  }

  prove every place: Chainage {
    lines.count(line => pays_for(line, place)) == min(number_at(lengths.pieces, place), 1)
  } by {
    lines_follow(lengths, lines, place)
  }

  prove every place: Chainage {
    every line in lines {
      if pays_for(line, place) {
        line.survey == number_at(lengths.pieces, place) and line.survey >= 1
      }
    }
  } by {
    lines_follow(lengths, lines, place)
  }

  prove every place: Chainage {
    paid = invariants.paid_by(state.ledgers, viewer.tunnel(), place)
    if from <= place < to and paid >= 1 {
      any line in lines { pays_for(line, place) and line.survey == paid }
    }
  }

  with_totals(lines)
}

pub fn lines_for(state: State, viewer: Viewer, lengths: Coverage) -> List<Line> {
  claim follow(result, lengths)
  claim amount_of(result) == worth.of(state.surveys, viewer.tunnel(), lengths)
  claim every line in result { is_priced_by_its_survey(state, viewer.tunnel(), line) }

  lengths.pieces.map(piece => line_for(state, viewer, piece))
}

fn line_for(state: State, viewer: Viewer, piece: Piece) -> Line {
  claim is_line_of(result, piece) and is_priced_by_its_survey(state, viewer.tunnel(), result)
  claim result.estimate.value.amount.units == worth.of_piece(state.surveys, viewer.tunnel(), piece)

  survey = viewer.survey(state.surveys, piece.number)
  estimate = format.Flat(pricing.estimate(survey.stations, survey.price, piece.from, piece.to))
  Line { survey: piece.number, design: survey.design, price: survey.price, estimate }
}

// Whether there's one line for each piece, with its ends and its survey.
pub fn are_lines_of(lines: [Line], lengths: Coverage) -> Bool {
  claim result == follow(lines, lengths)

  if lines.size != lengths.pieces.size { return false }
  for i, piece in lengths.pieces {
    Estimate { from, to, .. } = lines[i].estimate.value
    if lines[i].survey != piece.number or from != piece.from or to != piece.to { return false }
  }

  true
}

fn with_totals(take lines: List<Line>) -> Statement {
  claim result.lines == old lines and adds_up(result)

  parts = lines.map(line => line.estimate.value)
  volumes = Quantities {
    excavated: parts.sum(it => it.volumes.excavated),
    underbreak: parts.sum(it => it.volumes.underbreak),
    tolerated_excess: parts.sum(it => it.volumes.tolerated_excess),
    paid_excess: parts.sum(it => it.volumes.paid_excess),
    unpaid_excess: parts.sum(it => it.volumes.unpaid_excess),
  }

  Statement {
    length: parts.sum(it => it.to - it.from),
    volumes,
    amount: parts.sum(it => it.amount),
    lines,
  }
}

// ## What the claims mean

pub spec fn pays_for(line: Line, place: Chainage) -> Bool {
  line.estimate.value.from <= place < line.estimate.value.to
}

spec fn is_accepted(state: State, tunnel: Str, number: Int, place: Chainage) -> Bool {
  invariants.is_accepted_at(state.surveys, state.acceptances, tunnel, number, place)
}

pub spec fn is_priced_by_its_survey(state: State, tunnel: Str, line: Line) -> Bool {
  survey = invariants.opened(state.surveys.row((tunnel, line.survey))) else return false
  line.estimate.value.from < line.estimate.value.to
    and line.design == survey.design
    and line.price == survey.price
    and pricing.is_right(line.estimate.value, survey.stations, survey.price)
}

// Whether each total is the sum of the lines' figures of the same name.
spec fn adds_up(statement: Statement) -> Bool {
  Statement { length, volumes, amount, lines } = statement
  length.units == total(lines, it => it.to.units - it.from.units)
    and amount.units == amount_of(lines)
    and volumes.excavated.units == total(lines, it => it.volumes.excavated.units)
    and volumes.underbreak.units == total(lines, it => it.volumes.underbreak.units)
    and volumes.tolerated_excess.units == total(lines, it => it.volumes.tolerated_excess.units)
    and volumes.paid_excess.units == total(lines, it => it.volumes.paid_excess.units)
    and volumes.unpaid_excess.units == total(lines, it => it.volumes.unpaid_excess.units)
}

pub spec fn amount_of(lines: [Line]) -> Int { total(lines, it => it.amount.units) }

spec fn total(lines: [Line], figure: fn(Estimate) -> Int) -> Int {
  lines.sum(line => figure(line.estimate.value))
}

// ## Proofs

spec fn is_line_of(line: Line, piece: Piece) -> Bool {
  line.survey == piece.number
    and line.estimate.value.from == piece.from
    and line.estimate.value.to == piece.to
}

pub spec fn follow(lines: [Line], lengths: Coverage) -> Bool {
  lines.size == lengths.pieces.size
    and every i, line in lines { is_line_of(line, lengths.pieces[i]) }
}

pub proof fn lines_follow(lengths: Coverage, lines: [Line], place: Chainage) {
  require follow(lines, lengths)
  claim lines.count(line => pays_for(line, place)) == min(number_at(lengths.pieces, place), 1)
  claim every line in lines {
    if pays_for(line, place) { line.survey == number_at(lengths.pieces, place) }
  }

  coverage.covers_once(lengths, place)
  prove lines.count(line => pays_for(line, place))
    == lengths.pieces.count(piece => coverage.covers(piece, place))
}
