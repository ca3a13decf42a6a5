// What's true of all the stored rows, and not just of those that one change edits. A new server
// starts out so, and `State.rules` has every change prove that it stays so. None of this runs.
// What's proved of a single change is in changes.stet.
//
// Each invariant is given only the tables that it's about, so a change to others needs no proof.
import server/private_rows { Private }
import ./books
import ./coverage { Number, number_at }
import ./state { Acceptances, Coverages, RockClasses, Sections, State, Surveys }
import ./units { Chainage }

pub spec fn hold(state: State) -> Bool {
  are_surveys_backed(state.surveys, state.sections, state.rock_classes)
    and are_surveys_counted(state.surveys)
    and do_accepted_surveys_pass(state.surveys, state.acceptances)
    and are_ledgers_right(state.surveys, state.acceptances, state.ledgers)
    and books.is_billed_once(state.certificates, state.entries, state.certified)
    and books.is_accepted(state.certified, state.surveys, state.acceptances)
    and books.do_figures_add_up(state.certificates)
    and books.are_totals_right(state.certificates, state.certified, state.surveys)
}

pub proof fn hold_at_first() { claim hold(State {}) }

// How a claim reads a row, whichever tunnel owns it.
pub spec fn opened<T: Copy + Owned>(stored: Private<T>?) -> T? {
  row = try stored
  row.read(private_rows.read_as(row.owner))
}

// ## Sections

// ## Surveys

// Every survey still has its sections' figures and verdicts, and its rock class's price.
pub spec fn are_surveys_backed(surveys: Surveys, sections: Sections, classes: RockClasses) -> Bool {
  opaque
  every tunnel: Text, number: Int {
    if opened(surveys.row((tunnel, number))) is some(survey) {
      survey.is_backed_by(sections, classes, tunnel)
    }
  }
}

spec fn are_surveys_counted(surveys: Surveys) -> Bool {
  opaque
  every tunnel: Text, number: Int {
    if surveys.row((tunnel, number)) is not none { 1 <= number <= surveys.count_in(:under(tunnel)) }
  }
}

// ## Acceptances

spec fn do_accepted_surveys_pass(surveys: Surveys, acceptances: Acceptances) -> Bool {
  opaque
  every tunnel: Text, number: Int {
    if acceptances.row((tunnel, number)) is not none {
      opened(surveys.row((tunnel, number))) is some(survey) and survey.failing_sections.is_empty()
    }
  }
}

// An accepted survey's sections are stored, and each one's own verdict is that it passes.
pub proof fn accepted_sections_pass(state: State, tunnel: Text, number: Int) {
  require hold(state), state.acceptances.row((tunnel, number)) is not none
  claim opened(state.surveys.row((tunnel, number))) is some(survey)
    and survey.do_sections_pass(state.sections, tunnel)
}

// ## Ledgers

// Whether this survey is accepted, and the place is between its first section and its last.
pub spec fn is_accepted_at(
  surveys: Surveys,
  acceptances: Acceptances,
  tunnel: Str,
  number: Int,
  place: Chainage,
) -> Bool {
  survey = opened(surveys.row((tunnel, number))) else return false
  acceptances.row((tunnel, number)) is not none
    and survey.stations[0].chainage <= place < survey.stations[survey.stations.size - 1].chainage
}

// The survey that a place is paid by, or 0.
pub spec fn paid_by(ledgers: Coverages, tunnel: Str, place: Chainage) -> Int {
  ledger = opened(ledgers.row(tunnel)) else return 0
  number_at(ledger.pieces, place)
}

// A ledger gives each place the latest survey that's accepted there, or 0 if there's none.
pub spec fn are_ledgers_right(
  surveys: Surveys,
  acceptances: Acceptances,
  ledgers: Coverages,
) -> Bool {
  opaque
  every tunnel: Text, number: Int, place: Chainage {
    paid = paid_by(ledgers, tunnel, place)
    if is_accepted_at(surveys, acceptances, tunnel, number, place) {
      number <= paid
    } else {
      number != paid or paid == 0
    }
  }
}

// Why the ledgers stay right when one survey is accepted and laid over its tunnel's ledger.
pub proof fn laying_keeps_ledgers(before: State, after: State, tunnel: Text, number: Number) {
  require are_ledgers_right(before.surveys, before.acceptances, before.ledgers)
  require after.acceptances.differs_only_at(before.acceptances, (tunnel, number))
  require after.acceptances.row((tunnel, number)) is not none
  require after.ledgers.differs_only_at(before.ledgers, tunnel)
  require every place: Chainage {
    laid = if is_accepted_at(before.surveys, after.acceptances, tunnel, number, place) {
      number
    } else {
      0
    }

    paid_by(after.ledgers, tunnel, place) == max(paid_by(before.ledgers, tunnel, place), laid)
  }

  claim are_ledgers_right(before.surveys, after.acceptances, after.ledgers)

  prove every other: Text, n: Int, place: Chainage {
    is_accepted_at(before.surveys, after.acceptances, other, n, place)
      == (is_accepted_at(before.surveys, before.acceptances, other, n, place)
        or (other == tunnel
          and n == number
          and is_accepted_at(before.surveys, after.acceptances, tunnel, number, place)))
  }
}
