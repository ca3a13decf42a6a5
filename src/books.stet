// What's true of all of a tunnel's certificates together. It's part of `invariants.hold`, so every
// change is proved to keep it true. None of this runs.
part proofs/books

import ./billing { Figures }
import ./coverage { Coverage, Number, number_at }
import ./invariants { opened, paid_by }
import ./state { Acceptances, AllEntries, Certificates, Coverages, Entries, State, Surveys }
import ./statement { Line }
import ./units { Chainage }
import ./worth

pub spec fn coverage_of(coverages: Coverages, tunnel: Str) -> Coverage {
  opened(coverages.row(tunnel)) else Coverage()
}

// The survey that a place stands certified from, or 0.
spec fn certified_from(certified: Coverages, tunnel: Str, place: Chainage) -> Int {
  number_at(coverage_of(certified, tunnel).pieces, place)
}

// ## No length is billed twice

// A place has been billed from a survey once more than it was taken back if it stands certified
// from that survey, and otherwise just as often.
pub spec fn is_billed_once(
  certificates: Certificates,
  entries: AllEntries,
  certified: Coverages,
) -> Bool {
  opaque
  every tunnel: Text, survey: Number, place: Chainage {
    balance(entries, tunnel, certificates.count_in(:under(tunnel)), survey, place)
      == if certified_from(certified, tunnel, place) == survey { 1 } else { 0 }
  }
}

// How often the first `count` certificates bill a place from a survey, less how often they take it
// back.
spec fn balance(entries: AllEntries, tunnel: Str, count: Int, survey: Int, place: Chainage) -> Int {
  if not (1 <= count <= Int.max_value()) { return 0 }
  earlier = balance(entries, tunnel, count - 1, survey, place)
  last = opened(entries.row((tunnel, count))) else return earlier
  earlier + times(last.lines, survey, place) - times(last.taken_back, survey, place)
}

spec fn times(lines: [Line], survey: Int, place: Chainage) -> Int {
  lines.count(line => line.survey == survey and statement.pays_for(line, place))
}

// Whether `lines` and `taken_back` are the lengths whose survey changes, as they are and as they
// were.
pub spec fn match_changed_lengths(entries: Entries, earlier: Coverage, later: Coverage) -> Bool {
  opaque
  statement.follow(entries.lines, later.unlike(earlier))
    and statement.follow(entries.taken_back, earlier.unlike(later))
}

// The same, place by place, as `is_billed_once` needs it. A place whose survey changes is billed
// once from the `later` one and taken back once from the `earlier`, and no other place is in
// either.
pub spec fn count_changed_places_once(
  entries: Entries,
  earlier: Coverage,
  later: Coverage,
) -> Bool {
  opaque
  every survey: Number, place: Chainage {
    was = if number_at(earlier.pieces, place) == survey { 1 } else { 0 }
    now = if number_at(later.pieces, place) == survey { 1 } else { 0 }
    times(entries.lines, survey, place) == max(now - was, 0)
      and times(entries.taken_back, survey, place) == max(was - now, 0)
  }
}

// ## Only what's accepted is certified

pub spec fn is_accepted(certified: Coverages, surveys: Surveys, acceptances: Acceptances) -> Bool {
  opaque
  every tunnel: Text, survey: Number, place: Chainage {
    if certified_from(certified, tunnel, place) == survey {
      invariants.is_accepted_at(surveys, acceptances, tunnel, survey, place)
    }
  }
}

// Whether each place stays as it stands, or gets the survey that's paid there.
pub spec fn keeps_to_ledger(state: State, tunnel: Str, later: Coverage) -> Bool {
  opaque
  every place: Chainage {
    survey = number_at(later.pieces, place)
    survey == certified_from(state.certified, tunnel, place)
      or survey == paid_by(state.ledgers, tunnel, place)
  }
}

// ## The money adds up

spec fn figures_of(certificates: Certificates, tunnel: Str, number: Int) -> Figures {
  if not (0 <= number <= Int.max_value()) { return billing.nothing_yet }
  opened(certificates.row((tunnel, number)))?.figures else billing.nothing_yet
}

pub spec fn last_figures(certificates: Certificates, tunnel: Str) -> Figures {
  figures_of(certificates, tunnel, certificates.count_in(:under(tunnel)))
}

// In centimes.
pub spec data Sums { amounts: Int, dues: Int }

spec fn sums_of_first(certificates: Certificates, tunnel: Str, count: Int) -> Sums {
  if count < 1 { return Sums { amounts: 0, dues: 0 } }
  earlier = sums_of_first(certificates, tunnel, count - 1)
  last = figures_of(certificates, tunnel, count)
  Sums { amounts: earlier.amounts + last.amount.units, dues: earlier.dues + last.due.units }
}

pub spec fn sums(certificates: Certificates, tunnel: Str) -> Sums {
  sums_of_first(certificates, tunnel, certificates.count_in(:under(tunnel)))
}

// The last certificate's total is the sum of all the amounts. What it doesn't keep back has been
// due.
pub spec fn do_figures_add_up(certificates: Certificates) -> Bool {
  opaque
  every tunnel: Text {
    (last, all) = (last_figures(certificates, tunnel), sums(certificates, tunnel))
    all.amounts == last.total.units and all.dues + last.retained.units == last.total.units
  }
}

// The last certificate's total is also what the lengths that stand certified come to.
pub spec fn are_totals_right(
  certificates: Certificates,
  certified: Coverages,
  surveys: Surveys,
) -> Bool {
  opaque
  every tunnel: Text {
    last_figures(certificates, tunnel).total.units
      == worth.of(surveys, tunnel, coverage_of(certified, tunnel))
  }
}
