// Why the facts about a tunnel's certificates stay true.
part of books

proof fn times_follow(lines: [Line], lengths: Coverage, survey: Number, place: Chainage) {
  require statement.follow(lines, lengths)
  claim times(lines, survey, place)
    == if number_at(lengths.pieces, place) == survey { 1 } else { 0 }

  statement.lines_follow(lengths, lines, place)
}

pub proof fn differences_count_once(
  entries: Entries,
  earlier: Coverage,
  later: Coverage,
  added: Coverage,
  removed: Coverage,
) {
  require statement.follow(entries.lines, added), statement.follow(entries.taken_back, removed)
  require coverage.is_unlike(added, later, earlier), coverage.is_unlike(removed, earlier, later)
  claim count_changed_places_once(entries, earlier, later)

  // Each list has a place once if its lengths do, and from the same survey.
  prove every survey: Number, place: Chainage {
    times(entries.lines, survey, place)
        == (if number_at(added.pieces, place) == survey { 1 } else { 0 })
      and times(entries.taken_back, survey, place)
        == (if number_at(removed.pieces, place) == survey { 1 } else { 0 })
  } by {
    times_follow(entries.lines, added, survey, place)
    times_follow(entries.taken_back, removed, survey, place)
  }
}

proof fn balance_stays(
  before: AllEntries,
  after: AllEntries,
  tunnel: Text,
  count: Int,
  survey: Int,
  place: Chainage,
) {
  require every number in 1..=count { after.row((tunnel, number)) == before.row((tunnel, number)) }
  claim balance(after, tunnel, count, survey, place)
    == balance(before, tunnel, count, survey, place)

  if count >= 1 {
    balance_stays(before, after, tunnel, count - 1, survey, place)
  }
}

// Whether the only change to the certificates is that this tunnel has one more.
pub spec fn adds_one(before: State, after: State, tunnel: Text, number: Int) -> Bool {
  number == before.certificates.count_in(:under(tunnel)) + 1
    and number <= Int.max_value()
    and after.certificates.differs_only_at(before.certificates, (tunnel, number))
    and after.entries.differs_only_at(before.entries, (tunnel, number))
    and after.certified.differs_only_at(before.certified, tunnel)
    and every other: Text {
      after.certificates.count_in(:under(other))
        == if other == tunnel { number } else { before.certificates.count_in(:under(other)) }
    }
}

pub proof fn issuing_bills_once(
  before: State,
  after: State,
  tunnel: Text,
  number: Int,
  entries: Entries,
) {
  require is_billed_once(before.certificates, before.entries, before.certified)
  require adds_one(before, after, tunnel, number)
  require opened(after.entries.row((tunnel, number))) == entries
  require count_changed_places_once(
    entries,
    coverage_of(before.certified, tunnel),
    coverage_of(after.certified, tunnel),
  )
  claim is_billed_once(after.certificates, after.entries, after.certified)

  prove every other: Text, survey: Number, place: Chainage {
    count = before.certificates.count_in(:under(other))
    balance(after.entries, other, count, survey, place)
      == balance(before.entries, other, count, survey, place)
  } by {
    balance_stays(
      before.entries,
      after.entries,
      other,
      before.certificates.count_in(:under(other)),
      survey,
      place,
    )
  }
}

proof fn sums_stay(before: Certificates, after: Certificates, tunnel: Text, count: Int) {
  require every number: Int {
    if number <= count { after.row((tunnel, number)) == before.row((tunnel, number)) }
  }

  claim sums_of_first(after, tunnel, count) == sums_of_first(before, tunnel, count)

  if count >= 1 { sums_stay(before, after, tunnel, count - 1) }
}

pub proof fn issuing_adds_up(before: State, after: State, tunnel: Text, number: Int) {
  require do_figures_add_up(before.certificates), adds_one(before, after, tunnel, number)
  require last_figures(after.certificates, tunnel)
    .follows(last_figures(before.certificates, tunnel))
  claim do_figures_add_up(after.certificates)

  prove every other: Text {
    sums_of_first(after.certificates, other, before.certificates.count_in(:under(other)))
      == sums(before.certificates, other)
  } by {
    sums_stay(
      before.certificates,
      after.certificates,
      other,
      before.certificates.count_in(:under(other)),
    )
  }
}

pub proof fn issuing_keeps_totals(before: State, after: State, tunnel: Text, number: Int) {
  require are_totals_right(before.certificates, before.certified, before.surveys)
  require adds_one(before, after, tunnel, number)
  require last_figures(after.certificates, tunnel).total.units
    == worth.of(before.surveys, tunnel, coverage_of(after.certified, tunnel))
  claim are_totals_right(after.certificates, after.certified, before.surveys)
}

pub proof fn issuing_certifies_accepted(before: State, after: State, tunnel: Text) {
  require is_accepted(before.certified, before.surveys, before.acceptances)
  require invariants.are_ledgers_right(before.surveys, before.acceptances, before.ledgers)
  require after.certified.differs_only_at(before.certified, tunnel)
  require keeps_to_ledger(before, tunnel, coverage_of(after.certified, tunnel))
  claim is_accepted(after.certified, before.surveys, before.acceptances)
}

// A new survey isn't certified anywhere.
pub proof fn submitting_changes_nothing(before: State, surveys: Surveys, key: (Text, Int)) {
  require is_accepted(before.certified, before.surveys, before.acceptances)
  require are_totals_right(before.certificates, before.certified, before.surveys)
  require surveys.differs_only_at(before.surveys, key), before.surveys.row(key) is none
  claim is_accepted(before.certified, surveys, before.acceptances)
  claim are_totals_right(before.certificates, before.certified, surveys)

  prove every tunnel: Text {
    lengths = coverage_of(before.certified, tunnel)
    worth.of(surveys, tunnel, lengths) == worth.of(before.surveys, tunnel, lengths)
  } by {
    worth.stays(before.surveys, surveys, tunnel, coverage_of(before.certified, tunnel))
  }
}

// If all of the whole tunnel's statement is certified, then nothing else is, so they come to the
// same.
pub proof fn all_is_certified(state: State, tunnel: Text, paid: Coverage, later: Coverage) {
  require is_accepted(state.certified, state.surveys, state.acceptances)
  require invariants.are_ledgers_right(state.surveys, state.acceptances, state.ledgers)
  require keeps_to_ledger(state, tunnel, later)
  require every place: Chainage {
    survey = number_at(paid.pieces, place)
    survey == paid_by(state.ledgers, tunnel, place)
      and (survey == 0 or survey == number_at(later.pieces, place))
  }

  claim worth.of(state.surveys, tunnel, later) == worth.of(state.surveys, tunnel, paid)

  prove every place: Chainage {
    certified_from(state.certified, tunnel, place) <= paid_by(state.ledgers, tunnel, place)
  } by {
    coverage.has_piece(coverage_of(state.certified, tunnel), place)
  }

  worth.alike_are_equal(state.surveys, tunnel, later, paid, paid, paid)
}
