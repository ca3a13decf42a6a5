// What's true of all of a tunnel's certificates together. It's part of `invariants.hold`, so every
// change is proved to keep it true. None of this runs.
import server/private_rows { Private }
import server/store
import ./coverage { Coverage, Number, number_at }
import ./invariants { Ledgers, opened, paid_by }
import ./state { Certificate, Entries, State }
import ./statement { Line }
import ./units { Chainage }

pub type Certificates = store.Table<(Text, Int), Private<Certificate>>
pub type AllEntries = store.Table<(Text, Int), Private<Entries>, store.OnDisk>

pub spec fn coverage_of(ledgers: Ledgers, tunnel: Str) -> Coverage {
  opened(ledgers.row(tunnel)) else Coverage()
}

// ## No length is billed twice

// A place has been billed from a survey once more than it was taken back if it stands certified
// from that survey, and otherwise just as often.
pub spec fn is_billed_once(
  certificates: Certificates,
  entries: AllEntries,
  certified: Ledgers,
) -> Bool {
  opaque
  every tunnel: Text, survey: Number, place: Chainage {
    balance(entries, tunnel, certificates.count_in(:under(tunnel)), survey, place)
      == if paid_by(certified, tunnel, place) == survey { 1 } else { 0 }
  }
}

// How often the first `count` certificates bill a place from a survey, less how often they take it
// back.
spec fn balance(entries: AllEntries, tunnel: Str, count: Int, survey: Int, place: Chainage) -> Int {
  if not (1 <= count <= Int.max_value()) { return 0 }
  earlier = balance(entries, tunnel, count - 1, survey, place)
  last = opened(entries.row((tunnel, count))) else return earlier
  earlier + times(last.lines, survey, place) - times(last.taken_back, survey, place)
}

spec fn times(lines: [Line], survey: Int, place: Chainage) -> Int {
  lines.count(line => line.survey == survey and statement.pays_for(line, place))
}

// Whether `lines` and `taken_back` are the lengths whose survey changes, as they are and as they
// were.
pub spec fn list_changes(entries: Entries, earlier: Coverage, later: Coverage) -> Bool {
  opaque
  statement.follow(entries.lines, later.unlike(earlier))
    and statement.follow(entries.taken_back, earlier.unlike(later))
}

// Whether these entries take each place from its `earlier` survey to its `later` one.
pub spec fn is_change(entries: Entries, earlier: Coverage, later: Coverage) -> Bool {
  opaque
  every survey: Number, place: Chainage {
    was = if number_at(earlier.pieces, place) == survey { 1 } else { 0 }
    now = if number_at(later.pieces, place) == survey { 1 } else { 0 }
    times(entries.lines, survey, place) == max(now - was, 0)
      and times(entries.taken_back, survey, place) == max(was - now, 0)
  }
}

proof fn times_follow(lines: [Line], lengths: Coverage, survey: Number, place: Chainage) {
  require statement.follow(lines, lengths)
  claim times(lines, survey, place)
    == if number_at(lengths.pieces, place) == survey { 1 } else { 0 }

  statement.lines_follow(lengths, lines, place)
}

pub proof fn differences_are_change(
  entries: Entries,
  earlier: Coverage,
  later: Coverage,
  added: Coverage,
  removed: Coverage,
) {
  require statement.follow(entries.lines, added), statement.follow(entries.taken_back, removed)
  require coverage.is_unlike(added, later, earlier), coverage.is_unlike(removed, earlier, later)
  claim is_change(entries, earlier, later)

  prove every survey: Number, place: Chainage {
    times(entries.lines, survey, place)
        == (if number_at(added.pieces, place) == survey { 1 } else { 0 })
      and times(entries.taken_back, survey, place)
        == (if number_at(removed.pieces, place) == survey { 1 } else { 0 })
  } by {
    times_follow(entries.lines, added, survey, place)
    times_follow(entries.taken_back, removed, survey, place)
  }
}

proof fn balance_stays(
  before: AllEntries,
  after: AllEntries,
  tunnel: Text,
  count: Int,
  survey: Int,
  place: Chainage,
) {
  require every number in 1..=count { after.row((tunnel, number)) == before.row((tunnel, number)) }
  claim balance(after, tunnel, count, survey, place)
    == balance(before, tunnel, count, survey, place)

  if count >= 1 {
    balance_stays(before, after, tunnel, count - 1, survey, place)
  }
}

// Whether the only change to the certificates is that this tunnel has one more.
pub spec fn adds_one(before: State, after: State, tunnel: Text, number: Int) -> Bool {
  number == before.certificates.count_in(:under(tunnel)) + 1
    and number <= Int.max_value()
    and after.certificates.differs_only_at(before.certificates, (tunnel, number))
    and after.entries.differs_only_at(before.entries, (tunnel, number))
    and after.certified.differs_only_at(before.certified, tunnel)
    and every other: Text {
      after.certificates.count_in(:under(other))
        == if other == tunnel { number } else { before.certificates.count_in(:under(other)) }
    }
}

pub proof fn issuing_bills_once(
  before: State,
  after: State,
  tunnel: Text,
  number: Int,
  entries: Entries,
) {
  require is_billed_once(before.certificates, before.entries, before.certified)
  require adds_one(before, after, tunnel, number)
  require opened(after.entries.row((tunnel, number))) == entries
  require is_change(
    entries,
    coverage_of(before.certified, tunnel),
    coverage_of(after.certified, tunnel),
  )
  claim is_billed_once(after.certificates, after.entries, after.certified)

  prove every other: Text, survey: Number, place: Chainage {
    count = before.certificates.count_in(:under(other))
    balance(after.entries, other, count, survey, place)
      == balance(before.entries, other, count, survey, place)
  } by {
    balance_stays(
      before.entries,
      after.entries,
      other,
      before.certificates.count_in(:under(other)),
      survey,
      place,
    )
  }
}
