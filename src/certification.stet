// What a certificate would bill, if it were issued now.
import server/private_rows { Private }
import ./access { Viewer }
import ./billing { Figures, Retention }
import ./books
import ./coverage { Coverage, Piece, covers, number_at }
import ./invariants
import ./omissions { has_unresolved_failure, is_held }
import ./state { Certificate, Entries, Signature, State }
import ./statement
import ./units { Chainage, first_chainage, last_chainage }
import ./worth

// `certified` has the survey that each length would stand certified from afterward.
pub data Draft { figures: Figures, entries: Entries, certified: Coverage }

pub fn draft(
  state: State,
  viewer: Viewer,
  from: Chainage,
  to: Chainage,
  retention: Retention?,
) -> Draft {
  spec stated = viewer.coverage(state.ledgers).between(from, to)
  spec standing = books.coverage_of(state.certified, viewer.tunnel())
  spec so_far = books.sums(state.certificates, viewer.tunnel())
  claim is_certified_unless_held(state, viewer.tunnel(), stated, standing, result.certified)
  claim carries_on(result, state, viewer.tunnel())
  claim statement.follow(result.entries.held, stated.unlike(result.certified))
  claim every line in result.entries.lines + result.entries.taken_back + result.entries.held {
    statement.is_priced_by_its_survey(state, viewer.tunnel(), line)
  }

  claim result.figures == books.last_figures(state.certificates, viewer.tunnel())
    .followed_by(result.entries.amount(), retention)

  // For the whole tunnel with nothing held, all that's due or kept back is the statement's amount.
  claim if invariants.hold(state)
      and from == first_chainage
      and to == last_chainage
      and result.entries.held.is_empty() {
    so_far.dues + result.figures.due.units + result.figures.retained.units
      == worth.of(state.surveys, viewer.tunnel(), stated)
  }

  paid = viewer.coverage(state.ledgers).between(from, to)
  earlier = viewer.coverage(state.certified)
  later = certified_unless_held(state, viewer, paid, earlier)
  entries = entries_for(state, viewer, paid, earlier, later)
  figures = last_figures(state, viewer).followed_by(entries.amount(), retention)

  prove books.keeps_to_ledger(state, viewer.tunnel(), later)
  prove if invariants.hold(state) {
    figures.total.units == worth.of(state.surveys, viewer.tunnel(), later)
  }

  prove if invariants.hold(state)
      and from == first_chainage
      and to == last_chainage
      and entries.held.is_empty() {
    worth.of(state.surveys, viewer.tunnel(), later)
      == worth.of(state.surveys, viewer.tunnel(), paid)
  } by {
    books.all_is_certified(state, viewer.tunnel(), paid, later)
  }

  Draft { figures, entries, certified: later }
}

fn entries_for(
  state: State,
  viewer: Viewer,
  paid: Coverage,
  earlier: Coverage,
  later: Coverage,
) -> Entries {
  claim books.match_changed_lengths(result, earlier, later)
    and books.count_changed_places_once(result, earlier, later)
  claim statement.follow(result.held, paid.unlike(later))
  claim every line in result.lines + result.taken_back + result.held {
    statement.is_priced_by_its_survey(state, viewer.tunnel(), line)
  }

  claim statement.amount_of(result.lines) - statement.amount_of(result.taken_back)
    == worth.of(state.surveys, viewer.tunnel(), later)
      - worth.of(state.surveys, viewer.tunnel(), earlier)

  (added, removed) = (later.unlike(earlier), earlier.unlike(later))
  entries = Entries {
    lines: statement.lines_for(state, viewer, added),
    taken_back: statement.lines_for(state, viewer, removed),
    held: statement.lines_for(state, viewer, paid.unlike(later)),
  }

  proof books.differences_count_once(entries, earlier, later, added, removed)
  proof worth.alike_are_equal(state.surveys, viewer.tunnel(), earlier, added, later, removed)
  entries
}

// Stores a draft as the tunnel's next certificate, and returns its number.
pub fn record(edit state: State, viewer: Viewer, drafted: Draft, issued: Signature) -> Int {
  proved require carries_on(drafted, state, viewer.tunnel())
  claim invariants.opened(state.certificates.row((viewer.tunnel(), result)))?.figures
    == drafted.figures
  claim invariants.opened(state.entries.row((viewer.tunnel(), result))) == drafted.entries
  claim books.match_changed_lengths(
    drafted.entries,
    books.coverage_of((old state).certified, viewer.tunnel()),
    books.coverage_of(state.certified, viewer.tunnel()),
  )
  claim if invariants.hold(old state) { invariants.hold(state) }

  tunnel = viewer.tunnel()
  number = state.certificates.count_under(tunnel) + 1
  certificate = Certificate { figures: drafted.figures, issued }
  state.certificates.insert((tunnel, number), Private(tunnel, certificate))
  state.entries.insert((tunnel, number), Private(tunnel, drafted.entries))
  state.certified.put(tunnel, Private(tunnel, drafted.certified))

  prove books.adds_one(old state, state, tunnel, number)
  prove books.last_figures(state.certificates, tunnel) == drafted.figures
  prove identical(books.coverage_of(state.certified, tunnel), drafted.certified)
  prove if invariants.hold(old state) { invariants.hold(state) } by {
    books.issuing_bills_once(old state, state, tunnel, number, drafted.entries)
    books.issuing_certifies_accepted(old state, state, tunnel)
    books.issuing_adds_up(old state, state, tunnel, number)
    books.issuing_keeps_totals(old state, state, tunnel, number)
  }

  number
}

fn last_figures(state: State, viewer: Viewer) -> Figures {
  claim result == books.last_figures(state.certificates, viewer.tunnel())

  last = state.certificates.get((viewer.tunnel(), state.certificates.count_under(viewer.tunnel())))
  viewer.open(last else return billing.nothing_yet).figures
}

fn certified_unless_held(
  state: State,
  viewer: Viewer,
  paid: Coverage,
  earlier: Coverage,
) -> Coverage {
  claim is_certified_unless_held(state, viewer.tunnel(), paid, earlier, result)
  claim every place: Chainage {
    survey = number_at(result.pieces, place)
    survey == number_at(earlier.pieces, place)
      or (survey != 0 and survey == number_at(paid.pieces, place))
  }

  // Most of the statement is already certified, and there it makes no difference what's held.
  free = paid.filter(piece => not earlier.includes(piece) and not is_held(state, viewer, piece))
  later = earlier.updated_by(free)
  proof free_lines_are_certified(state, viewer.tunnel(), paid, free, earlier, later)
  later
}

// ## What the claims mean

// Whether a draft goes on from the tunnel's certificates as they stand.
spec fn carries_on(drafted: Draft, state: State, tunnel: Str) -> Bool {
  standing = books.coverage_of(state.certified, tunnel)
  books.match_changed_lengths(drafted.entries, standing, drafted.certified)
    and books.count_changed_places_once(drafted.entries, standing, drafted.certified)
    and books.keeps_to_ledger(state, tunnel, drafted.certified)
    and drafted.figures.follows(books.last_figures(state.certificates, tunnel))
    and (not invariants.hold(state)
      or drafted.figures.total.units == worth.of(state.surveys, tunnel, drafted.certified))
}

// Whether each of the `paid` lines that isn't held becomes certified, and nothing else changes.
spec fn is_certified_unless_held(
  state: State,
  tunnel: Str,
  paid: Coverage,
  earlier: Coverage,
  later: Coverage,
) -> Bool {
  opaque
  every place: Chainage {
    is_free = any line in paid.pieces {
      covers(line, place) and not has_unresolved_failure(state, tunnel, line)
    }

    number_at(later.pieces, place)
      == if is_free { number_at(paid.pieces, place) } else { number_at(earlier.pieces, place) }
  }
}

// ## Proofs

proof fn free_lines_are_certified(
  state: State,
  tunnel: Str,
  paid: Coverage,
  free: Coverage,
  earlier: Coverage,
  later: Coverage,
) {
  require every line in free.pieces {
    paid.pieces.has(line) and not has_unresolved_failure(state, tunnel, line)
  }

  require every line in paid.pieces {
    free.pieces.has(line)
      or has_unresolved_failure(state, tunnel, line)
      or coverage.is_included(line, earlier)
  }

  require every place: Chainage {
    update = number_at(free.pieces, place)
    number_at(later.pieces, place)
      == if update == 0 { number_at(earlier.pieces, place) } else { update }
  }

  claim is_certified_unless_held(state, tunnel, paid, earlier, later)

  coverage.pieces_apply(paid)
  prove every place: Chainage {
    number_at(free.pieces, place) == 0 or any line in free.pieces { covers(line, place) }
  }
}
