// What a certificate would bill, if it were issued now.
import server/private_rows { Private }
import ./access { Viewer }
import ./billing { Figures, Retention }
import ./books
import ./coverage { Coverage, Piece, covers, number_at }
import ./invariants
import ./omissions
import ./state { Certificate, Entries, Signature, State }
import ./statement
import ./units { Chainage }

// `certified` has the survey that each length would stand certified from afterward.
pub data Draft { figures: Figures, entries: Entries, certified: Coverage }

pub fn draft(
  state: State,
  viewer: Viewer,
  from: Chainage,
  to: Chainage,
  retention: Retention?,
) -> Draft {
  spec stated = viewer.ledger(state).between(from, to)
  spec standing = books.coverage_of(state.certified, viewer.tunnel())
  claim is_certified_unless_held(state, viewer.tunnel(), stated, standing, result.certified)
  claim books.list_changes(result.entries, standing, result.certified)
  claim statement.follow(result.entries.held, stated.unlike(result.certified))
  claim every line in result.entries.lines + result.entries.taken_back + result.entries.held {
    statement.is_priced_by_its_survey(state, viewer.tunnel(), line)
  }

  claim books.is_change(result.entries, standing, result.certified)
  claim result.figures
    == last_figures(state, viewer).followed_by(result.entries.amount(), retention)

  (paid, earlier) = (viewer.ledger(state).between(from, to), certified(state, viewer))
  later = certified_unless_held(state, viewer, paid, earlier)
  (added, removed) = (later.unlike(earlier), earlier.unlike(later))
  entries = Entries {
    lines: statement.lines_for(state, viewer, added),
    taken_back: statement.lines_for(state, viewer, removed),
    held: statement.lines_for(state, viewer, paid.unlike(later)),
  }

  proof books.differences_are_change(entries, earlier, later, added, removed)
  figures = last_figures(state, viewer).followed_by(entries.amount(), retention)
  Draft { figures, entries, certified: later }
}

// Stores a draft as the tunnel's next certificate, and returns its number.
pub fn record(edit state: State, viewer: Viewer, drafted: Draft, issued: Signature) -> Int {
  spec standing = books.coverage_of((old state).certified, viewer.tunnel())
  proved require books.list_changes(drafted.entries, standing, drafted.certified)
  proved require books.is_change(drafted.entries, standing, drafted.certified)
  claim books.list_changes(
    drafted.entries,
    standing,
    books.coverage_of(state.certified, viewer.tunnel()),
  )
  claim if invariants.hold(old state) { invariants.hold(state) }

  tunnel = viewer.tunnel()
  number = state.certificates.count_under(tunnel) + 1
  certificate = Certificate { figures: drafted.figures, issued }
  state.certificates.insert((tunnel, number), Private(tunnel, certificate))
  state.entries.insert((tunnel, number), Private(tunnel, drafted.entries))
  state.certified.put(tunnel, Private(tunnel, drafted.certified))

  prove books.adds_one(old state, state, tunnel, number)
  prove if invariants.hold(old state) {
    books.is_billed_once(state.certificates, state.entries, state.certified)
  } by {
    books.issuing_bills_once(old state, state, tunnel, number, drafted.entries)
  }

  number
}

fn certified(state: State, viewer: Viewer) -> Coverage {
  claim result == books.coverage_of(state.certified, viewer.tunnel())

  viewer.open(state.certified.get(viewer.tunnel()) else return Coverage())
}

fn last_figures(state: State, viewer: Viewer) -> Figures {
  last = state.certificates.get((viewer.tunnel(), state.certificates.count_under(viewer.tunnel())))
  viewer.open(last else return billing.nothing_yet).figures
}

fn certified_unless_held(
  state: State,
  viewer: Viewer,
  paid: Coverage,
  earlier: Coverage,
) -> Coverage {
  claim is_certified_unless_held(state, viewer.tunnel(), paid, earlier, result)

  // Most of the statement is already certified, and there it makes no difference what's held.
  free = paid.filter(piece => not earlier.includes(piece) and not is_held(state, viewer, piece))
  later = earlier.updated_by(free)
  proof free_lines_are_certified(state, viewer.tunnel(), paid, free, earlier, later)
  later
}

fn is_held(state: State, viewer: Viewer, piece: Piece) -> Bool {
  claim result == has_failure(state, viewer.tunnel(), piece)

  failures = omissions.failures_on(state, viewer, piece)
  omissions.is_any_unresolved(state, viewer, piece.number, failures)
}

// ## What the claims mean

// Whether any of its survey's unresolved failures lies on a line of the statement.
spec fn has_failure(state: State, tunnel: Str, line: Piece) -> Bool {
  opaque
  survey = invariants.opened(state.surveys.row((tunnel, line.number))) else return false
  any id: Text {
    omissions.is_failure_on(state, tunnel, line, id)
      and omissions.is_unresolved_failure(state, tunnel, survey, id)
  }
}

// Whether each of the `paid` lines that isn't held becomes certified, and nothing else changes.
spec fn is_certified_unless_held(
  state: State,
  tunnel: Str,
  paid: Coverage,
  earlier: Coverage,
  later: Coverage,
) -> Bool {
  opaque
  every place: Chainage {
    is_free = any line in paid.pieces {
      covers(line, place) and not has_failure(state, tunnel, line)
    }

    number_at(later.pieces, place)
      == if is_free { number_at(paid.pieces, place) } else { number_at(earlier.pieces, place) }
  }
}

// ## Proofs

proof fn free_lines_are_certified(
  state: State,
  tunnel: Str,
  paid: Coverage,
  free: Coverage,
  earlier: Coverage,
  later: Coverage,
) {
  require every line in free.pieces {
    paid.pieces.has(line) and not has_failure(state, tunnel, line)
  }

  require every line in paid.pieces {
    free.pieces.has(line) or has_failure(state, tunnel, line) or coverage.is_included(line, earlier)
  }

  require every place: Chainage {
    update = number_at(free.pieces, place)
    number_at(later.pieces, place)
      == if update == 0 { number_at(earlier.pieces, place) } else { update }
  }

  claim is_certified_unless_held(state, tunnel, paid, earlier, later)

  coverage.pieces_apply(paid)
  coverage.pieces_apply(free)
  prove every place: Chainage {
    number_at(free.pieces, place) == 0 or any line in free.pieces { covers(line, place) }
  } by {
    coverage.has_piece(free, place)
  }
}
