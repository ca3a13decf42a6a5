// What a certificate would bill, if it were issued now.
import server/private_rows { Private }
import ./access { Viewer }
import ./billing { Figures, Retention }
import ./coverage { Coverage, Piece }
import ./omissions
import ./state { Certificate, Entries, Signature, State }
import ./statement { Line }
import ./units { Chainage }

// `certified` has the survey that each length would stand certified from afterward.
pub data Draft { figures: Figures, entries: Entries, certified: Coverage }

pub fn draft(
  state: State,
  viewer: Viewer,
  from: Chainage,
  to: Chainage,
  retention: Retention?,
) -> Draft {
  (paid, earlier) = (viewer.ledger(state).between(from, to), certified(state, viewer))

  // Most of the statement is already certified, and there it makes no difference what's held.
  free = paid.filter(piece => not earlier.includes(piece) and not is_held(state, viewer, piece))
  later = earlier.updated_by(free)
  entries = Entries {
    lines: priced(state, viewer, later.unlike(earlier)),
    taken_back: priced(state, viewer, earlier.unlike(later)),
    held: priced(state, viewer, paid.unlike(later)),
  }

  figures = last_figures(state, viewer).followed_by(entries.amount(), retention)
  Draft { figures, entries, certified: later }
}

// Stores a draft as the tunnel's next certificate, and returns its number.
pub fn record(edit state: State, viewer: Viewer, drafted: Draft, issued: Signature) -> Int {
  tunnel = viewer.tunnel()
  number = state.certificates.count_under(tunnel) + 1
  certificate = Certificate { figures: drafted.figures, issued }
  state.certificates.insert((tunnel, number), Private(tunnel, certificate))
  state.entries.insert((tunnel, number), Private(tunnel, drafted.entries))
  state.certified.put(tunnel, Private(tunnel, drafted.certified))
  number
}

fn certified(state: State, viewer: Viewer) -> Coverage {
  viewer.open(state.certified.get(viewer.tunnel()) else return Coverage())
}

fn last_figures(state: State, viewer: Viewer) -> Figures {
  last = state.certificates.get((viewer.tunnel(), state.certificates.count_under(viewer.tunnel())))
  viewer.open(last else return billing.nothing_yet).figures
}

fn is_held(state: State, viewer: Viewer, piece: Piece) -> Bool {
  failures = omissions.failures_on(state, viewer, piece)
  omissions.is_any_unresolved(state, viewer, piece.number, failures)
}

fn priced(state: State, viewer: Viewer, lengths: Coverage) -> List<Line> {
  lengths.pieces.map(piece => statement.line_for(state, viewer, piece))
}
