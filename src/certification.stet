// What a certificate would bill, if it were issued now.
import ./access { Viewer }
import ./billing { Figures, Retention }
import ./coverage { Coverage }
import ./state { Entries, State }
import ./statement { Line }
import ./units { Chainage }

// `certified` has the survey that each length would stand certified from afterward.
pub data Draft { figures: Figures, entries: Entries, certified: Coverage }

pub fn draft(
  state: State,
  viewer: Viewer,
  from: Chainage,
  to: Chainage,
  retention: Retention?,
) -> Draft {
  (paid, earlier) = (viewer.ledger(state).between(from, to), certified(state, viewer))
  later = earlier.updated_by(paid)
  entries = Entries {
    lines: priced(state, viewer, later.unlike(earlier)),
    taken_back: priced(state, viewer, earlier.unlike(later)),
    held: [],
  }

  figures = last_figures(state, viewer).followed_by(entries.amount(), retention)
  Draft { figures, entries, certified: later }
}

fn certified(state: State, viewer: Viewer) -> Coverage {
  viewer.open(state.certified.get(viewer.tunnel()) else return Coverage())
}

fn last_figures(state: State, viewer: Viewer) -> Figures {
  last = state.certificates.get((viewer.tunnel(), state.certificates.count_under(viewer.tunnel())))
  viewer.open(last else return billing.nothing_yet).figures
}

fn priced(state: State, viewer: Viewer, lengths: Coverage) -> List<Line> {
  lengths.pieces.map(piece => statement.line_for(state, viewer, piece))
}
