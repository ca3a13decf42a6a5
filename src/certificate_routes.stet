// A certificate bills what the statement has that the earlier certificates didn't.
import error
import format
import json { Json }
import server/http { Created, Reply, Request, Response, SignedIn }
import server/verbs { Verbs }
import ./access
import ./billing { Figures, Retention }
import ./certification { Draft }
import ./paging { Listing, Wanted, listing }
import ./ranges { check_range }
import ./state { database, Certificate, Entries, Signature }
import ./units { Chainage, Francs, first_chainage, last_chainage }

pub fn add_routes(edit router: http.Router<Text>) {
  router.read("GET /tunnels/:tunnel/certificates", list)
  router.read("GET /tunnels/:tunnel/certificates/draft", show_draft)
  router.read("GET /tunnels/:tunnel/certificates/:number", show)

  // Pricing 10,000 entries by the longest surveys takes most of the second that a change usually
  // gets.
  router.with(http.Options { cpu: 10s }, group => {
    group.write("POST /tunnels/:tunnel/certificates", issue)
  })
}

// A draft has neither `number` nor `issued`.
data Summary { number: Int?, issued: Signature?, figures: format.Flat<Figures> }
Summary is Json { writes_null = true }

fn summary(number: Int?, issued: Signature?, figures: Figures) -> Summary {
  Summary { number, issued, figures: format.Flat(figures) }
}

data Report is Json { summary: format.Flat<Summary>, entries: format.Flat<Entries> }

fn report(take head: Summary, take entries: Entries) -> Report {
  Report { summary: format.Flat(head), entries: format.Flat(entries) }
}

data WantedDraft is http.Query {
  from: Chainage = first_chainage,
  to: Chainage = last_chainage,
  retention: Retention?,
}

fn show_draft(
  caller: SignedIn<Text>,
  request: Request,
  tunnel: Str,
  wanted: WantedDraft,
) -> Report {
  database.read(request, state => {
    viewer = access.viewer(state, caller, tunnel)
    check_range(wanted.from, wanted.to)
    draft = certification.draft(state, viewer, wanted.from, wanted.to, wanted.retention)
    report(summary(none, none, draft.figures), draft.entries)
  })
}

data NewCertificate is Json {
  from: Chainage = first_chainage,
  to: Chainage = last_chainage,
  retention: Retention?,
  expected_due: Francs?,
}

fn issue(caller: SignedIn<Text>, request: Request, tunnel: Str, new: NewCertificate) -> Response {
  database.write(request, caller, (state, tx) => {
    viewer = access.writer(state, tx, tunnel, :certify)
    check_range(new.from, new.to)
    draft = certification.draft(state, viewer, new.from, new.to, new.retention)
    check_due(draft, new.expected_due)
    issued = access.signature(tx)
    number = certification.record(edit state, viewer, draft, issued)
    Created(report(summary(number, issued, draft.figures), draft.entries)).respond()
  })
}

fn check_due(draft: Draft, expected_due: Francs?) {
  due = draft.figures.due
  if draft.entries.lines.is_empty() and due == 0 {
    fail error.conflict("there's no length to bill, and nothing is due", code: "nothing_to_certify")
  }

  if expected_due is some(expected) and expected != due {
    fail error.conflict("the sum that's due is {due} francs", code: "due_differs")
  }
}

fn show(caller: SignedIn<Text>, request: Request, tunnel: Str, number: Int) -> Report {
  database.read(request, state => {
    viewer = access.viewer(state, caller, tunnel)
    certificate = viewer.open(error.found(state.certificates.get((tunnel, number))))
    entries = state.entries.get((tunnel, number)) else panic("they're saved with their certificate")
    report(summary(number, certificate.issued, certificate.figures), viewer.open(entries))
  })
}

fn list(caller: SignedIn<Text>, request: Request, tunnel: Str, wanted: Wanted) -> Listing<Summary> {
  database.read(request, state => {
    viewer = access.viewer(state, caller, tunnel)
    rows = state.certificates.all().under(tunnel)
    listing(rows.page<Summary>(wanted.cursor, wanted.limit, ((_, number), stored) => {
      Certificate { figures, issued } = viewer.open(stored)
      summary(number, issued, figures)
    }))
  })
}
