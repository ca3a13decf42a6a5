// The crew's measured sections. Each is assessed once, as it arrives, and never changes.
import error
import format
import json { Json }
import server/http { Created, Reply, Request, Response, SignedIn }
import server/private_rows { Private }
import server/verbs { Verbs }
import ./access
import ./assessment { Assessed, Assessment, Findings, Points, Unusable }
import ./layout { Side }
import ./paging { Listing, PageSize, listing }
import ./state { database, Measurement, Section, Signature }
import ./units { Chainage, first_chainage, last_chainage }

pub fn add_routes(edit router: http.Router<Text>) {
  router.read("GET /tunnels/:tunnel/sections", list)
  router.read("GET /tunnels/:tunnel/sections/:id", show)
  router.with(http.Options { max_body: 1 << 20 }, group => {
    group.write("POST /tunnels/:tunnel/sections", submit)
  })
}

data Summary is Json { id: Text, passes: Bool, section: format.Flat<Section> }

fn summary(id: Str, section: Section) -> Summary {
  Summary { id, passes: section.faults.is_empty(), section: format.Flat(section) }
}

data Report is Json {
  summary: format.Flat<Summary>,
  findings: format.Flat<Findings>,
  points: Points,
}

fn report(id: Str, section: Section, measurement: Measurement) -> Report {
  Report {
    summary: format.Flat(summary(id, section)),
    findings: format.Flat(measurement.findings),
    points: measurement.points,
  }
}

data NewSection is Json { chainage: Chainage, side: Side = :after, points: Points }

fn submit(caller: SignedIn<Text>, request: Request, tunnel: Str, new: NewSection) -> Response {
  // The design may move before the section is saved. That does no harm: the section names the terms
  // that it was judged by, and a survey checks that they still apply.
  terms = database.read(request, state => {
    viewer = access.viewer(state, caller, tunnel, :submit)
    design = layout.design_at(state, viewer, new.chainage, new.side)
      else fail error.conflict("no stretch has that chainage", code: "no_design")
    layout.terms(state, viewer, design)
  })

  assessed = request.compute(() => {
    Assessed(terms.drawing, terms.class, new.points) catch unusable { fail refusal(unusable) }
  })

  database.write(request, caller, (state, tx) => {
    viewer = access.writer(state, tx, tunnel, :submit)
    stored = layout.terms(state, viewer, terms.design)  // A proof can't use the earlier read.
    Assessment { faults, areas, findings } = assessed.under(stored.drawing, stored.class)
    id = tx.new_id()
    submitted = Signature { by: tx.user_id, at: tx.now }
    section = Section { chainage: new.chainage, design: terms.design, faults, areas, submitted }
    measurement = Measurement { points: assessed.points, findings }
    state.sections.insert((tunnel, id), Private(tunnel, section))
    state.measurements.insert((tunnel, id), Private(tunnel, measurement))
    Created(report(id, section, measurement)).respond()
  })
}

fn refusal(unusable: Unusable) -> error.Error {
  reason: error.Sentence = match unusable {
    :crosses_itself => "the points have to go once around the rock, in order, without crossing"
    :too_long => "the way around the points is over 500 m long"
  }

  error.bad_request(reason, code: "{unusable}")
}

fn show(caller: SignedIn<Text>, request: Request, tunnel: Str, id: Str) -> Report {
  database.read(request, state => {
    viewer = access.viewer(state, caller, tunnel)
    section = viewer.open(error.found(state.sections.get((tunnel, id))))
    measurement = state.measurements.get((tunnel, id)) else panic("it's saved with its section")
    report(id, section, viewer.open(measurement))
  })
}

data Wanted is http.Query {
  from: Chainage = first_chainage,
  to: Chainage = last_chainage,
  cursor: Text = "",
  limit: PageSize = 50,
}

fn list(caller: SignedIn<Text>, request: Request, tunnel: Str, wanted: Wanted) -> Listing<Summary> {
  database.read(request, state => {
    viewer = access.viewer(state, caller, tunnel)
    rows = state.sections
      .all_by(it => it.chainage)
      .under(tunnel)
      .from((tunnel, wanted.from.units))
      .through((tunnel, wanted.to.units))
    listing(rows.page<Summary>(wanted.cursor, wanted.limit, ((_, id), stored) => {
      summary(id, viewer.open(stored))
    }))
  })
}
