// The crew's measured sections. Each is assessed once, as it arrives, and never changes.
// Reassessing one makes another, with the same points.
import error
import format
import json { Json }
import server/http { Created, Reply, Request, Response, SignedIn }
import server/private_rows { Private }
import server/saved_state { Tx }
import server/verbs { Verbs }
import ./access { Viewer }
import ./assessment { Assessed, Assessment, Findings, Points, Unusable }
import ./layout { Terms }
import ./paging { Listing, PageSize, listing }
import ./state { database, Design, Measurement, Section, Side, Signature, State }
import ./units { Chainage, first_chainage, last_chainage }

pub fn add_routes(edit router: http.Router<Text>) {
  router.read("GET /tunnels/:tunnel/sections", list)
  router.read("GET /tunnels/:tunnel/sections/:id", show)
  router.with(http.Options { max_body: 1 << 20 }, group => {
    group.write("POST /tunnels/:tunnel/sections", submit)
    group.write("POST /tunnels/:tunnel/sections/:id/reassess", reassess)
  })
}

data Summary is Json { id: Text, passes: Bool, section: format.Flat<Section> }

fn summary(id: Str, section: Section) -> Summary {
  Summary { id, passes: section.faults.is_empty(), section: format.Flat(section) }
}

data Report is Json {
  summary: format.Flat<Summary>,
  findings: format.Flat<Findings>,
  points: Points,
}

fn report(id: Str, section: Section, measurement: Measurement) -> Report {
  Report {
    summary: format.Flat(summary(id, section)),
    findings: format.Flat(measurement.findings),
    points: measurement.points,
  }
}

data NewSection is Json { chainage: Chainage, side: Side = :after, points: Points }

fn submit(caller: SignedIn<Text>, request: Request, tunnel: Str, new: NewSection) -> Response {
  (terms, side) = database.read(request, state => {
    terms_at(state, access.viewer(state, caller, tunnel, :submit), new.chainage, new.side)
  })

  assessed = assess(request, terms, new.points)
  database.write(request, caller, (state, tx) => {
    viewer = access.writer(state, tx, tunnel, :submit)
    (section, measurement) = rows_for(state, tx, viewer, new.chainage, terms.design, side, assessed)
    save(edit state, tunnel, tx.new_id(), section, measurement)
  })
}

data Reassessment is Json { side: Side = :after }

fn reassess(
  caller: SignedIn<Text>,
  request: Request,
  tunnel: Str,
  id: Str,
  wanted: Reassessment,
) -> Response {
  ((terms, side), points) = database.read(request, state => {
    viewer = access.viewer(state, caller, tunnel, :submit)
    (source, measured) = find(state, viewer, id)
    (terms_at(state, viewer, source.chainage, wanted.side), measured.points)
  })

  assessed = assess(request, terms, points)
  database.write(request, caller, (state, tx) => {
    viewer = access.writer(state, tx, tunnel, :submit)
    (source, measured) = find(state, viewer, id)
    if measured.points != assessed.points { panic("a section's points never change") }

    // Refusing this any earlier would keep a retry from its first reply, if the design went back.
    if terms.design == source.design {
      fail error.conflict(
        "the section already has the outline and rock class that apply",
        code: "same_design",
      )
    }

    (judged, measurement) =
      rows_for(state, tx, viewer, source.chainage, terms.design, side, assessed)
    section = Section { ..judged, reassessed_from: id, original: source.sent_as(id) }
    save(edit state, tunnel, tx.new_id(), section, measurement)
  })
}

// Returns the terms for a section, and the side that it belongs to, if any.
//
// The design may move before the section is saved. That does no harm: the section names the terms
// that it was judged by, and a survey checks that they still apply. Its side has to come from the
// same read as they do.
fn terms_at(state: State, viewer: Viewer, chainage: Chainage, wanted: Side) -> (Terms, Side?) {
  design = layout.design_at(state, viewer, chainage, wanted)
    else fail error.conflict("no stretch has that chainage", code: "no_design")
  side = if layout.do_designs_meet(state, viewer, chainage) { wanted } else { none }
  (layout.terms(state, viewer, design), side)
}

fn assess(request: Request, terms: Terms, points: Points) -> Assessed {
  request.compute(() => {
    Assessed(terms.drawing, terms.class, points) catch unusable { fail refusal(unusable) }
  })
}

fn rows_for(
  state: State,
  tx: Tx,
  viewer: Viewer,
  chainage: Chainage,
  design: Design,
  side: Side?,
  assessed: Assessed,
) -> (Section, Measurement) {
  stored = layout.terms(state, viewer, design)  // A proof can't use the earlier read.
  Assessment { faults, areas, findings } = assessed.under(stored.drawing, stored.class)
  submitted = Signature { by: tx.user_id, at: tx.now }
  section = Section { chainage, design, faults, areas, submitted, side }
  (section, Measurement { points: assessed.points, findings })
}

fn save(
  edit state: State,
  tunnel: Str,
  id: Str,
  section: Section,
  measurement: Measurement,
) -> Response {
  state.sections.insert((tunnel, id), Private(tunnel, section))
  state.measurements.insert((tunnel, id), Private(tunnel, measurement))
  Created(report(id, section, measurement)).respond()
}

fn refusal(unusable: Unusable) -> error.Error {
  reason: error.Sentence = match unusable {
    :crosses_itself => "the points have to go once around the rock, in order, without crossing"
    :too_long => "the way around the points is over 500 m long"
  }

  error.bad_request(reason, code: "{unusable}")
}

fn find(state: State, viewer: Viewer, id: Str) -> (Section, Measurement) {
  key = (viewer.tunnel(), id)
  section = viewer.open(error.found(state.sections.get(key)))
  (section, viewer.open(state.measurements.get(key) else panic("it's saved with its section")))
}

fn show(caller: SignedIn<Text>, request: Request, tunnel: Str, id: Str) -> Report {
  database.read(request, state => {
    (section, measurement) = find(state, access.viewer(state, caller, tunnel), id)
    report(id, section, measurement)
  })
}

data Wanted is http.Query {
  from: Chainage = first_chainage,
  to: Chainage = last_chainage,
  cursor: Text = "",
  limit: PageSize = 50,
}

fn list(caller: SignedIn<Text>, request: Request, tunnel: Str, wanted: Wanted) -> Listing<Summary> {
  database.read(request, state => {
    viewer = access.viewer(state, caller, tunnel)
    rows = state.sections
      .all_by(it => it.chainage)
      .under(tunnel)
      .from((tunnel, wanted.from.units))
      .through((tunnel, wanted.to.units))
    listing(rows.page<Summary>(wanted.cursor, wanted.limit, ((_, id), stored) => {
      summary(id, viewer.open(stored))
    }))
  })
}
