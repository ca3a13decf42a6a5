// The crew's measured sections. Each is assessed once, as it arrives, and never changes.
// Reassessing one makes another, with the same points.
import error
import format
import json { Json }
import server/http { Created, Reply, Request, Response, SignedIn }
import server/private_rows { Private }
import server/saved_state { Tx }
import server/verbs { Verbs }
import ./access { Viewer }
import ./assessment { Assessed, Assessment, Findings, Points, Unusable }
import ./layout { Placement }
import ./paging { Listing, PageSize, listing }
import ./state { database, Measurement, Section, Side, Signature, State }
import ./units { Chainage, first_chainage, last_chainage }

pub fn add_routes(edit router: http.Router<Text>) {
  router.read("GET /tunnels/:tunnel/sections", list)
  router.read("GET /tunnels/:tunnel/sections/:id", show)
  router.with(http.Options { max_body: 1 << 20 }, group => {
    group.write("POST /tunnels/:tunnel/sections", submit)
    group.write("POST /tunnels/:tunnel/sections/:id/reassess", reassess)
  })
}

data Summary is Json { id: Text, passes: Bool, section: format.Flat<Section> }

fn summary(id: Str, section: Section) -> Summary {
  Summary { id, passes: section.faults.is_empty(), section: format.Flat(section) }
}

data Report is Json {
  summary: format.Flat<Summary>,
  findings: format.Flat<Findings>,
  points: Points,
}

fn report(id: Str, section: Section, measurement: Measurement) -> Report {
  Report {
    summary: format.Flat(summary(id, section)),
    findings: format.Flat(measurement.findings),
    points: measurement.points,
  }
}

data NewSection { chainage: Chainage, asked_side: Side = :after, points: Points }
NewSection is Json { asked_side as "side" }

fn submit(caller: SignedIn<Text>, request: Request, tunnel: Str, new: NewSection) -> Response {
  placement = database.read(request, state => {
    place(state, access.viewer(state, caller, tunnel, :submit), new.chainage, new.asked_side)
  })

  judged = judge(request, placement, new.points)
  database.write(request, caller, (state, tx) => {
    viewer = access.writer(state, tx, tunnel, :submit)
    save(edit state, edit tx, viewer, judged)
  })
}

data Reassessment { asked_side: Side = :after }
Reassessment is Json { asked_side as "side" }

fn reassess(
  caller: SignedIn<Text>,
  request: Request,
  tunnel: Str,
  id: Str,
  wanted: Reassessment,
) -> Response {
  (placement, points) = database.read(request, state => {
    viewer = access.viewer(state, caller, tunnel, :submit)
    (source, measured) = find(state, viewer, id)
    (place(state, viewer, source.chainage, wanted.asked_side), measured.points)
  })

  judged = judge(request, placement, points)
  database.write(request, caller, (state, tx) => {
    viewer = access.writer(state, tx, tunnel, :submit)
    (source, measured) = find(state, viewer, id)
    if source.chainage != judged.placement.chainage or measured.points != judged.assessed.points {
      panic("a section never changes")  // A proof doesn't know that the two reads agree.
    }

    // Refusing this any earlier would keep a retry from its first reply, if the design went back.
    if judged.placement.terms.design == source.design {
      fail error.conflict(
        "the section already has the outline and rock class that apply",
        code: "same_design",
      )
    }

    save(edit state, edit tx, viewer, judged, Source { id, sent_as: source.sent_as(id) })
  })
}

fn place(state: State, viewer: Viewer, chainage: Chainage, asked_side: Side) -> Placement {
  layout.placement(state, viewer, chainage, asked_side)
    else fail error.conflict("no stretch has that chainage", code: "no_design")
}

// A section that's ready to be saved. The design may move before then, but that does no harm: the
// section names the terms that it was judged by, and a survey checks that they still apply. Its
// side has to come from the same read as they do.
data Judged { placement: Placement, assessed: Assessed }

fn judge(request: Request, take placement: Placement, points: Points) -> Judged {
  terms = placement.terms
  assessed = request.compute(() => {
    Assessed(terms.drawing, terms.class, points) catch unusable { fail refusal(unusable) }
  })

  Judged { placement, assessed }
}

// The section that a reassessed one is made from.
data Source { id: Text, sent_as: Text }

fn save(
  edit state: State,
  edit tx: Tx,
  viewer: Viewer,
  judged: Judged,
  source: Source? = none,
) -> Response {
  Placement { chainage, terms, side } = judged.placement
  stored = layout.terms(state, viewer, terms.design)  // A proof can't use the earlier read.
  Assessment { faults, areas, findings } = judged.assessed.under(stored.drawing, stored.class)
  measurement = Measurement { points: judged.assessed.points, findings }
  section = Section {
    chainage,
    design: terms.design,
    faults,
    areas,
    submitted: access.signature(tx),
    reassessed_from: source?.id,
    original: source?.sent_as,
    side,
  }

  (tunnel, id) = (viewer.tunnel(), tx.new_id())
  state.sections.insert((tunnel, id), Private(tunnel, section))
  state.measurements.insert((tunnel, id), Private(tunnel, measurement))
  Created(report(id, section, measurement)).respond()
}

fn refusal(unusable: Unusable) -> error.Error {
  reason: error.Sentence = match unusable {
    :crosses_itself => "the points have to go once around the rock, in order, without crossing"
    :too_long => "the way around the points is over 500 m long"
  }

  error.bad_request(reason, code: "{unusable}")
}

fn find(state: State, viewer: Viewer, id: Str) -> (Section, Measurement) {
  key = (viewer.tunnel(), id)
  section = viewer.open(error.found(state.sections.get(key)))
  (section, viewer.open(state.measurements.get(key) else panic("it's saved with its section")))
}

fn show(caller: SignedIn<Text>, request: Request, tunnel: Str, id: Str) -> Report {
  database.read(request, state => {
    (section, measurement) = find(state, access.viewer(state, caller, tunnel), id)
    report(id, section, measurement)
  })
}

data Wanted is http.Query {
  from: Chainage = first_chainage,
  to: Chainage = last_chainage,
  cursor: Text = "",
  limit: PageSize = 50,
}

fn list(caller: SignedIn<Text>, request: Request, tunnel: Str, wanted: Wanted) -> Listing<Summary> {
  database.read(request, state => {
    viewer = access.viewer(state, caller, tunnel)
    rows = state.sections
      .all_by(it => it.chainage)
      .under(tunnel)
      .from((tunnel, wanted.from.units))
      .through((tunnel, wanted.to.units))
    listing(rows.page<Summary>(wanted.cursor, wanted.limit, ((_, id), stored) => {
      summary(id, viewer.open(stored))
    }))
  })
}
