// A survey is a run of sections that the crew puts forward for acceptance.
import error
import format
import json { Json }
import server/http { Created, Reply, Request, Response, SignedIn }
import server/verbs { Verbs }
import ./access { Viewer }
import ./changes
import ./layout
import ./omissions
import ./paging { Listing, Wanted, listing }
import ./pricing { Estimate, Stations }
import ./rock_class { Price }
import ./state { database, Design, Signature, State, Survey }
import ./surveying { SectionIds }

pub fn add_routes(edit router: http.Router<Text>) {
  router.write("POST /tunnels/:tunnel/surveys", submit)
  router.read("GET /tunnels/:tunnel/surveys", list)
  router.read("GET /tunnels/:tunnel/surveys/:number", show)
  router.write("POST /tunnels/:tunnel/surveys/:number/accept", accept)
}

data Summary {
  number: Int,
  design: Design,
  price: Price,
  whole: format.Flat<Estimate>,
  failing_sections: List<Text>,
  submitted: Signature,
  accepted: Signature?,
}

Summary is Json { writes_null = true }

fn summary(state: State, viewer: Viewer, number: Int, survey: Survey) -> Summary {
  Survey { design, price, stations, failing_sections, submitted } = survey
  whole = format.Flat(pricing.estimate(stations, price, survey.from(), survey.to()))
  accepted = state.acceptances.get((viewer.tunnel(), number)).map(stored => viewer.open(stored))
  Summary { number, design, price, whole, failing_sections, submitted, accepted }
}

data Report {
  summary: format.Flat<Summary>,
  unresolved_failures: List<Text>,
  dropped_sections: List<Text>,
  stations: Stations,
  spans: List<Estimate>,
}

Report is Json

fn report(state: State, viewer: Viewer, number: Int, survey: Survey) -> Report {
  stations = survey.stations
  spans = List.filled_by(stations.size - 1, i => {
    pricing.estimate(stations, survey.price, stations[i].chainage, stations[i + 1].chainage)
  })

  Report {
    summary: format.Flat(summary(state, viewer, number, survey)),
    unresolved_failures: omissions.unresolved_failures(state, viewer, survey).map(it => it.section),
    dropped_sections: omissions.dropped_sections(state, viewer, number, survey)
      .map(it => it.section),
    stations,
    spans,
  }
}

data NewSurvey is Json { sections: SectionIds }

fn submit(caller: SignedIn<Text>, request: Request, tunnel: Str, new: NewSurvey) -> Response {
  database.write(request, caller, (state, tx) => {
    viewer = access.writer(state, tx, tunnel, :submit)
    survey = surveying.survey_of(state, viewer, new.sections, access.signature(tx))
    check_design(state, viewer, survey)
    number = surveying.record_survey(edit state, tunnel, survey)
    Created(report(state, viewer, number, survey)).respond()
  })
}

// Otherwise part of the survey would be judged and priced by terms that don't apply there.
fn check_design(state: State, viewer: Viewer, survey: Survey) {
  claim if succeeds { changes.is_design_current(state, viewer.tunnel(), survey) }

  if not layout.applies_throughout(state, viewer, survey.design, survey.from(), survey.to()) {
    fail error.conflict(
      "the sections' outline and rock class don't apply all the way between them",
      code: "design_differs",
    )
  }
}

fn check_failures(state: State, viewer: Viewer, survey: Survey) {
  claim succeeds == every id: Text {
    not omissions.is_unresolved_failure(state, viewer.tunnel(), survey, id)
  }

  if omissions.unresolved_failures(state, viewer, survey).first() is some(failure) {
    fail error.conflict(
      "a section at {failure.chainage} m failed, and the survey doesn't measure it again",
      code: "unresolved_failures",
    )
  }
}

fn check_paid_sections(state: State, viewer: Viewer, number: Int, survey: Survey) {
  claim if succeeds {
    omissions.drops_nothing(state, viewer.tunnel(), number, survey)
  }

  if omissions.dropped_sections(state, viewer, number, survey).first() is some(dropped) {
    fail error.conflict(
      "the survey drops a paid section at {dropped.chainage} m, and has no newer one in its place",
      code: "dropped_sections",
    )
  }
}

fn accept(caller: SignedIn<Text>, request: Request, tunnel: Str, number: Int) -> Response {
  database.write(request, caller, (state, tx) => {
    viewer = access.writer(state, tx, tunnel, :accept)
    survey = viewer.open(error.found(state.surveys.get((tunnel, number))))
    if state.acceptances.has((tunnel, number)) {
      fail error.conflict("the survey is already accepted", code: "already_accepted")
    }

    if not survey.failing_sections.is_empty() {
      fail error.conflict("some of the survey's sections don't pass", code: "failing_sections")
    }

    check_design(state, viewer, survey)  // It may have moved since the survey was submitted.
    check_failures(state, viewer, survey)
    check_paid_sections(state, viewer, number, survey)
    surveying.record_acceptance(edit state, viewer, number, survey, access.signature(tx))

    http.json_of(200, summary(state, viewer, number, survey))
  })
}

fn show(caller: SignedIn<Text>, request: Request, tunnel: Str, number: Int) -> Report {
  database.read(request, state => {
    viewer = access.viewer(state, caller, tunnel)
    report(state, viewer, number, viewer.open(error.found(state.surveys.get((tunnel, number)))))
  })
}

fn list(caller: SignedIn<Text>, request: Request, tunnel: Str, wanted: Wanted) -> Listing<Summary> {
  database.read(request, state => {
    viewer = access.viewer(state, caller, tunnel)
    rows = state.surveys.all().under(tunnel)
    listing(rows.page<Summary>(wanted.cursor, wanted.limit, ((_, number), stored) => {
      summary(state, viewer, number, viewer.open(stored))
    }))
  })
}
