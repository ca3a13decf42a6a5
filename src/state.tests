// These tests break each rule in `State.rules` on purpose. The routes never do, so nothing else
// would notice if a rule were weakened or removed.

import format
import ./assessment { WideGap, Zone }
import ./samples { by_eva, pay }
import ./shapes { at, circle, measured, paying, rectangle, sound_rock }
import ./units { Metres }

// Of its surveys, 1 could be accepted, 2 has a failing section, and 3 is accepted.
fn sample_state() -> State {
  var state = samples.staffed()
  add_tunnel(edit state, "t")
  add_outline(edit state, "round", 5000)
  state.rock_classes.put(("t", "III"), Private("t", sound_rock()))
  add_section(edit state, "start", [], chainage: 0)
  add_section(edit state, "middle", [], chainage: 5)
  add_section(edit state, "tight", [:rock_intrudes])
  add_section(edit state, "clear", [])
  add_survey(edit state, 1, "clear")
  add_survey(edit state, 2, "tight")
  add_survey(edit state, 3, "middle")
  accept(edit state, 3, to: 5)
  state
}

fn add_tunnel(edit state: State, id: Str) {
  state.tunnels.put(id, Private(id, Tunnel { name: "Albula" }))
}

fn add_outline(edit state: State, name: Str, radius: Int) {
  state.outlines.put(("t", name), Private("t", circle(radius)))
}

fn add_section(edit state: State, id: Str, faults: [Fault], chainage: Chainage = 10) {
  var measurement = clear_measurement()
  if faults.has(:rock_intrudes) { measurement.findings.offsets[0] = -1 }
  state.sections.put(("t", id), Private("t", samples.section(chainage, faults)))
  state.measurements.put(("t", id), Private("t", measurement))
}

fn clear_measurement() -> Measurement {
  points = measured(rectangle(-5000, -5000, 5000, 5000), 1000)
  offsets = List.filled(points.size, Metres(0))
  findings = Findings { wide_gaps: [], rock_to_remove: [], over_excavated: [], offsets }
  Measurement { points, findings }
}

// From 0 to the section `end`.
fn survey_to(end: Str) -> Survey {
  last = samples.station(end, if end == "middle" { 5 } else { 10 })
  var survey = samples.survey([samples.station("start", 0), last])
  if end == "tight" { survey.failing_sections = ["tight"] }
  survey
}

fn add_survey(edit state: State, number: Int, end: Str) {
  state.surveys.put(("t", number), Private("t", survey_to(end)))
}

fn accept(edit state: State, number: Number, to: Chainage = 10) {
  sign_off(edit state, number)
  pay(edit state, Piece { from: 0, to, number })
}

fn sign_off(edit state: State, number: Int) {
  state.acceptances.put(("t", number), Private("t", Signature { by: "eva", at: Moment.epoch() }))
}

// Returns the first rule that `user_id` would break by making this edit to the sample. The tests
// name it, so that one rule can't hide the loss of another.
fn broken_by(user_id: Str, make_edit: fn(edit State)) -> Text? {
  broken_from(sample_state(), user_id, make_edit)
}

fn broken_from(before: State, user_id: Str, make_edit: fn(edit State)) -> Text? {
  role = if user_id == "admin" { admin_role } else { 0 }
  var after = copy before, tx = saved_state.fake_tx(user_id, Moment.epoch(), role)
  make_edit(edit after)
  saved_state.run_rules(before, after, edit tx)
  tx.broken_rule.map(broken => "{broken.text()}")
}

test "only an admin creates a tunnel, and it then stays" {
  rule = "only an admin creates a tunnel, and it then stays"
  expect broken_by("admin", state => add_tunnel(edit state, "u")) is none
  expect broken_by("eva", state => add_tunnel(edit state, "u")) == rule
  expect broken_by("admin", state => state.tunnels.remove("t")) == rule
}

test "only its engineers change a tunnel's team" {
  rule = "only its engineers change a tunnel's team"
  expect broken_by("eva", state => state.roles.put(("t", "cla"), :engineer)) is none
  expect broken_by(each("cla", "admin"), state => state.roles.put(("t", "cla"), :engineer)) == rule
}

test "a tunnel has an engineer" {
  rule = "A tunnel needs an engineer."
  expect broken_by("eva", state => state.roles.remove(("t", "eva"))) == rule
  expect broken_by("eva", state => state.roles.put(("t", "eva"), :crew)) == rule
}

const design_rule = "only an engineer adds to the design, and nobody rewrites it"

test "only an engineer adds to the design, and nobody rewrites it" {
  expect broken_by("eva", state => add_outline(edit state, "wide", 6000)) is none
  expect broken_by("cla", state => add_outline(edit state, "wide", 6000)) == design_rule
  expect broken_by("eva", state => add_outline(edit state, "round", 6000)) == design_rule
  expect broken_by("eva", state => state.rock_classes.remove(("t", "III"))) == design_rule
  expect broken_by("eva", state => state.outlines.put(("t", "wide"), Private("u", circle(9))))
    == design_rule
}

test "only an engineer moves the design" {
  stretch = Private("t", samples.design)
  expect broken_by("eva", state => state.stretches.put(("t", 1), stretch)) is none
  expect broken_by("cla", state => state.stretches.put(("t", 1), stretch)) == design_rule
  expect broken_by("eva", state => state.layouts.put("t", Private("t", Coverage()))) is none
  expect broken_by("cla", state => state.layouts.put("t", Private("t", Coverage()))) == design_rule
}

fn add_class(edit state: State, name: Str, underbreak_tolerance: Metres) {
  state.rock_classes.put(("t", name), Private("t", RockClass {
    ..sound_rock(),
    underbreak_tolerance,
  }))
}

test "a new rock class tolerates at most 0.1 m of rock" {
  expect broken_by("eva", state => add_class(edit state, "IV", 0.1)) is none
  expect broken_by("eva", state => add_class(edit state, "IV", 0.101))
    == "a new rock class tolerates at most 0.1 m of rock"
}

test "a stored rock class that tolerates more stays usable" {
  var before = sample_state()
  add_class(edit before, "III", 2)
  expect broken_from(before, "eva", state => add_class(edit state, "IV", 0.1)) is none
  expect broken_from(before, "cla", state => add_survey(edit state, 4, "clear")) is none
  expect broken_from(before, "eva", state => accept(edit state, 1)) is none
}

test "only the crew submits, and nobody rewrites it" {
  rule = "only the crew submits, and nobody rewrites it"
  expect broken_by("cla", state => add_section(edit state, "new", [])) is none
  expect broken_by("eva", state => add_section(edit state, "new", [])) == rule
  expect broken_by("cla", state => add_section(edit state, "tight", [])) == rule
  expect broken_by("cla", state => state.measurements.remove(("t", "tight"))) == rule
  expect broken_by("cla", state => add_survey(edit state, 4, "clear")) is none
  expect broken_by("eva", state => add_survey(edit state, 4, "clear")) == rule
  expect broken_by("cla", state => add_survey(edit state, 1, "tight")) == rule
}

fn broken_by_section(faults: [Fault], alter: fn(edit Measurement)) -> Text? {
  var measurement = clear_measurement()
  alter(edit measurement)
  broken_by("cla", state => {
    add_section(edit state, "new", faults)
    state.measurements.put(("t", "new"), Private("t", measurement))
  })
}

fn skip_point(edit measurement: Measurement) {
  _ = measurement.points.pop()
  _ = measurement.findings.offsets.pop()
}

fn report_gap(edit measurement: Measurement) {
  skip_point(edit measurement)
  measurement.findings.wide_gaps = [WideGap { from: at(-5000, -3000), to: at(-5000, -5000) }]
}

const faults_rule = "a section's faults fit its points and findings"

test "a section's faults fit its gaps" {
  expect broken_by_section([:gap_too_wide], report_gap) is none
  expect broken_by_section([], report_gap) == faults_rule
  expect broken_by_section([], skip_point) == faults_rule
  expect broken_by_section([:gap_too_wide], _ => {}) == faults_rule
}

test "a section's faults fit the rock that was found" {
  zone = Zone { from: at(0, 0), to: at(0, 0), worst: at(0, 0), depth: 5 }
  expect broken_by_section([:rock_intrudes], it => it.findings.rock_to_remove = [zone]) is none
  expect broken_by_section([], it => it.findings.rock_to_remove = [zone]) == faults_rule
  expect broken_by_section([:rock_intrudes], _ => {}) == faults_rule
  expect broken_by_section([], it => it.findings.offsets[3] = -0.02) is none
  expect broken_by_section([], it => it.findings.offsets[3] = -0.021) == faults_rule
  expect broken_by_section([], it => it.findings.offsets = []) == faults_rule
}

test "a section and its measurement are saved together" {
  lone = Private("t", clear_measurement())
  expect broken_by("cla", state => state.measurements.put(("t", "new"), lone)) == faults_rule
  expect broken_by("cla", state => {
    add_section(edit state, "new", [])
    state.measurements.remove(("t", "new"))
  }) == faults_rule
}

// Stores the points of `source`, which were sent as "clear", as a section under another outline.
fn reassess(edit state: State, source: Str, id: Str, falsify: fn(edit Section)) {
  var section = unsealed(state.sections.get(("t", source))) else panic("the sample has it")
  section.design.outline = id
  section.reassessed_from = source
  section.original = "clear"
  falsify(edit section)
  state.sections.put(("t", id), Private("t", section))
  state.measurements.put(("t", id), Private("t", clear_measurement()))
}

fn broken_by_reassessment(source: Str, falsify: fn(edit Section)) -> Text? {
  var before = sample_state()
  reassess(edit before, "clear", "second", _ => {})
  broken_from(before, "cla", state => reassess(edit state, source, "third", falsify))
}

test "a reassessed section has its source's chainage and points, and another design" {
  rule = "a reassessed section has its source's chainage and points, and another design"
  expect broken_by_reassessment(each("clear", "second"), _ => {}) is none
  expect broken_by_reassessment("clear", it => it.chainage = 10.001) == rule
  expect broken_by_reassessment("clear", it => it.design.outline = "round") == rule
  expect broken_by_reassessment("clear", it => it.reassessed_from = "missing") == rule
  expect broken_by_reassessment("clear", it => it.reassessed_from = none) == rule
  expect broken_by_reassessment("clear", it => it.original = none) == rule
  expect broken_by_reassessment("second", it => it.original = "second") == rule

  var other = clear_measurement()
  other.points.reverse()
  expect broken_by("cla", state => {
    reassess(edit state, "clear", "second", _ => {})
    state.measurements.put(("t", "second"), Private("t", other))
  }) == rule
}

fn broken_by_survey(end: Str, falsify: fn(edit Survey)) -> Text? {
  var survey = survey_to(end)
  falsify(edit survey)
  broken_by("cla", state => state.surveys.put(("t", 4), Private("t", survey)))
}

test "a survey has its sections' figures and its rock class's price" {
  rule = "a survey has its sections' figures and its rock class's price"
  expect broken_by_survey(each("clear", "tight"), _ => {}) is none
  expect broken_by_survey("missing", _ => {}) == rule
  expect broken_by_survey("clear", survey => survey.price = 200.01) == rule
  expect broken_by_survey("clear", survey => survey.design.outline = "wide") == rule
  expect broken_by_survey("clear", survey => survey.design.rock_class = "IV") == rule
  expect broken_by_survey("clear", survey => survey.stations[1].chainage = 10.001) == rule
  expect broken_by_survey("clear", survey => survey.stations[0].areas = paying(1.001)) == rule
  expect broken_by_survey("clear", survey => survey.stations[1].original = "start") == rule
  expect broken_by_survey("tight", survey => survey.failing_sections = []) == rule
  expect broken_by_survey("clear", survey => survey.failing_sections = ["clear"]) == rule
  expect broken_by_survey("clear", survey => survey.failing_sections = ["tight"]) == rule
}

test "surveys are numbered in order" {
  number = each(-1, 0, 5)
  expect broken_by("cla", state => add_survey(edit state, number, "clear"))
    == "surveys are numbered in order"
}

test "only an engineer accepts, and that's final" {
  rule = "only an engineer accepts, and that's final"
  expect broken_by("eva", state => accept(edit state, 1)) is none
  expect broken_by("cla", state => accept(edit state, 1)) == rule
  expect broken_by("eva", state => state.acceptances.remove(("t", 3))) == rule
}

test "all of an accepted survey's sections pass" {
  expect broken_by("eva", state => accept(edit state, 2))
    == "all of an accepted survey's sections pass"
}

test "an accepted survey is paid wherever it's the latest" {
  rule = "an accepted survey is paid wherever it's the latest"
  expect broken_by("eva", state => sign_off(edit state, 1)) == rule
  expect broken_by("eva", state => accept(edit state, 4)) == rule  // There's no such survey.
  expect broken_by("eva", state => {
    sign_off(edit state, 1)
    pay(edit state, Piece { from: 0, to: 11, number: 1 })
  }) == rule

  // This pays survey 1 for the length of survey 3, which is later.
  expect broken_by("eva", state => {
    state.ledgers.remove("t")
    accept(edit state, 1)
  }) == rule
}

test "only an acceptance changes what's paid" {
  rule = "only an acceptance changes what's paid"
  expect broken_by("eva", state => pay(edit state, Piece { from: 0, to: 10, number: 1 })) == rule
  expect broken_by("eva", state => state.ledgers.remove("t")) == rule
}

// A certificate's rows, for a test to alter before they're saved.
data Issue { number: Int, certificate: Certificate, entries: Entries, certified: Coverage }

fn save(edit state: State, issue: Issue) {
  state.certificates.put(("t", issue.number), Private("t", issue.certificate))
  state.entries.put(("t", issue.number), Private("t", issue.entries))
  state.certified.put("t", Private("t", issue.certified))
}

// Each metre is worth 200 francs.
fn line(from: Chainage, to: Chainage, survey: Int) -> Line {
  Survey { design, price, stations, .. } = survey_to("clear")
  Line { survey, design, price, estimate: format.Flat(pricing.estimate(stations, price, from, to)) }
}

fn first_issue() -> Issue {
  Issue {
    number: 1,
    certificate: Certificate { figures: billing.nothing_yet.followed_by(2000, 10), issued: by_eva },
    entries: Entries { lines: [line(0, 10, 1)], taken_back: [], held: [] },
    certified: Coverage().laid_with(Piece { from: 0, to: 10, number: 1 }),
  }
}

// The sample, as if survey 1 had been accepted and certified before survey 3 was accepted.
fn certified_state() -> State {
  var state = sample_state()
  accept(edit state, 1)
  save(edit state, first_issue())
  state
}

fn second_issue() -> Issue {
  Issue { certificate, certified, .. } = first_issue()
  Issue {
    number: 2,
    certificate: Certificate { figures: certificate.figures.followed_by(0, 5), issued: by_eva },
    entries: Entries { lines: [line(0, 5, 3)], taken_back: [line(0, 5, 1)], held: [] },
    certified: certified.laid_with(Piece { from: 0, to: 5, number: 3 }),
  }
}

fn broken_by_issue(falsify: fn(edit Issue)) -> Text? {
  var issue = second_issue()
  falsify(edit issue)
  broken_from(certified_state(), "eva", state => save(edit state, issue))
}

test "only an engineer issues a certificate, and that's final" {
  rule = "only an engineer issues a certificate, and that's final"
  expect broken_by_issue(_ => {}) is none
  expect broken_from(certified_state(), "cla", state => save(edit state, second_issue())) == rule
  expect broken_by_issue(it => it.number = 1) == rule
  expect broken_from(certified_state(), "eva", it => it.certificates.remove(("t", 1))) == rule
  expect broken_from(certified_state(), "eva", it => it.entries.remove(("t", 1))) == rule
}

test "a certificate's number and figures carry on from the last one's" {
  rule = "a certificate's number and figures carry on from the last one's"
  expect broken_by_issue(it => it.number = 3) == rule
  expect broken_by_issue(it => it.certificate.figures.total += 0.01) == rule
  expect broken_by_issue(it => it.certificate.figures.due += 0.01) == rule
  expect broken_by_issue(it => it.entries.taken_back = []) == rule
  expect broken_by("eva", state => {
    state.certificates.put(("t", 1), Private("t", first_issue().certificate))
  }) == rule
}

test "what's billed and taken back is the change in what's certified" {
  rule = "what's billed and taken back is the change in what's certified"
  expect broken_by_issue(it => it.certified = first_issue().certified) == rule
  expect broken_by_issue(it => it.entries.lines = [line(1, 6, 3)]) == rule
  expect broken_by_issue(it => it.entries.taken_back = [line(0, 5, 2)]) == rule
  expect broken_by_issue(it => it.entries.taken_back = [line(0, 2, 1), line(2, 5, 1)]) == rule
  expect broken_by("eva", state => {
    state.entries.put(("t", 1), Private("t", Entries { lines: [], taken_back: [], held: [] }))
  }) == rule
}

test "only a certificate changes what's certified" {
  rule = "only a certificate changes what's certified"
  expect broken_from(certified_state(), "eva", state => state.certified.remove("t")) == rule
  expect broken_by("eva", state => state.certified.put("t", Private("t", Coverage()))) == rule
}

test "a record says who made it, and when" {
  rule = "a record says who made it, and when"
  (other, delay) = each<(Text?, Duration)>(("bo", 0s), (none, 1s))
  by_crew = Signature { by: other else "cla", at: Moment.epoch() + delay }
  by_engineer = Signature { ..by_crew, by: other else "eva" }
  expect broken_by_survey("clear", survey => survey.submitted = by_crew) == rule
  expect broken_by("cla", state => {
    add_section(edit state, "new", [])
    section = unsealed(state.sections.get(("t", "new"))) else panic("it was just added")
    state.sections.put(("t", "new"), Private("t", Section { ..section, submitted: by_crew }))
  }) == rule

  expect broken_by("eva", state => {
    accept(edit state, 1)
    state.acceptances.put(("t", 1), Private("t", by_engineer))
  }) == rule

  expect broken_by_issue(it => it.certificate.issued = by_engineer) == rule
}

test "a tunnel keeps to its quotas" {
  expect broken_by("eva", state => for i in 1..1000 { add_outline(edit state, "{i}", 9) }) is none
  expect broken_by("eva", state => for i in 1..1001 { add_outline(edit state, "{i}", 9) })
    == "The tunnel is at its quota."
}

test "each table's quota is as README.md says" {
  (name, quota) = each(
    ("classes", 1000),
    ("stretches", 10_000),
    ("sections", 100_000),
    ("surveys", 50_000),
    ("certificates", 1000),
  )
  (survey, certificate) = (survey_to("clear"), first_issue().certificate)
  var state = State {}
  for count in 1..=quota + 1 {
    match name {
      "classes" => state.rock_classes.put(("t", "{count}"), Private("t", sound_rock()))
      "stretches" => state.stretches.put(("t", count), Private("t", survey.design))
      "sections" => state.sections.put(("t", "{count}"), Private("t", samples.section(10, [])))
      "certificates" => state.certificates.put(("t", count), Private("t", certificate))
      else => state.surveys.put(("t", count), Private("t", survey))
    }

    if count >= quota { expect is_within_quotas(State {}, state) == (count == quota) }
  }
}
