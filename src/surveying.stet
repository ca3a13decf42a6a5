// Making a survey from its sections, and storing it and its acceptance.
import error
import server/private_rows { Private }
import ./access { Viewer }
import ./books
import ./changes
import ./coverage { Number }
import ./invariants
import ./layout
import ./omissions
import ./pricing { Station, Stations, max_stations }
import ./state { Signature, State, Survey }
import ./units { Chainage }

pub type SectionIds = List<Text> where 2 <= it.size <= max_stations, "must have 2 to 200 sections"

pub fn survey_of(state: State, viewer: Viewer, ids: SectionIds, submitted: Signature) -> Survey {
  claim if succeeds {
    result.is_backed_by(state.sections, state.rock_classes, viewer.tunnel())
      and result.submitted == submitted
  }

  var sections = ids.map(id => {
    stored = state.sections.get((viewer.tunnel(), id))
      else fail error.bad_request("a section wasn't found in this tunnel", code: "no_section")
    (id, viewer.open(stored))
  })

  sections.sort_by_int(((_, section)) => section.chainage.units)
  stations = Stations.of(sections.map(((id, section)) => {
    Station {
      section: id,
      chainage: section.chainage,
      areas: section.areas,
      original: section.original,
    }
  })) else fail error.bad_request("two sections have the same chainage", code: "same_chainage")

  design = sections[0].1.design
  if sections.any(((_, section)) => section.design != design) {
    fail error.conflict("the sections differ in outline or rock class", code: "mixed_design")
  }

  failing_sections =
    sections.filter(((_, section)) => not section.faults.is_empty()).map(it => it.0)
  price = layout.terms(state, viewer, design).class.price
  prove every (id, section) in sections {
    state.sections.row((viewer.tunnel(), id)) is some(stored)
      and stored.read(private_rows.read_as(stored.owner)) == section
  }

  prove every (id, section) in sections {
    failing_sections.has(id) == not section.faults.is_empty()
  }

  prove every id in failing_sections {
    any station in stations { station.section == id }
  }

  survey = Survey { design, price, stations, failing_sections, submitted }
  prove every station in survey.stations {
    survey.is_station_backed(station, state.sections, viewer.tunnel())
  }

  survey
}

// Stores the tunnel's next survey, and returns its number.
pub fn record_survey(edit state: State, tunnel: Str, survey: Survey) -> Int {
  proved require survey.is_backed_by(state.sections, state.rock_classes, tunnel)
  claim if invariants.hold(old state) { invariants.hold(state) }

  number = state.surveys.count_under(tunnel) + 1
  state.surveys.insert((tunnel, number), Private(tunnel, survey))

  prove if invariants.hold(old state) {
    books.is_accepted(state.certified, state.surveys, state.acceptances)
      and books.are_totals_right(state.certificates, state.certified, state.surveys)
  } by {
    books.submitting_changes_nothing(old state, state.surveys, (tunnel, number))
  }

  prove if invariants.hold(old state) {
    invariants.are_ledgers_right(state.surveys, state.acceptances, state.ledgers)
  }

  number
}

// Stores the acceptance, and has the survey paid wherever it's the latest.
pub fn record_acceptance(
  edit state: State,
  viewer: Viewer,
  number: Number,
  survey: Survey,
  signature: Signature,
) {
  proved require invariants.opened(state.surveys.row((viewer.tunnel(), number))) == survey
  proved require survey.failing_sections.is_empty()
  proved require omissions.drops_nothing(state, viewer.tunnel(), number, survey)
  claim changes.are_paid_sections_kept(old state, state)
  claim if invariants.hold(old state) { invariants.hold(state) }
  claim if invariants.hold(old state) { survey.do_sections_pass(state.sections, viewer.tunnel()) }

  tunnel = viewer.tunnel()
  state.acceptances.insert((tunnel, number), Private(tunnel, signature))
  ledger = viewer.coverage(state.ledgers).laid_with(survey.piece(number))
  state.ledgers.put(tunnel, Private(tunnel, ledger))

  prove every place: Chainage {
    invariants.paid_by(state.ledgers, tunnel, place) == max(
      invariants.paid_by((old state).ledgers, tunnel, place),
      if survey.from() <= place < survey.to() { number } else { 0 },
    )
  }

  prove if invariants.hold(old state) {
    invariants.are_ledgers_right(state.surveys, state.acceptances, state.ledgers)
  } by {
    invariants.laying_keeps_ledgers(old state, state, tunnel, number)
  }

  prove if invariants.hold(old state) { invariants.hold(state) }
  prove if invariants.hold(old state) { survey.do_sections_pass(state.sections, tunnel) } by {
    invariants.accepted_sections_pass(state, tunnel, number)
  }
}
