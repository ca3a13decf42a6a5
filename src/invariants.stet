// What's true of all the stored rows, and not just of those that one change edits. A new server
// starts out so, and `State.rules` has every change prove that it stays so. None of this runs.
//
// Each invariant is given only the tables that it's about, so a change to others needs no proof.
import server/private_rows { Private }
import ./assessment { Assessment }
import ./books
import ./coverage { Number, number_at }
import ./pricing { Station }
import ./state {
  Acceptances, Coverages, Design, RockClasses, Section, Sections, State, Survey, Surveys,
}
import ./units { Chainage }

pub spec fn hold(state: State) -> Bool {
  are_surveys_backed(state.surveys, state.sections, state.rock_classes)
    and are_surveys_counted(state.surveys)
    and do_accepted_surveys_pass(state.surveys, state.acceptances)
    and are_ledgers_right(state.surveys, state.acceptances, state.ledgers)
    and books.is_billed_once(state.certificates, state.entries, state.certified)
    and books.is_accepted(state.certified, state.surveys, state.acceptances)
    and books.do_figures_add_up(state.certificates)
    and books.are_totals_right(state.certificates, state.certified, state.surveys)
}

pub proof fn hold_at_first() { claim hold(State {}) }

pub spec fn opened<T: Copy + Owned>(stored: Private<T>?) -> T? {
  row = try stored
  row.read(private_rows.read_as(row.owner))
}

// ## Sections

// Whether each section that a change adds has the faults, areas and findings that its stored points
// get under its stored terms. Working those out again would be too slow for a rule that runs.
pub spec fn are_new_sections_assessed(before: State, after: State) -> Bool {
  every tunnel: Text, id: Text {
    if before.sections.row((tunnel, id)) is none and after.sections.row((tunnel, id)) is not none {
      is_assessed(after, tunnel, id)
    }
  }
}

spec fn is_assessed(state: State, tunnel: Str, id: Str) -> Bool {
  section = opened(state.sections.row((tunnel, id))) else return false
  measurement = opened(state.measurements.row((tunnel, id))) else return false
  drawing = opened(state.outlines.row((tunnel, section.design.outline))) else return false
  class = opened(state.rock_classes.row((tunnel, section.design.rock_class))) else return false
  given = Assessment {
    faults: section.faults,
    areas: section.areas,
    findings: measurement.findings,
  }

  assessment.is_assessment_of(given, drawing, class, measurement.points)
}

// Whether a change that adds a section leaves alone all that the statement is made from.
pub spec fn is_pay_kept_by_new_sections(before: State, after: State) -> Bool {
  every tunnel: Text, id: Text {
    if before.sections.row((tunnel, id)) is none and after.sections.row((tunnel, id)) is not none {
      identical(after.surveys, before.surveys)
        and identical(after.acceptances, before.acceptances)
        and identical(after.ledgers, before.ledgers)
    }
  }
}

// ## Surveys

// Every survey still has its sections' figures and verdicts, and its rock class's price.
pub spec fn are_surveys_backed(surveys: Surveys, sections: Sections, classes: RockClasses) -> Bool {
  opaque
  every tunnel: Text, number: Int {
    if opened(surveys.row((tunnel, number))) is some(survey) {
      survey.is_backed_by(sections, classes, tunnel)
    }
  }
}

spec fn are_surveys_counted(surveys: Surveys) -> Bool {
  opaque
  every tunnel: Text, number: Int {
    if surveys.row((tunnel, number)) is not none { 1 <= number <= surveys.count_in(:under(tunnel)) }
  }
}

// Whether each survey that a change adds has a higher number than all that came before it.
pub spec fn is_newest_highest(before: Surveys, after: Surveys) -> Bool {
  every tunnel: Text, number: Int, earlier: Int {
    is_new = before.row((tunnel, number)) is none and after.row((tunnel, number)) is not none
    if is_new and before.row((tunnel, earlier)) is not none { earlier < number }
  }
}

// ## Acceptances

spec fn do_accepted_surveys_pass(surveys: Surveys, acceptances: Acceptances) -> Bool {
  opaque
  every tunnel: Text, number: Int {
    if acceptances.row((tunnel, number)) is not none {
      opened(surveys.row((tunnel, number))) is some(survey) and survey.failing_sections.is_empty()
    }
  }
}

// An accepted survey's sections are stored, and each one's own verdict is that it passes.
pub proof fn accepted_sections_pass(state: State, tunnel: Text, number: Int) {
  require hold(state), state.acceptances.row((tunnel, number)) is not none
  claim opened(state.surveys.row((tunnel, number))) is some(survey)
    and survey.do_sections_pass(state.sections, tunnel)
}

// The survey with this number, if the change accepts it.
spec fn newly_accepted(before: State, after: State, tunnel: Str, number: Int) -> Survey? {
  is_new = before.acceptances.row((tunnel, number)) is none
    and after.acceptances.row((tunnel, number)) is not none
  if is_new { opened(before.surveys.row((tunnel, number))) } else { none }
}

// Whether each survey that a change accepts has the design that applies all along it.
pub spec fn are_new_acceptances_designed(before: State, after: State) -> Bool {
  every tunnel: Text, number: Int {
    if before.acceptances.row((tunnel, number)) is none
        and after.acceptances.row((tunnel, number)) is not none {
      opened(before.surveys.row((tunnel, number))) is some(survey)
        and is_design_current(before, tunnel, survey)
    }
  }
}

pub spec fn is_design_current(state: State, tunnel: Str, survey: Survey) -> Bool {
  (first, last) = (survey.stations[0], survey.stations[survey.stations.size - 1])
  is_designed_as(state, tunnel, survey.design, first.chainage, last.chainage)
}

pub spec fn is_designed_as(
  state: State,
  tunnel: Str,
  design: Design,
  from: Chainage,
  to: Chainage,
) -> Bool {
  opaque
  every place: Chainage {
    if from <= place < to { designed_at(state, tunnel, place) == design }
  }
}

spec fn designed_at(state: State, tunnel: Str, place: Chainage) -> Design? {
  layout = try opened(state.layouts.row(tunnel))
  opened(state.stretches.row((tunnel, number_at(layout.pieces, place))))
}

// Whether no survey that a change accepts goes past a failed section without clearing it.
pub spec fn are_failures_cleared(before: State, after: State) -> Bool {
  every tunnel: Text, number: Int, id: Text {
    if newly_accepted(before, after, tunnel, number) is some(survey)
        and opened(before.sections.row((tunnel, id))) is some(section)
        and is_failure_along(survey, section) {
      is_cleared(survey, id, section)
    }
  }
}

pub spec fn is_failure_along(survey: Survey, section: Section) -> Bool {
  (first, last) = (survey.stations[0], survey.stations[survey.stations.size - 1])
  is_at_end = section.chainage == first.chainage or section.chainage == last.chainage
  not section.faults.is_empty()
    and (first.chainage < section.chainage < last.chainage
      or (is_at_end and section.design == survey.design)
      or (section.chainage == first.chainage and section.side != :before)
      or (section.chainage == last.chainage and section.side != :after))
}

// The id of the section that a station's points were first sent as.
pub spec fn sent_as(station: Station) -> Str { station.original else station.section }

// The same for a section, which is stored under `id`.
pub spec fn section_sent_as(section: Section, id: Str) -> Str { section.original else id }

// Whether the survey has newer points near a failure, or a later verdict on the failure's own.
pub spec fn is_cleared(survey: Survey, id: Str, section: Section) -> Bool {
  any station in survey.stations {
    sent_as(station) >= section_sent_as(section, id)
      and (sent_as(station) != section_sent_as(section, id) or station.section > id)
      and -500 <= station.chainage.units - section.chainage.units <= 500
  }
}

// ## Ledgers

// Whether this survey is accepted, and the place is between its first section and its last.
pub spec fn is_accepted_at(
  surveys: Surveys,
  acceptances: Acceptances,
  tunnel: Str,
  number: Int,
  place: Chainage,
) -> Bool {
  survey = opened(surveys.row((tunnel, number))) else return false
  acceptances.row((tunnel, number)) is not none
    and survey.stations[0].chainage <= place < survey.stations[survey.stations.size - 1].chainage
}

// The survey that a place is paid by, or 0.
pub spec fn paid_by(ledgers: Coverages, tunnel: Str, place: Chainage) -> Int {
  ledger = opened(ledgers.row(tunnel)) else return 0
  number_at(ledger.pieces, place)
}

// A ledger gives each place the latest survey that's accepted there, or 0 if there's none.
pub spec fn are_ledgers_right(
  surveys: Surveys,
  acceptances: Acceptances,
  ledgers: Coverages,
) -> Bool {
  opaque
  every tunnel: Text, number: Int, place: Chainage {
    paid = paid_by(ledgers, tunnel, place)
    if is_accepted_at(surveys, acceptances, tunnel, number, place) {
      number <= paid
    } else {
      number != paid or paid == 0
    }
  }
}

// Whether, wherever a change has another survey paid, that survey has or replaces the sections on
// either side that were paid there before.
pub spec fn are_paid_sections_kept(before: State, after: State) -> Bool {
  every tunnel: Text, earlier: Number, place: Chainage, station: Station {
    later = paid_by(after.ledgers, tunnel, place)
    if paid_by(before.ledgers, tunnel, place) == earlier
        and later != earlier
        and opened(before.surveys.row((tunnel, earlier))) is some(paid)
        and bounds_span_at(paid.stations, station, place) {
      any number: Int {
        number == later
          and opened(before.surveys.row((tunnel, number))) is some(survey)
          and is_kept(station, paid.stations, survey.stations)
      }
    }
  }
}

// Whether this is one of the two stations whose span has the place.
pub spec fn bounds_span_at(stations: [Station], station: Station, place: Chainage) -> Bool {
  any i in 1..stations.size {
    stations[i - 1].chainage <= place < stations[i].chainage
      and (station == stations[i - 1] or station == stations[i])
  }
}

// Whether the `new` stations have the points of one of the `paid` ones, or the nearest of them
// replaces it. That has to have newer points that weren't paid.
pub spec fn is_kept(station: Station, paid: [Station], new: [Station]) -> Bool {
  (any same in new { sent_as(same) == sent_as(station) }) or any nearest in new {
    is_nearest(nearest, new, station.chainage)
      and sent_as(nearest) > sent_as(station)
      and every other in paid { sent_as(other) != sent_as(nearest) }
  }
}

// Of two that are as near, that's the one with the newer points.
pub spec fn is_nearest(nearest: Station, stations: [Station], place: Chainage) -> Bool {
  distance = (nearest.chainage.units - place.units).abs()
  every other in stations {
    other_distance = (other.chainage.units - place.units).abs()
    distance < other_distance or (distance == other_distance and sent_as(nearest) >= sent_as(other))
  }
}

// Why the ledgers stay right when one survey is accepted and laid over its tunnel's ledger.
pub proof fn laying_keeps_ledgers(before: State, after: State, tunnel: Text, number: Number) {
  require are_ledgers_right(before.surveys, before.acceptances, before.ledgers)
  require after.acceptances.differs_only_at(before.acceptances, (tunnel, number))
  require after.acceptances.row((tunnel, number)) is not none
  require after.ledgers.differs_only_at(before.ledgers, tunnel)
  require every place: Chainage {
    laid = if is_accepted_at(before.surveys, after.acceptances, tunnel, number, place) {
      number
    } else {
      0
    }

    paid_by(after.ledgers, tunnel, place) == max(paid_by(before.ledgers, tunnel, place), laid)
  }

  claim are_ledgers_right(before.surveys, after.acceptances, after.ledgers)

  prove every other: Text, n: Int, place: Chainage {
    is_accepted_at(before.surveys, after.acceptances, other, n, place)
      == (is_accepted_at(before.surveys, before.acceptances, other, n, place)
        or (other == tunnel
          and n == number
          and is_accepted_at(before.surveys, after.acceptances, tunnel, number, place)))
  }
}
