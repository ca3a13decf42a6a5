// What's proved of each change, by comparing the rows before and after it. `State.rules` has every
// change prove these. None of this runs, and it's worded apart from the code that it checks.
import ./assessment { Assessment }
import ./coverage { Number, number_at }
import ./invariants { opened, paid_by }
import ./pricing { Station }
import ./state { Design, Section, State, Survey, Surveys }
import ./units { Chainage }

// ## Submitting

// Whether each section that a change adds has the faults, areas and findings that its stored points
// get under its stored terms. Working those out again would be too slow for a rule that runs.
pub spec fn are_new_sections_assessed(before: State, after: State) -> Bool {
  every tunnel: Text, id: Text {
    if before.sections.row((tunnel, id)) is none and after.sections.row((tunnel, id)) is not none {
      is_assessed(after, tunnel, id)
    }
  }
}

spec fn is_assessed(state: State, tunnel: Str, id: Str) -> Bool {
  section = opened(state.sections.row((tunnel, id))) else return false
  measurement = opened(state.measurements.row((tunnel, id))) else return false
  drawing = opened(state.outlines.row((tunnel, section.design.outline))) else return false
  class = opened(state.rock_classes.row((tunnel, section.design.rock_class))) else return false
  given = Assessment {
    faults: section.faults,
    areas: section.areas,
    findings: measurement.findings,
  }

  assessment.is_assessment_of(given, drawing, class, measurement.points)
}

// Whether a change that adds a section leaves alone all that the statement is made from.
pub spec fn is_pay_kept_by_new_sections(before: State, after: State) -> Bool {
  every tunnel: Text, id: Text {
    if before.sections.row((tunnel, id)) is none and after.sections.row((tunnel, id)) is not none {
      identical(after.surveys, before.surveys)
        and identical(after.acceptances, before.acceptances)
        and identical(after.ledgers, before.ledgers)
    }
  }
}

// Whether each survey that a change adds has a higher number than all that came before it.
pub spec fn is_newest_highest(before: Surveys, after: Surveys) -> Bool {
  every tunnel: Text, number: Int, earlier: Int {
    is_new = before.row((tunnel, number)) is none and after.row((tunnel, number)) is not none
    if is_new and before.row((tunnel, earlier)) is not none { earlier < number }
  }
}

// ## An accepted survey's design

// Whether each survey that a change accepts has the design that applies all along it.
pub spec fn are_new_acceptances_designed(before: State, after: State) -> Bool {
  every tunnel: Text, number: Int {
    if before.acceptances.row((tunnel, number)) is none
        and after.acceptances.row((tunnel, number)) is not none {
      opened(before.surveys.row((tunnel, number))) is some(survey)
        and is_design_current(before, tunnel, survey)
    }
  }
}

pub spec fn is_design_current(state: State, tunnel: Str, survey: Survey) -> Bool {
  (first, last) = (survey.stations[0], survey.stations[survey.stations.size - 1])
  is_designed_as(state, tunnel, survey.design, first.chainage, last.chainage)
}

pub spec fn is_designed_as(
  state: State,
  tunnel: Str,
  design: Design,
  from: Chainage,
  to: Chainage,
) -> Bool {
  opaque
  every place: Chainage {
    if from <= place < to { designed_at(state, tunnel, place) == design }
  }
}

spec fn designed_at(state: State, tunnel: Str, place: Chainage) -> Design? {
  layout = try opened(state.layouts.row(tunnel))
  opened(state.stretches.row((tunnel, number_at(layout.pieces, place))))
}

// ## The age of points

// The id of the section that a station's points were first sent as.
pub spec fn sent_as(station: Station) -> Str { station.original else station.section }

// The same for a section, which is stored under `id`.
pub spec fn section_sent_as(section: Section, id: Str) -> Str { section.original else id }

// ## Clearing failures

// Whether no survey that a change accepts goes past a failed section without clearing it.
pub spec fn are_failures_cleared(before: State, after: State) -> Bool {
  every tunnel: Text, number: Int, id: Text {
    if newly_accepted(before, after, tunnel, number) is some(survey)
        and opened(before.sections.row((tunnel, id))) is some(section)
        and is_failure_along(survey, section) {
      is_cleared(survey, id, section)
    }
  }
}

// The survey with this number, if the change accepts it.
spec fn newly_accepted(before: State, after: State, tunnel: Str, number: Int) -> Survey? {
  is_new = before.acceptances.row((tunnel, number)) is none
    and after.acceptances.row((tunnel, number)) is not none
  if is_new { opened(before.surveys.row((tunnel, number))) } else { none }
}

pub spec fn is_failure_along(survey: Survey, section: Section) -> Bool {
  (first, last) = (survey.stations[0], survey.stations[survey.stations.size - 1])
  is_at_end = section.chainage == first.chainage or section.chainage == last.chainage
  not section.faults.is_empty()
    and (first.chainage < section.chainage < last.chainage
      or (is_at_end and section.design == survey.design)
      or (section.chainage == first.chainage and section.side != :before)
      or (section.chainage == last.chainage and section.side != :after))
}

// Whether the survey has newer points near a failure, or a later verdict on the failure's own.
pub spec fn is_cleared(survey: Survey, id: Str, section: Section) -> Bool {
  any station in survey.stations {
    sent_as(station) >= section_sent_as(section, id)
      and (sent_as(station) != section_sent_as(section, id) or station.section > id)
      and -500 <= station.chainage.units - section.chainage.units <= 500
  }
}

// ## Keeping paid sections

// Whether, wherever a change has another survey paid, that survey has or replaces the sections on
// either side that were paid there before.
pub spec fn are_paid_sections_kept(before: State, after: State) -> Bool {
  every tunnel: Text, earlier: Number, place: Chainage, station: Station {
    later = paid_by(after.ledgers, tunnel, place)
    if paid_by(before.ledgers, tunnel, place) == earlier
        and later != earlier
        and opened(before.surveys.row((tunnel, earlier))) is some(paid)
        and bounds_span_at(paid.stations, station, place) {
      any number: Int {
        number == later
          and opened(before.surveys.row((tunnel, number))) is some(survey)
          and is_kept(station, paid.stations, survey.stations)
      }
    }
  }
}

// Whether this is one of the two stations whose span has the place.
pub spec fn bounds_span_at(stations: [Station], station: Station, place: Chainage) -> Bool {
  any i in 1..stations.size {
    stations[i - 1].chainage <= place < stations[i].chainage
      and (station == stations[i - 1] or station == stations[i])
  }
}

// Whether the `new` stations have the points of one of the `paid` ones, or the nearest of them
// replaces it. That has to have newer points that weren't paid.
pub spec fn is_kept(station: Station, paid: [Station], new: [Station]) -> Bool {
  (any same in new { sent_as(same) == sent_as(station) }) or any nearest in new {
    is_nearest(nearest, new, station.chainage)
      and sent_as(nearest) > sent_as(station)
      and every other in paid { sent_as(other) != sent_as(nearest) }
  }
}

// Of two that are as near, that's the one with the newer points.
pub spec fn is_nearest(nearest: Station, stations: [Station], place: Chainage) -> Bool {
  distance = (nearest.chainage.units - place.units).abs()
  every other in stations {
    other_distance = (other.chainage.units - place.units).abs()
    distance < other_distance or (distance == other_distance and sent_as(nearest) >= sent_as(other))
  }
}
