// The sections that a survey leaves out, and that keep it from being accepted.
//
// One section's points are newer than another's if they were first sent under a greater id
// (`sent_as`), whenever either was reassessed. `tx.new_id` keeps that order even if the clock goes
// back, which a section's time doesn't.
import server/private_rows { Private }
import server/store
import ./access { Viewer }
import ./changes { section_sent_as, sent_as }
import ./coverage { Number, Piece }
import ./invariants
import ./pricing { Station, Stations }
import ./state { Section, Sections, State, Survey }
import ./units { Chainage, Metres }

pub data Omission { chainage: Chainage, section: Text }
pub Omission is Ordered

// ## Unresolved failures

// A section that's measured again after trimming is seldom at the very same chainage.
const clearing_distance: Metres = 0.5

// The failed sections along a survey that it neither has nor clears, by chainage and then oldest
// first.
pub fn unresolved_failures(state: State, viewer: Viewer, survey: Survey) -> List<Omission> {
  claim every id: Text {
    result.any(it => it.section == id) == is_unresolved_failure(state, viewer.tunnel(), survey, id)
  }

  failures_between(state.sections, viewer, survey.from(), survey.to(), (id, failure) => {
    is_unresolved(survey, id, failure)
  })
}

// Whether one of its survey's unresolved failures lies on a line of the statement, ends included.
//
// A certificate asks this of thousands of lines, which may each be a small part of a long survey.
// So unlike `unresolved_failures`, it looks only along the line, and reads the survey from the disk
// only if a section failed there.
pub fn is_held(state: State, viewer: Viewer, line: Piece) -> Bool {
  claim result == has_unresolved_failure(state, viewer.tunnel(), line)

  failures = failures_between(state.sections, viewer, line.from, line.to, (_, _) => true)
  if failures.is_empty() { return false }
  survey = viewer.survey(state.surveys, line.number)
  prove has_unresolved_failure(state, viewer.tunnel(), line) == any it in failures {
    is_unresolved_failure(state, viewer.tunnel(), survey, it.section)
  }

  failures.any(it => is_unresolved(survey, it.section, viewer.section(state.sections, it.section)))
}

// The failed sections on a length, ends included, that pass a test.
fn failures_between(
  sections: Sections,
  viewer: Viewer,
  from: Chainage,
  to: Chainage,
  counts: pure fn(Str, Section) -> Bool,
) -> List<Omission> {
  claim every id: Text {
    result.any(it => it.section == id)
      == (invariants.opened(sections.row((viewer.tunnel(), id))) is some(section)
        and not section.faults.is_empty()
        and from <= section.chainage <= to
        and counts(id, section))
  }

  var failures = List<Omission>()
  for (_, id) in take keys_between(sections, viewer.tunnel(), from, to) {
    section = viewer.section(sections, id)
    if not section.faults.is_empty() and from <= section.chainage <= to and counts(id, section) {
      failures.push(Omission { chainage: section.chainage, section: id })
    }
  }

  failures
}

fn keys_between(
  sections: Sections,
  tunnel: Str,
  from: Chainage,
  to: Chainage,
) -> List<(Text, Text)> {
  claim every id: Text {
    if invariants.opened(sections.row((tunnel, id))) is some(section)
        and from <= section.chainage <= to {
      result.has((tunnel, id))
    }
  }

  // The index has the chainage that a viewer reads.
  prove every stored: Private<Section>, index: store.Index<(Text, Int)> {
    invariants.opened(stored)?.chainage == stored.read_for_index(index).chainage
  }

  sections.all_by(it => it.chainage).from((tunnel, from.units)).through((tunnel, to.units)).keys()
}

fn is_unresolved(survey: Survey, id: Str, section: Section) -> Bool {
  if section.faults.is_empty() or survey.failing_sections.has(id) { return false }

  is_along(survey, section) and not survey.stations.any(station => clears(station, id, section))
}

// That takes newer points, or a later verdict on the failure's own.
fn clears(station: Station, id: Str, failure: Section) -> Bool {
  if (station.chainage - failure.chainage).abs() > clearing_distance { return false }

  has_newer_points = station.sent_as() > failure.sent_as(id)
  has_newer_points or (station.sent_as() == failure.sent_as(id) and station.section > id)
}

// At an end, a section is left to the neighbouring length only if it belongs to that side, and has
// another design.
fn is_along(survey: Survey, section: Section) -> Bool {
  faces_away = (section.chainage == survey.from() and section.side == :before)
    or (section.chainage == survey.to() and section.side == :after)
  survey.from() <= section.chainage <= survey.to()
    and not (faces_away and section.design != survey.design)
}

pub spec fn is_unresolved_failure(state: State, tunnel: Str, survey: Survey, id: Str) -> Bool {
  section = invariants.opened(state.sections.row((tunnel, id))) else return false
  changes.is_failure_along(survey, section)
    and not survey.failing_sections.has(id)
    and not changes.is_cleared(survey, id, section)
}

pub spec fn has_unresolved_failure(state: State, tunnel: Str, line: Piece) -> Bool {
  opaque
  survey = invariants.opened(state.surveys.row((tunnel, line.number))) else return false
  any id: Text {
    is_failure_on(state, tunnel, line, id) and is_unresolved_failure(state, tunnel, survey, id)
  }
}

spec fn is_failure_on(state: State, tunnel: Str, line: Piece, id: Str) -> Bool {
  section = invariants.opened(state.sections.row((tunnel, id))) else return false
  not section.faults.is_empty() and line.from <= section.chainage <= line.to
}

// Whatever their designs, a failure that isn't cleared stops one of any two surveys that lead up to
// it and on from it. One that goes across it is both of those.
pub proof fn failure_stops_a_side(up_to: Survey, on_from: Survey, id: Text, failure: Section) {
  require not failure.faults.is_empty()
  require up_to.from() < failure.chainage <= up_to.to()
  require on_from.from() <= failure.chainage < on_from.to()
  require every survey in [up_to, on_from] {
    not survey.failing_sections.has(id) and not changes.is_cleared(survey, id, failure)
  }

  claim is_unresolved(up_to, id, failure) or is_unresolved(on_from, id, failure)
}

// Once other points have cleared a failure, no reassessment of it counts against their survey.
pub proof fn cleared_stays_cleared(
  survey: Survey,
  id: Text,
  failure: Section,
  reassessed_id: Text,
  reassessed: Section,
) {
  require changes.is_failure_along(survey, failure), not survey.failing_sections.has(id)
  require reassessed.chainage == failure.chainage,
    reassessed.original == section_sent_as(failure, id)
  require every station in survey.stations { sent_as(station) != section_sent_as(failure, id) }
  claim if not is_unresolved(survey, id, failure) {
    not is_unresolved(survey, reassessed_id, reassessed)
  }
}

pub proof fn earlier_scans_never_clear(survey: Survey, id: Text, failure: Section) {
  require changes.is_failure_along(survey, failure), not survey.failing_sections.has(id)
  require every station in survey.stations { sent_as(station) < section_sent_as(failure, id) }
  claim is_unresolved(survey, id, failure)
}

// ## Dropped sections

// The paid sections that accepting this survey would discard, with no newer points in their place.
// Each comes once, by chainage and then oldest first.
pub fn dropped_sections(
  state: State,
  viewer: Viewer,
  number: Int,
  survey: Survey,
) -> List<Omission> {
  claim every earlier: Number, place: Chainage, station: Station {
    if is_dropped_at(state, viewer.tunnel(), number, survey, earlier, place, station) {
      result.has(Omission { chainage: station.chainage, section: station.section })
    }
  }

  lengths = viewer.coverage(state.ledgers).between(survey.from(), survey.to())
  var dropped = List<Omission>()
  for done, piece in lengths.pieces {
    invariant every i in 0..done, place: Chainage, station: Station {
      if coverage.covers(lengths.pieces[i], place)
          and is_dropped_at(
            state,
            viewer.tunnel(),
            number,
            survey,
            lengths.pieces[i].number,
            place,
            station,
          ) {
        dropped.has(Omission { chainage: station.chainage, section: station.section })
      }
    }

    if piece.number >= number { continue }
    paid = viewer.survey(state.surveys, piece.number)
    dropped.append(dropped_along(piece, paid.stations, survey.stations))
  }

  // Each place that's paid is in one of those pieces.
  prove every place: Chainage {
    if coverage.number_at(lengths.pieces, place) >= 1 {
      any i in 0..lengths.pieces.size {
        coverage.covers(lengths.pieces[i], place)
          and lengths.pieces[i].number == coverage.number_at(lengths.pieces, place)
      }
    }
  } by {
    coverage.has_piece(lengths, place)
  }

  dropped.sort()
  dropped.dedup()
  dropped
}

fn dropped_along(piece: Piece, paid: Stations, new: Stations) -> List<Omission> {
  claim every place: Chainage, station: Station {
    if coverage.covers(piece, place)
        and changes.bounds_span_at(paid, station, place)
        and not changes.is_kept(station, paid, new) {
      result.has(Omission { chainage: station.chainage, section: station.section })
    }
  }

  var dropped = List<Omission>()
  for i, station in paid {
    invariant every j in 0..i {
      if paid[max(j - 1, 0)].chainage < piece.to
          and piece.from < paid[min(j + 1, paid.size - 1)].chainage
          and not changes.is_kept(paid[j], paid, new) {
        dropped.has(Omission { chainage: paid[j].chainage, section: paid[j].section })
      }
    }

    // The spans on either side of it.
    (from, to) = (paid[max(i - 1, 0)].chainage, paid[min(i + 1, paid.size - 1)].chainage)
    if from < piece.to and piece.from < to and is_dropped(station, paid, new) {
      dropped.push(Omission { chainage: station.chainage, section: station.section })
    }
  }

  dropped
}

fn is_dropped(station: Station, paid: Stations, new: Stations) -> Bool {
  claim result == not changes.is_kept(station, paid, new)

  if new.any(it => it.sent_as() == station.sent_as()) { return false }
  nearest_sent_as = nearest(new, station.chainage).sent_as()
  nearest_sent_as < station.sent_as() or paid.any(it => it.sent_as() == nearest_sent_as)
}

// Whenever any of them was reassessed, a later measurement can always be paid, and an earlier one
// never takes a paid section's place.
pub proof fn later_scans_prevail(station: Station, paid: Stations, new: Stations) {
  require paid.has(station)

  spec are_all_later = every it in new, other in paid { sent_as(it) > sent_as(other) }
  spec are_all_earlier = every it in new { sent_as(it) < sent_as(station) }
  claim if are_all_later { not is_dropped(station, paid, new) }
  claim if are_all_earlier { is_dropped(station, paid, new) }
}

// Of two that are as near, this is the one with the newer points.
fn nearest(stations: Stations, place: Chainage) -> read Station {
  claim stations.has(result) and changes.is_nearest(result, stations, place)

  stations.max_by(it => (-(it.chainage - place).abs(), it.sent_as()))
    else panic("there are at least two")
}

// Whether survey `number` would take a place over from an `earlier` one, and drop a station that's
// paid there.
pub spec fn is_dropped_at(
  state: State,
  tunnel: Str,
  number: Int,
  survey: Survey,
  earlier: Number,
  place: Chainage,
  station: Station,
) -> Bool {
  paid = invariants.opened(state.surveys.row((tunnel, earlier))) else return false
  survey.stations[0].chainage <= place < survey.stations[survey.stations.size - 1].chainage
    and earlier == invariants.paid_by(state.ledgers, tunnel, place)
    and earlier < number
    and changes.bounds_span_at(paid.stations, station, place)
    and not changes.is_kept(station, paid.stations, survey.stations)
}

pub spec fn drops_nothing(state: State, tunnel: Str, number: Int, survey: Survey) -> Bool {
  every earlier: Number, place: Chainage, station: Station {
    not is_dropped_at(state, tunnel, number, survey, earlier, place, station)
  }
}
