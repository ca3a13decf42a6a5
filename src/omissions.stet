// The sections that a survey leaves out, and that keep it from being accepted.
//
// One section is newer than another if its id is greater. `tx.new_id` keeps that order even if the
// clock goes back, which a section's time doesn't.
import server/private_rows { Private }
import server/store
import ./access { Viewer }
import ./invariants
import ./state { Section, Sections, State, Survey }
import ./units { Chainage, Metres }

pub data Omission { chainage: Chainage, section: Text }

// ## Unresolved failures

// A section that's measured again after trimming is seldom at the very same chainage.
const remeasuring_distance: Metres = 0.5

// The failed sections along a survey that it neither has nor measures again, by chainage and then
// oldest first.
pub fn unresolved_failures(state: State, viewer: Viewer, survey: Survey) -> List<Omission> {
  claim every id: Text {
    result.any(it => it.section == id) == is_unresolved_failure(state, viewer.tunnel(), survey, id)
  }

  keys_between(state.sections, viewer.tunnel(), survey.from(), survey.to())
    .filter_map(((_, id)) => {
      section =
        viewer.open(state.sections.get((viewer.tunnel(), id)) else panic("it was just listed"))
      if is_unresolved(survey, id, section) {
        Omission { chainage: section.chainage, section: id }
      } else {
        none
      }
    })
}

fn keys_between(
  sections: Sections,
  tunnel: Str,
  from: Chainage,
  to: Chainage,
) -> List<(Text, Text)> {
  claim every id: Text {
    if invariants.opened(sections.row((tunnel, id))) is some(section)
        and from <= section.chainage <= to {
      result.has((tunnel, id))
    }
  }

  // The index has the chainage that a viewer reads.
  prove every stored: Private<Section>, index: store.Index<(Text, Int)> {
    invariants.opened(stored)?.chainage == stored.read_for_index(index).chainage
  }

  sections.all_by(it => it.chainage).from((tunnel, from.units)).through((tunnel, to.units)).keys()
}

fn is_unresolved(survey: Survey, id: Str, section: Section) -> Bool {
  if section.faults.is_empty() or survey.failing_sections.has(id) { return false }

  // At an end, a section under another design belongs to the neighbouring length.
  is_along = if section.design == survey.design {
    survey.from() <= section.chainage <= survey.to()
  } else {
    survey.from() < section.chainage < survey.to()
  }

  is_along and not survey.stations.any(station => {
    (station.chainage - section.chainage).abs() <= remeasuring_distance and station.section > id
  })
}

pub spec fn is_unresolved_failure(state: State, tunnel: Str, survey: Survey, id: Str) -> Bool {
  section = invariants.opened(state.sections.row((tunnel, id))) else return false
  invariants.is_failure_along(survey, section)
    and not survey.failing_sections.has(id)
    and not invariants.is_measured_again(survey, id, section.chainage)
}
