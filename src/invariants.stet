// What's true of all the stored rows, and not just of those that one change edits. A new server
// starts out so, and `State.rules` has every change prove that it stays so. None of this runs.
import server/private_rows { Private }
import ./state { State, Survey }

pub spec fn hold(state: State) -> Bool {
  are_surveys_backed(state) and are_surveys_counted(state) and do_accepted_surveys_pass(state)
}

pub proof fn hold_at_first() { claim hold(State {}) }

spec fn opened<T: Copy + Owned>(stored: Private<T>?) -> T? {
  row = try stored
  row.read(private_rows.read_as(row.owner))
}

pub spec fn survey_at(state: State, tunnel: Str, number: Int) -> Survey? {
  opened(state.surveys.row((tunnel, number)))
}

// Every survey still has its sections' figures and verdicts, and its rock class's price.
pub spec fn are_surveys_backed(state: State) -> Bool {
  every tunnel: Text, number: Int {
    if survey_at(state, tunnel, number) is some(survey) {
      survey.is_backed_by(state.sections, state.rock_classes, tunnel)
    }
  }
}

spec fn are_surveys_counted(state: State) -> Bool {
  every tunnel: Text, number: Int {
    if state.surveys.row((tunnel, number)) is not none {
      1 <= number <= state.surveys.count_in(:under(tunnel))
    }
  }
}

// Whether each survey that a change adds has a higher number than all that came before it.
pub spec fn is_newest_highest(before: State, after: State) -> Bool {
  every tunnel: Text, number: Int, earlier: Int {
    is_new = before.surveys.row((tunnel, number)) is none
      and after.surveys.row((tunnel, number)) is not none
    if is_new and before.surveys.row((tunnel, earlier)) is not none { earlier < number }
  }
}

spec fn do_accepted_surveys_pass(state: State) -> Bool {
  every tunnel: Text, number: Int {
    if state.acceptances.row((tunnel, number)) is not none {
      survey_at(state, tunnel, number) is some(survey) and survey.failing_sections.is_empty()
    }
  }
}

// An accepted survey's sections are stored, and each one's own verdict is that it passes.
pub proof fn accepted_sections_pass(state: State, tunnel: Text, number: Int) {
  require hold(state), state.acceptances.row((tunnel, number)) is not none
  claim survey_at(state, tunnel, number) is some(survey) and every station in survey.stations {
    opened(state.sections.row((tunnel, station.section))) is some(section)
      and section.faults.is_empty()
  }
}
