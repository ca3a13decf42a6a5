// The check behind each rule that runs. Each looks only at the rows that a change edits, and those
// that they name.
part of state

// Only the rules may call this, since it reads any tunnel's rows.
fn unsealed<T: Copy + Owned>(stored: Private<T>?) -> T? {
  row = try stored
  row.read(private_rows.read_as(row.owner))
}

// ## Who may change what

fn is_created_by_admin(before: State, after: State, account_role: Int) -> Bool {
  after.tunnels.all_changes(before.tunnels, (_, earlier, _) => {
    earlier is none and account_role >= admin_role
  })
}

fn is_team_set_by_engineer(before: State, after: State, user_id: Str) -> Bool {
  after.roles.all_changes(before.roles, ((tunnel, _), _, _) => {
    is_new = after.tunnels.has(tunnel) and not before.tunnels.has(tunnel)
    is_new or before.role(tunnel, user_id) == :engineer
  })
}

fn has_engineer(before: State, after: State) -> Bool {
  after.roles.all_changes(before.roles, ((tunnel, _), _, _) => {
    after.roles.count_by(it => it.engineers, tunnel) > 0
  })
}

// Whether this change only adds rows to a table, each of which belongs to the tunnel in its key,
// where the user has this role.
inline fn only_added_by<K: store.SavedKey, V: Copy + Owned + Equal, Place: store.Place<Private<V>>, By: store.Indexes<(
  Text,
  K,
), Private<V>>>(
  role: Role,
  rows: store.Table<(Text, K), Private<V>, Place, By>,
  earlier_rows: store.Table<(Text, K), Private<V>, Place, By>,
  before: State,
  user_id: Str,
) -> Bool {
  rows.all_changes(earlier_rows, ((tunnel, _), earlier, later) => {
    earlier is none and later?.owner == tunnel and before.role(tunnel, user_id) == role
  })
}

fn is_designed_by_engineer(before: State, after: State, user_id: Str) -> Bool {
  only_added_by(:engineer, after.outlines, before.outlines, before, user_id)
    and only_added_by(:engineer, after.rock_classes, before.rock_classes, before, user_id)
    and only_added_by(:engineer, after.stretches, before.stretches, before, user_id)
    and after.layouts.all_changes(before.layouts, (tunnel, _, later) => {
      later?.owner == tunnel and before.role(tunnel, user_id) == :engineer
    })
}

// Classes from before this rule may tolerate up to 5 m, and stay in use.
fn are_new_classes_strict(before: State, after: State) -> Bool {
  after.rock_classes.all_changes(before.rock_classes, (_, _, later) => {
    unsealed(later) is some(class) and class.underbreak_tolerance <= 0.1
  })
}

fn is_submitted_by_crew(before: State, after: State, user_id: Str) -> Bool {
  only_added_by(:crew, after.sections, before.sections, before, user_id)
    and only_added_by(:crew, after.measurements, before.measurements, before, user_id)
    and only_added_by(:crew, after.surveys, before.surveys, before, user_id)
}

fn is_issued_by_engineer(before: State, after: State, user_id: Str) -> Bool {
  only_added_by(:engineer, after.certificates, before.certificates, before, user_id)
    and only_added_by(:engineer, after.entries, before.entries, before, user_id)
}

fn are_signed(before: State, after: State, signature: Signature) -> Bool {
  after.sections.all_changes(before.sections, (_, _, it) => unsealed(it)?.submitted == signature)
    and after.surveys.all_changes(
      before.surveys,
      (_, _, it) => unsealed(it)?.submitted == signature,
    )
    and after.acceptances.all_changes(before.acceptances, (_, _, it) => unsealed(it) == signature)
    and after.certificates.all_changes(
      before.certificates,
      (_, _, it) => unsealed(it)?.issued == signature,
    )
}

// ## What's submitted

fn are_sections_consistent(before: State, after: State) -> Bool {
  after.measurements.all_changes(before.measurements, (key, _, _) => after.sections.has(key))
    and after.sections.all_changes(before.sections, ((tunnel, id), _, later) => {
      section = unsealed(later) else return false
      measurement = unsealed(after.measurements.get((tunnel, id))) else return false
      class =
        unsealed(after.rock_classes.get((tunnel, section.design.rock_class))) else return false
      assessment.do_faults_fit(section.faults, measurement.findings, class, measurement.points)
    })
}

fn are_reassessments_faithful(before: State, after: State) -> Bool {
  after.sections.all_changes(before.sections, ((tunnel, id), _, later) => {
    section = unsealed(later) else return false
    source_id = section.reassessed_from else return section.original is none
    source = unsealed(before.sections.get((tunnel, source_id))) else return false
    measured = unsealed(before.measurements.get((tunnel, source_id))) else return false
    section.chainage == source.chainage
      and unsealed(after.measurements.get((tunnel, id)))?.points == measured.points
      and section.design != source.design
      and section.original == source.sent_as(source_id)
  })
}

fn are_surveys_faithful(before: State, after: State) -> Bool {
  after.surveys.all_changes(before.surveys, ((tunnel, _), _, later) => {
    unsealed(later) is some(survey)
      and survey.is_backed_by(after.sections, after.rock_classes, tunnel)
  })
}

// Whether all that a survey has copied from its sections and its rock class is as they have it.
pub fn Survey.is_backed_by(self, sections: Sections, classes: RockClasses, tunnel: Str) -> Bool {
  class = unsealed(classes.get((tunnel, @design.rock_class))) else return false
  @price == class.price
    and @stations.all(station => @is_station_backed(station, sections, tunnel))
    and @failing_sections.all(id => @stations.any(station => station.section == id))
}

pub fn Survey.is_station_backed(self, station: Station, sections: Sections, tunnel: Str) -> Bool {
  section = unsealed(sections.get((tunnel, station.section))) else return false
  station.chainage == section.chainage
    and station.areas == section.areas
    and station.original == section.original
    and @design == section.design
    and @failing_sections.has(station.section) == not section.faults.is_empty()
}

// The latest survey is the one with the highest number.
fn are_surveys_numbered(before: State, after: State) -> Bool {
  after.surveys.all_changes(before.surveys, ((tunnel, number), _, _) => {
    number == before.surveys.count_under(tunnel) + 1
  })
}

// ## Acceptance and payment

// This goes back to the sections' own verdicts, and doesn't trust the survey's list of failures.
fn do_accepted_sections_pass(before: State, after: State) -> Bool {
  after.acceptances.all_changes(before.acceptances, ((tunnel, number), _, _) => {
    survey = unsealed(after.surveys.get((tunnel, number))) else return false
    survey.do_sections_pass(after.sections, tunnel)
  })
}

pub fn Survey.do_sections_pass(self, sections: Sections, tunnel: Str) -> Bool {
  @stations.all(station => {
    unsealed(sections.get((tunnel, station.section))) is some(section) and section.faults.is_empty()
  })
}

// This and the next keep a ledger equal to its tunnel's accepted surveys, laid over each other.
fn is_accepted_survey_laid(before: State, after: State) -> Bool {
  after.acceptances.all_changes(before.acceptances, ((tunnel, number), _, _) => {
    survey = unsealed(after.surveys.get((tunnel, number))) else return false
    earlier = unsealed(before.ledgers.get(tunnel)) else Coverage()
    unsealed(after.ledgers.get(tunnel)) == earlier.laid_with(survey.piece(number))
  })
}

fn is_paid_by_acceptance(before: State, after: State) -> Bool {
  after.ledgers.all_changes(before.ledgers, (tunnel, _, later) => {
    later?.owner == tunnel
      and after.acceptances.count_under(tunnel) > before.acceptances.count_under(tunnel)
  })
}

// ## Certificates

fn do_certificates_carry_on(before: State, after: State) -> Bool {
  after.certificates.all_changes(before.certificates, ((tunnel, number), _, later) => {
    figures = unsealed(later)?.figures else return false
    entries = unsealed(after.entries.get((tunnel, number))) else return false
    count = before.certificates.count_under(tunnel)
    previous = unsealed(before.certificates.get((tunnel, count)))?.figures else billing.nothing_yet
    number == count + 1 and figures.amount == entries.amount() and figures.follows(previous)
  })
}

fn is_billed_as_certified(before: State, after: State) -> Bool {
  after.entries.all_changes(before.entries, ((tunnel, number), _, later) => {
    entries = unsealed(later) else return false
    after.certificates.has((tunnel, number))
      and entries.match_changed_lengths(before.certified, after.certified, tunnel)
  })
}

fn Entries.match_changed_lengths(self, before: Coverages, after: Coverages, tunnel: Str) -> Bool {
  claim result == books.match_changed_lengths(
    self,
    books.coverage_of(before, tunnel),
    books.coverage_of(after, tunnel),
  )

  earlier = unsealed(before.get(tunnel)) else Coverage()
  later = unsealed(after.get(tunnel)) else Coverage()
  statement.are_lines_of(@lines, later.unlike(earlier))
    and statement.are_lines_of(@taken_back, earlier.unlike(later))
}

fn is_certified_by_certificate(before: State, after: State) -> Bool {
  after.certified.all_changes(before.certified, (tunnel, _, later) => {
    later?.owner == tunnel
      and after.certificates.count_under(tunnel) > before.certificates.count_under(tunnel)
  })
}

// ## Quotas

inline fn is_within<K: store.SavedKey, V: Copy + Owned + Equal, Place: store.Place<V>, By: store.Indexes<(
  Text,
  K,
), V>>(
  quota: Int,
  rows: store.Table<(Text, K), V, Place, By>,
  earlier_rows: store.Table<(Text, K), V, Place, By>,
) -> Bool {
  rows.all_changes(earlier_rows, ((tunnel, _), _, _) => rows.count_under(tunnel) <= quota)
}

fn is_within_quotas(before: State, after: State) -> Bool {
  is_within(1000, after.outlines, before.outlines)
    and is_within(1000, after.rock_classes, before.rock_classes)
    and is_within(10_000, after.stretches, before.stretches)
    and is_within(100_000, after.sections, before.sections)
    and is_within(50_000, after.surveys, before.surveys)
    and is_within(1000, after.certificates, before.certificates)
}
