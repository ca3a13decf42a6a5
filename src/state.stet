// The stored data, and the rules that every change to it has to follow.
import json { Json }
import server/private_rows { Private }
import server/saved_state { Tx }
import server/store
import ./areas { Quantities }
import ./assessment { Fault, Findings, Points }
import ./billing { Figures }
import ./changes
import ./coverage { Coverage, Number, Piece }
import ./invariants
import ./outline { Drawing }
import ./pricing { Station, Stations }
import ./rock_class { Price, RockClass }
import ./statement { Line }
import ./units { Area, Chainage, Francs }
import ./books

pub type Name = Text
  where not it.is_blank() and it.char_count() <= 80, "must have 1 to 80 characters"

// The account role of the operator's admin, who creates tunnels.
pub const admin_role = 1

pub data Tunnel { name: Name }

// A member's job in one tunnel. An observer only reads.
pub type Role = engineer | crew | observer
pub Role is Json

pub data RoleIndexes { member: store.Index<Text>, engineers: store.Index<Text> }

pub RoleIndexes is store.Indexes<(Text, Text), Role> {
  fn add_keys(edit self, key: (Text, Text), role: Role) {
    (tunnel, member) = key
    @member.add(member)
    if role is :engineer { @engineers.add(tunnel) }
  }
}

// An outline and a rock class, by name.
pub data Design { outline: Name, rock_class: Name }
pub Design is Json

// Where two stretches meet, which of them is meant.
pub type Side = before | after
pub Side is Json

// Who did something, by member id, and when.
pub data Signature { by: Text, at: Moment }
pub Signature is Json

// A measured section's verdict. It passes if it has no faults.
pub data Section {
  chainage: Chainage,
  design: Design,
  faults: List<Fault>,
  areas: Quantities<Area>,
  submitted: Signature,

  // Both are none for a section that was sent. They differ once one is reassessed a second time.
  reassessed_from: Text? = none,
  original: Text? = none,  // the section that its points were sent as

  // If two different designs met at its chainage as it was judged, the side whose design that was.
  // Sections that were stored before this field have none.
  side: Side? = none,
}

pub Section is Json {
  writes_null = true
  skip original
  skip side
}

pub Section is store.Row

// The id that its points were first sent under, which tells their age. `id` is its own.
pub fn Section.sent_as(self, id: Str) -> Str {
  // The rules and the route both call this, so only this claim would notice a mistake in it.
  claim result == changes.section_sent_as(self, id)

  @original else id
}

// The bulk of a section, which lists and surveys don't need.
pub data Measurement { points: Points, findings: Findings }

pub data SectionIndexes { chainage: store.Index<(Text, Int)> }

pub SectionIndexes is store.Indexes<(Text, Text), Private<Section>> {
  fn add_keys(edit self, key: (Text, Text), stored: Private<Section>) {
    @chainage.add((key.0, stored.read_for_index(@chainage).chainage.units))
  }
}

pub data Survey {
  design: Design,
  price: Price,
  stations: Stations,
  failing_sections: List<Text>,
  submitted: Signature,
}

pub fn Survey.from(self) -> Chainage { @stations[0].chainage }
pub fn Survey.to(self) -> Chainage { @stations[@stations.size - 1].chainage }

pub fn Survey.piece(self, number: Number) -> Piece {
  // The rules and the route both call this, so only this claim would notice a mistake in it.
  claim result.number == number
  claim result.from == @stations.first()?.chainage and result.to == @stations.last()?.chainage

  Piece { from: @from(), to: @to(), number }
}

pub data Certificate { figures: Figures, issued: Signature }

// The bulk of a certificate. It's stored as it was priced, so that no later release can change it.
pub data Entries { lines: List<Line>, taken_back: List<Line>, held: List<Line> }
pub Entries is Json

pub fn Entries.amount(self) -> Francs {
  claim result.units == statement.amount_of(@lines) - statement.amount_of(@taken_back)

  @lines.sum(it => it.estimate.value.amount) - @taken_back.sum(it => it.estimate.value.amount)
}

// The tables that are also passed around by themselves.
pub type RockClasses = store.Table<(Text, Text), Private<RockClass>>
pub type Sections = store.Table<(Text, Text), Private<Section>, store.InMemory, SectionIndexes>
pub type Surveys = store.Table<(Text, Int), Private<Survey>, store.OnDisk>
pub type Acceptances = store.Table<(Text, Int), Private<Signature>>
pub type Certificates = store.Table<(Text, Int), Private<Certificate>>
pub type AllEntries = store.Table<(Text, Int), Private<Entries>, store.OnDisk>
pub type Coverages = store.Table<Text, Private<Coverage>>

// Each key begins with a tunnel's id, which is also the owner of each Private row.
pub type State {
  pub tunnels: store.Table<Text, Private<Tunnel>> = store.Table(),
  pub roles: store.Table<(Text, Text), Role, store.InMemory, RoleIndexes> = store.Table(),

  pub outlines: store.Table<(Text, Text), Private<Drawing>> = store.Table(),  // by name
  pub rock_classes: RockClasses = store.Table(),  // by name
  pub stretches: store.Table<(Text, Int), Private<Design>> = store.Table(),  // numbered from 1
  pub layouts: Coverages = store.Table(),  // where each stretch applies

  pub sections: Sections = store.Table(),  // by id

  // These two can outgrow memory. The first is by section, and the second is numbered from 1.
  pub measurements: store.Table<(Text, Text), Private<Measurement>, store.OnDisk> = store.Table(),
  pub surveys: Surveys = store.Table(),

  pub acceptances: Acceptances = store.Table(),  // by survey
  pub ledgers: Coverages = store.Table(),        // where each survey is paid

  // Certificates are numbered from 1, and their entries can outgrow memory.
  pub certificates: Certificates = store.Table(),
  pub entries: AllEntries = store.Table(),
  pub certified: Coverages = store.Table(),  // where each survey stands certified
}

pub State is store.Tables

pub const database = saved_state.Database<State>.new()

pub fn State.role(self, tunnel: Str, member: Str) -> Role? { @roles.get((tunnel, member)) }

pub State is saved_state.Stored {
  keeps_members = true

  fn rules(before: State, after: State, edit tx: Tx) {
    // A new table won't compile until it's listed here.
    State {
      tunnels: _,
      roles: _,
      outlines: _,
      rock_classes: _,
      stretches: _,
      layouts: _,
      sections: _,
      measurements: _,
      surveys: _,
      acceptances: _,
      ledgers: _,
      certificates: _,
      entries: _,
      certified: _,
    } = after

    kept_tunnels = tx.keeps_rule(
      "only an admin creates a tunnel, and it then stays",
      is_created_by_admin(before, after, tx.role),
    )
    proved require kept_tunnels

    kept_teams = tx.keeps_rule(
      "only its engineers change a tunnel's team",
      is_team_set_by_engineer(before, after, tx.user_id),
    )
    proved require kept_teams

    kept_design = tx.keeps_rule(
      "only an engineer adds to the design, and nobody rewrites it",
      is_designed_by_engineer(before, after, tx.user_id),
    )
    proved require kept_design

    kept_tolerances = tx.keeps_rule(
      "a new rock class tolerates at most 0.1 m of rock",
      are_new_classes_strict(before, after),
    )
    proved require kept_tolerances

    kept_submissions = tx.keeps_rule(
      "only the crew submits, and nobody rewrites it",
      is_submitted_by_crew(before, after, tx.user_id),
    )
    proved require kept_submissions

    kept_sections = tx.keeps_rule(
      "a section's faults fit its points and findings",
      are_sections_consistent(before, after),
    )
    proved require kept_sections

    kept_sources = tx.keeps_rule(
      "a reassessed section has its source's chainage and points, and another design",
      are_reassessments_faithful(before, after),
    )
    proved require kept_sources

    kept_surveys = tx.keeps_rule(
      "a survey has its sections' figures and its rock class's price",
      are_surveys_faithful(before, after),
    )
    proved require kept_surveys

    kept_numbers =
      tx.keeps_rule("surveys are numbered in order", are_surveys_numbered(before, after))
    proved require kept_numbers

    kept_acceptances = tx.keeps_rule(
      "only an engineer accepts, and that's final",
      only_added_by(:engineer, after.acceptances, before.acceptances, before, tx.user_id),
    )
    proved require kept_acceptances

    kept_certificates = tx.keeps_rule(
      "only an engineer issues a certificate, and that's final",
      is_issued_by_engineer(before, after, tx.user_id),
    )
    proved require kept_certificates

    kept_signatures = tx.keeps_rule(
      "a record says who made it, and when",
      are_signed(before, after, Signature { by: tx.user_id, at: tx.now }),
    )
    proved require kept_signatures

    kept_laid = tx.keeps_rule(
      "an accepted survey is paid wherever it's the latest",
      is_accepted_survey_laid(before, after),
    )
    proved require kept_laid

    kept_ledgers =
      tx.keeps_rule("only an acceptance changes what's paid", is_paid_by_acceptance(before, after))
    proved require kept_ledgers

    kept_sequence = tx.keeps_rule(
      "a certificate's number and figures carry on from the last one's",
      do_certificates_carry_on(before, after),
    )
    proved require kept_sequence

    kept_billed = tx.keeps_rule(
      "what's billed and taken back is the change in what's certified",
      is_billed_as_certified(before, after),
    )
    proved require kept_billed

    kept_certified = tx.keeps_rule(
      "only a certificate changes what's certified",
      is_certified_by_certificate(before, after),
    )
    proved require kept_certified

    // This is proved below, since that takes the invariants.
    sections_pass = do_accepted_sections_pass(before, after)
    tx.guard_rule("all of an accepted survey's sections pass", sections_pass)

    // A request may break these two, and then gets 409 with the message.
    tx.guard_rule(
      "a tunnel has an engineer",
      has_engineer(before, after),
      message: "A tunnel needs an engineer.",
    )
    tx.guard_rule(
      "a tunnel keeps to its quotas",
      is_within_quotas(before, after),
      message: "The tunnel is at its quota.",
    )

    if not tx.skips_proof {
      proved require changes.are_new_sections_assessed(before, after)
      proved require changes.is_pay_kept_by_new_sections(before, after)
      proved require changes.are_new_acceptances_designed(before, after)
      proved require changes.are_paid_sections_kept(before, after)
      proved require if invariants.hold(before) { invariants.hold(after) }
      proved require if invariants.hold(before) {
        changes.is_newest_highest(before.surveys, after.surveys)
      }

      proved require if invariants.hold(before) { sections_pass }
      proved require if invariants.hold(before) { changes.are_failures_cleared(before, after) }
    }
  }
}

// ## Who may change what

fn is_created_by_admin(before: State, after: State, account_role: Int) -> Bool {
  after.tunnels.all_changes(before.tunnels, (_, earlier, _) => {
    earlier is none and account_role >= admin_role
  })
}

fn is_team_set_by_engineer(before: State, after: State, user_id: Str) -> Bool {
  after.roles.all_changes(before.roles, ((tunnel, _), _, _) => {
    is_new = after.tunnels.has(tunnel) and not before.tunnels.has(tunnel)
    is_new or before.role(tunnel, user_id) == :engineer
  })
}

fn has_engineer(before: State, after: State) -> Bool {
  after.roles.all_changes(before.roles, ((tunnel, _), _, _) => {
    after.roles.count_by(it => it.engineers, tunnel) > 0
  })
}

// Whether this change only adds rows to a table, each of which belongs to the tunnel in its key,
// where the user has this role.
inline fn only_added_by<K: store.SavedKey, V: Copy + Owned + Equal, Place: store.Place<Private<V>>, By: store.Indexes<(
  Text,
  K,
), Private<V>>>(
  role: Role,
  rows: store.Table<(Text, K), Private<V>, Place, By>,
  earlier_rows: store.Table<(Text, K), Private<V>, Place, By>,
  before: State,
  user_id: Str,
) -> Bool {
  rows.all_changes(earlier_rows, ((tunnel, _), earlier, later) => {
    earlier is none and later?.owner == tunnel and before.role(tunnel, user_id) == role
  })
}

fn is_designed_by_engineer(before: State, after: State, user_id: Str) -> Bool {
  only_added_by(:engineer, after.outlines, before.outlines, before, user_id)
    and only_added_by(:engineer, after.rock_classes, before.rock_classes, before, user_id)
    and only_added_by(:engineer, after.stretches, before.stretches, before, user_id)
    and after.layouts.all_changes(before.layouts, (tunnel, _, later) => {
      later?.owner == tunnel and before.role(tunnel, user_id) == :engineer
    })
}

// Classes from before this rule may tolerate up to 5 m, and stay in use.
fn are_new_classes_strict(before: State, after: State) -> Bool {
  after.rock_classes.all_changes(before.rock_classes, (_, _, later) => {
    unsealed(later) is some(class) and class.underbreak_tolerance <= 0.1
  })
}

fn is_submitted_by_crew(before: State, after: State, user_id: Str) -> Bool {
  only_added_by(:crew, after.sections, before.sections, before, user_id)
    and only_added_by(:crew, after.measurements, before.measurements, before, user_id)
    and only_added_by(:crew, after.surveys, before.surveys, before, user_id)
}

fn is_issued_by_engineer(before: State, after: State, user_id: Str) -> Bool {
  only_added_by(:engineer, after.certificates, before.certificates, before, user_id)
    and only_added_by(:engineer, after.entries, before.entries, before, user_id)
}

fn are_signed(before: State, after: State, signature: Signature) -> Bool {
  after.sections.all_changes(before.sections, (_, _, it) => unsealed(it)?.submitted == signature)
    and after.surveys.all_changes(
      before.surveys,
      (_, _, it) => unsealed(it)?.submitted == signature,
    )
    and after.acceptances.all_changes(before.acceptances, (_, _, it) => unsealed(it) == signature)
    and after.certificates.all_changes(
      before.certificates,
      (_, _, it) => unsealed(it)?.issued == signature,
    )
}

// ## What's submitted

// Only the rules may call this, since it reads any tunnel's rows.
fn unsealed<T: Copy + Owned>(stored: Private<T>?) -> T? {
  row = try stored
  row.read(private_rows.read_as(row.owner))
}

fn are_sections_consistent(before: State, after: State) -> Bool {
  after.measurements.all_changes(before.measurements, (key, _, _) => after.sections.has(key))
    and after.sections.all_changes(before.sections, ((tunnel, id), _, later) => {
      section = unsealed(later) else return false
      measurement = unsealed(after.measurements.get((tunnel, id))) else return false
      class =
        unsealed(after.rock_classes.get((tunnel, section.design.rock_class))) else return false
      assessment.do_faults_fit(section.faults, measurement.findings, class, measurement.points)
    })
}

fn are_reassessments_faithful(before: State, after: State) -> Bool {
  after.sections.all_changes(before.sections, ((tunnel, id), _, later) => {
    section = unsealed(later) else return false
    source_id = section.reassessed_from else return section.original is none
    source = unsealed(before.sections.get((tunnel, source_id))) else return false
    measured = unsealed(before.measurements.get((tunnel, source_id))) else return false
    section.chainage == source.chainage
      and unsealed(after.measurements.get((tunnel, id)))?.points == measured.points
      and section.design != source.design
      and section.original == source.sent_as(source_id)
  })
}

fn are_surveys_faithful(before: State, after: State) -> Bool {
  after.surveys.all_changes(before.surveys, ((tunnel, _), _, later) => {
    unsealed(later) is some(survey)
      and survey.is_backed_by(after.sections, after.rock_classes, tunnel)
  })
}

// Whether all that a survey has copied from its sections and its rock class is as they have it.
pub fn Survey.is_backed_by(self, sections: Sections, classes: RockClasses, tunnel: Str) -> Bool {
  class = unsealed(classes.get((tunnel, @design.rock_class))) else return false
  @price == class.price
    and @stations.all(station => @is_station_backed(station, sections, tunnel))
    and @failing_sections.all(id => @stations.any(station => station.section == id))
}

pub fn Survey.is_station_backed(self, station: Station, sections: Sections, tunnel: Str) -> Bool {
  section = unsealed(sections.get((tunnel, station.section))) else return false
  station.chainage == section.chainage
    and station.areas == section.areas
    and station.original == section.original
    and @design == section.design
    and @failing_sections.has(station.section) == not section.faults.is_empty()
}

// The latest survey is the one with the highest number.
fn are_surveys_numbered(before: State, after: State) -> Bool {
  after.surveys.all_changes(before.surveys, ((tunnel, number), _, _) => {
    number == before.surveys.count_under(tunnel) + 1
  })
}

// ## Acceptance and payment

// This goes back to the sections' own verdicts, and doesn't trust the survey's list of failures.
fn do_accepted_sections_pass(before: State, after: State) -> Bool {
  after.acceptances.all_changes(before.acceptances, ((tunnel, number), _, _) => {
    survey = unsealed(after.surveys.get((tunnel, number))) else return false
    survey.do_sections_pass(after.sections, tunnel)
  })
}

pub fn Survey.do_sections_pass(self, sections: Sections, tunnel: Str) -> Bool {
  @stations.all(station => {
    unsealed(sections.get((tunnel, station.section))) is some(section) and section.faults.is_empty()
  })
}

// This and the next keep a ledger equal to its tunnel's accepted surveys, laid over each other.
fn is_accepted_survey_laid(before: State, after: State) -> Bool {
  after.acceptances.all_changes(before.acceptances, ((tunnel, number), _, _) => {
    survey = unsealed(after.surveys.get((tunnel, number))) else return false
    earlier = unsealed(before.ledgers.get(tunnel)) else Coverage()
    unsealed(after.ledgers.get(tunnel)) == earlier.laid_with(survey.piece(number))
  })
}

fn is_paid_by_acceptance(before: State, after: State) -> Bool {
  after.ledgers.all_changes(before.ledgers, (tunnel, _, later) => {
    later?.owner == tunnel
      and after.acceptances.count_under(tunnel) > before.acceptances.count_under(tunnel)
  })
}

// ## Certificates

fn do_certificates_carry_on(before: State, after: State) -> Bool {
  after.certificates.all_changes(before.certificates, ((tunnel, number), _, later) => {
    figures = unsealed(later)?.figures else return false
    entries = unsealed(after.entries.get((tunnel, number))) else return false
    count = before.certificates.count_under(tunnel)
    previous = unsealed(before.certificates.get((tunnel, count)))?.figures else billing.nothing_yet
    number == count + 1 and figures.amount == entries.amount() and figures.follows(previous)
  })
}

fn is_billed_as_certified(before: State, after: State) -> Bool {
  after.entries.all_changes(before.entries, ((tunnel, number), _, later) => {
    entries = unsealed(later) else return false
    after.certificates.has((tunnel, number))
      and entries.match_changed_lengths(before.certified, after.certified, tunnel)
  })
}

fn Entries.match_changed_lengths(self, before: Coverages, after: Coverages, tunnel: Str) -> Bool {
  claim result == books.match_changed_lengths(
    self,
    books.coverage_of(before, tunnel),
    books.coverage_of(after, tunnel),
  )

  earlier = unsealed(before.get(tunnel)) else Coverage()
  later = unsealed(after.get(tunnel)) else Coverage()
  statement.are_lines_of(@lines, later.unlike(earlier))
    and statement.are_lines_of(@taken_back, earlier.unlike(later))
}

fn is_certified_by_certificate(before: State, after: State) -> Bool {
  after.certified.all_changes(before.certified, (tunnel, _, later) => {
    later?.owner == tunnel
      and after.certificates.count_under(tunnel) > before.certificates.count_under(tunnel)
  })
}

// ## Quotas

inline fn is_within<K: store.SavedKey, V: Copy + Owned + Equal, Place: store.Place<V>>(
  quota: Int,
  rows: store.Table<(Text, K), V, Place>,
  earlier_rows: store.Table<(Text, K), V, Place>,
) -> Bool {
  rows.all_changes(earlier_rows, ((tunnel, _), _, _) => rows.count_under(tunnel) <= quota)
}

fn is_within_quotas(before: State, after: State) -> Bool {
  is_within(1000, after.outlines, before.outlines)
    and is_within(1000, after.rock_classes, before.rock_classes)
    and is_within(10_000, after.stretches, before.stretches)
    and is_within(100_000, after.measurements, before.measurements)
    and is_within(50_000, after.surveys, before.surveys)
    and is_within(1000, after.certificates, before.certificates)
}
