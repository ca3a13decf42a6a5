// The rules that every change to the tables has to follow. A change that breaks one that runs isn't
// saved. One that's proved can't be broken by any route, or `stet prove` would fail.
part of state

pub State is saved_state.Stored {
  keeps_members = true

  fn rules(before: State, after: State, edit tx: Tx) {
    // A new table won't compile until it's listed here.
    State {
      tunnels: _,
      roles: _,
      outlines: _,
      rock_classes: _,
      stretches: _,
      layouts: _,
      sections: _,
      measurements: _,
      surveys: _,
      acceptances: _,
      ledgers: _,
      certificates: _,
      entries: _,
      certified: _,
    } = after

    // These run, and are proved.
    keep_team_and_design_rules(before, after, edit tx)
    keep_submission_rules(before, after, edit tx)
    keep_signing_rules(before, after, edit tx)
    keep_payment_rules(before, after, edit tx)

    // This runs too, but it's proved below, since that takes the invariants.
    sections_pass = do_accepted_sections_pass(before, after)
    tx.guard_rule("all of an accepted survey's sections pass", sections_pass)

    // These only run.
    guard_limits(before, after, edit tx)

    // These are only proved, since they'd be too slow to run, or are about rows that a change
    // doesn't read. The `if` leaves out the changes in state.tests, which break rules on purpose,
    // as `keeps_rule` does by itself. package.stet keeps a route from skipping its proof.
    //
    // They have to stay here. Without a `proved require` of its own, this function would have to
    // prove its helpers' for any change at all, and not leave them to the routes.
    if not tx.skips_proof {
      proved require changes.are_new_sections_assessed(before, after)
      proved require changes.is_pay_kept_by_new_sections(before, after)
      proved require changes.are_new_acceptances_designed(before, after)
      proved require changes.are_paid_sections_kept(before, after)
      proved require if invariants.hold(before) { invariants.hold(after) }
      proved require if invariants.hold(before) {
        changes.is_newest_highest(before.surveys, after.surveys)
      }

      proved require if invariants.hold(before) { sections_pass }
      proved require if invariants.hold(before) { changes.are_failures_cleared(before, after) }
    }
  }
}

// ## Rules that run, and are proved

inline fn keep_team_and_design_rules(before: State, after: State, edit tx: Tx) {
  kept_tunnels = tx.keeps_rule(
    "only an admin creates a tunnel, and it then stays",
    is_created_by_admin(before, after, tx.role),
  )
  proved require kept_tunnels

  kept_teams = tx.keeps_rule(
    "only its engineers change a tunnel's team",
    is_team_set_by_engineer(before, after, tx.user_id),
  )
  proved require kept_teams

  kept_design = tx.keeps_rule(
    "only an engineer adds to the design, and nobody rewrites it",
    is_designed_by_engineer(before, after, tx.user_id),
  )
  proved require kept_design

  kept_tolerances = tx.keeps_rule(
    "a new rock class tolerates at most 0.1 m of rock",
    are_new_classes_strict(before, after),
  )
  proved require kept_tolerances
}

inline fn keep_submission_rules(before: State, after: State, edit tx: Tx) {
  kept_submissions = tx.keeps_rule(
    "only the crew submits, and nobody rewrites it",
    is_submitted_by_crew(before, after, tx.user_id),
  )
  proved require kept_submissions

  kept_sections = tx.keeps_rule(
    "a section's faults fit its points and findings",
    are_sections_consistent(before, after),
  )
  proved require kept_sections

  kept_sources = tx.keeps_rule(
    "a reassessed section has its source's chainage and points, and another design",
    are_reassessments_faithful(before, after),
  )
  proved require kept_sources

  kept_surveys = tx.keeps_rule(
    "a survey has its sections' figures and its rock class's price",
    are_surveys_faithful(before, after),
  )
  proved require kept_surveys

  kept_numbers = tx.keeps_rule("surveys are numbered in order", are_surveys_numbered(before, after))
  proved require kept_numbers
}

inline fn keep_signing_rules(before: State, after: State, edit tx: Tx) {
  kept_acceptances = tx.keeps_rule(
    "only an engineer accepts, and that's final",
    only_added_by(:engineer, after.acceptances, before.acceptances, before, tx.user_id),
  )
  proved require kept_acceptances

  kept_certificates = tx.keeps_rule(
    "only an engineer issues a certificate, and that's final",
    is_issued_by_engineer(before, after, tx.user_id),
  )
  proved require kept_certificates

  kept_signatures = tx.keeps_rule(
    "a record says who made it, and when",
    are_signed(before, after, Signature { by: tx.user_id, at: tx.now }),
  )
  proved require kept_signatures
}

inline fn keep_payment_rules(before: State, after: State, edit tx: Tx) {
  kept_laid = tx.keeps_rule(
    "an accepted survey is paid wherever it's the latest",
    is_accepted_survey_laid(before, after),
  )
  proved require kept_laid

  kept_ledgers =
    tx.keeps_rule("only an acceptance changes what's paid", is_paid_by_acceptance(before, after))
  proved require kept_ledgers

  kept_sequence = tx.keeps_rule(
    "a certificate's number and figures carry on from the last one's",
    do_certificates_carry_on(before, after),
  )
  proved require kept_sequence

  kept_billed = tx.keeps_rule(
    "what's billed and taken back is the change in what's certified",
    is_billed_as_certified(before, after),
  )
  proved require kept_billed

  kept_certified = tx.keeps_rule(
    "only a certificate changes what's certified",
    is_certified_by_certificate(before, after),
  )
  proved require kept_certified
}

// ## Rules that only run

// A request may break these, and then gets 409 with the message.
inline fn guard_limits(before: State, after: State, edit tx: Tx) {
  tx.guard_rule(
    "a tunnel has an engineer",
    has_engineer(before, after),
    message: "A tunnel needs an engineer.",
  )
  tx.guard_rule(
    "a tunnel keeps to its quotas",
    is_within_quotas(before, after),
    message: "The tunnel is at its quota.",
  )
}
