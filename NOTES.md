# Notes

## Open questions
None.

## Decided by the owner
1. **Which excess does the contract pay for?** Each rock class has an overbreak tolerance and a pay
   limit, both measured outward from the outline. Only the excess between the two is paid, at the
   class's price. A tolerance of 0 gives a contract that pays from the outline to a pay line. Nobody
   is asked whether the geology or the blasting caused the excess.
2. **Who accepts?** An engineer does, and only a survey whose sections all pass. It's final, though a
   later survey can take its place. Sections may be any distance apart: the engineer judges that.
3. **Which survey is the latest?** The one submitted last, whatever the order of acceptance. It may
   reuse old sections, but can't be accepted if it drops one that's being paid (`dropped_sections`).
4. **What if the design changes after acceptance?** The length keeps its accepted price until a later
   survey of it is accepted.
5. **What is the rock like between two measured points?** It's taken to be straight, and judged like
   the points. So a corner that wasn't measured can fail a section.
6. **May a survey leave out a failed section?** Only if it has one within 0.5 m that clears it.
   Otherwise it can't be accepted (`unresolved_failures`).
7. **Should a narrow slot of rock fail a section?** Not if it's at most twice the tolerance wide,
   though it counts as underbreak. A new class's `underbreak_tolerance` is at most 0.1 m. Stored
   classes keep theirs.
8. **Who takes over if a tunnel's only engineer loses their password?** Nobody can: a password can't
   be changed or reset, and the admin has no say in a team. So give each tunnel two engineers.
9. **Should old sections be refused while a new measurement waits for acceptance?** They aren't, since
   only sections that are being paid can be dropped. So if the crew submits the new sections and then
   the old ones again, and the engineer accepts the old ones first, both are accepted and the old
   figures are paid. That lasts until the crew submits the new sections again. The engineer avoids it
   by accepting surveys in the order that they came.
10. **Should a failure still hold a line once a neighbouring survey has measured it again?** It does,
    since a line goes by its own survey's `unresolved_failures`, ends included. Say that 4 to 8 m is
    accepted, a section at 6 fails, and a new survey of 6 to 8 is accepted. Then 4 to 6 stays held.
    The crew can free it by a survey of it that ends on the newer section. A range that stops short
    of the failure is certified too.
11. **Does a reassessed section count as a new measurement?** It doesn't. Of two scans, the newer is
    the one that was first sent later, whenever either was reassessed. A survey that has a paid
    section's own points, under any design, doesn't drop it. A section with a failure's own points
    clears it only if it was made after the failure.
12. **Does a change of design clear a failure at a survey's end?** It doesn't. A failure belongs to
    one side only if two different designs met at its chainage when it was sent or reassessed. It
    counts at an end, unless it belongs to the side away from the survey and also has another design.
13. **Do the reviews' other findings call for a change?** They don't, so these stand. REVIEWS.md has
    their inputs, and a few smaller ones.
    - Repricing part of a paid span can need a scan to be sent again.
    - Sections whose requests overlap count in the order that they were stored.
    - A later scan nearby clears a failure that reassessing only finds afterward.
    - Replaced sections can come back between newer ones, and are then paid.
    - `rock_to_remove` may not show all the rock at once, and a zone's `depth` is the measured
      surface's.

## Rules that must always hold
1. Excess excavation on one side never cancels intruding rock on the other.
2. A section with too wide a gap between measured points never passes.
3. A survey is never accepted unless all of its sections pass.
4. Each length of tunnel is paid for once, using its latest accepted survey.
5. What was measured or accepted, and the terms that it was judged by, are never rewritten.
6. Only a tunnel's team sees its data. Only its engineers design and accept, and only its crew
   submits.
7. No survey is accepted past a failed section that wasn't measured again.
8. Accepting a survey never discards points that are being paid, unless newer ones replace them.
9. No length is billed twice. Over all certificates, each place is in `lines` at most once more than
   in `taken_back`, and only what was certified there is taken back.
10. Right after a certificate for the whole tunnel with nothing held, all the dues so far plus its
    `retained` equal the statement's amount, to the centime.
11. Only an engineer issues a certificate, and it then never changes.
12. A reassessed section has exactly the faults, areas and findings that its points would get if they
    were sent now.
13. Reassessing alone never changes the statement.
14. However the design changes, an uncleared failure stops every survey across it, and those on at
    least one side.
15. Older points never clear a failure or replace a paid section, and reassessing never makes them
    the newer.
16. Whoever can join can be given a role.

## Other rules
- Accounts can't be removed, since the contract's records name who submitted and accepted. They do so
  by id, and the API gives the name for an id only while that person is on the team.
- A tunnel's last engineer can't leave or take another role (409).
- Someone outside a tunnel's team gets 404 for it, even the admin who created it.
- Points whose ring crosses or touches itself are refused (400). Repeating the first at the end is fine.
- Points that miss the outline, or close off a recess, fail with `rock_intrudes` if any of the rock
  behind them is past the tolerance. Where the measured surface shows no rock to remove, all of that
  rock makes one zone, from its lowest place to its highest. Its `worst` is the deepest of a few
  places in each row, and so may not be the very deepest.
- Offsets are rounded to whole millimetres before they're judged, and under 0.75 mm counts as 0. A
  gap or an offset that equals its limit passes.
- A survey with failing sections can be submitted, to see its volumes. Its `amount` isn't owed.
- A survey can't be accepted once its design has been replaced anywhere along it (409).
- Areas are rounded to 0.001 m². Volumes and amounts are differences of running totals. A running
  volume is the exact one, rounded half up to a litre, and its price is then rounded half up to a
  centime. So a line's amount can be a centime off its volume times its price.
- An arc's radius is at most 10 km. A chainage is within 1,000 km of 0, `max_gap` is at most 100 m,
  and a price at most 100,000 francs.
- A certificate past the tunnel's quota gets 409, after `nothing_to_certify` and `due_differs`. The
  draft is still given.
- A `retention` or an `expected_due` that's null counts as left out.
- `same_design` goes by the names of the outline and the class, and not by their figures. It comes
  before the refusal for the quota.
