# Notes

## Rules that must always hold
1. Excess excavation on one side never cancels intruding rock on the other.
2. A section with too wide a gap between measured points never passes.
3. A survey is never accepted unless all of its sections pass.
4. However the design changes, a failed section stops every survey across it that doesn't clear it,
   and those on at least one side.
5. Accepting a survey never discards points that are being paid, unless newer ones replace them. Nor
   do older points ever clear a failure, and reassessing never makes them the newer.
6. Each length of tunnel is paid for once, using its latest accepted survey.
7. No length is billed twice. Over all certificates, each place is in `lines` at most once more than
   in `taken_back`, and only what was certified there is taken back.
8. Right after a certificate for the whole tunnel with nothing held, all the dues so far plus its
   `retained` equal the statement's amount, to the centime.
9. A reassessed section has exactly the faults, areas and findings that its points would get if they
   were sent now.
10. Reassessing alone never changes the statement.
11. What was measured, accepted or issued, and the terms that it was judged by, are never rewritten.
12. Only a tunnel's team sees its data. Only its engineers design, accept and issue certificates, and
    only its crew submits.
13. Whoever can join can be given a role.

## Other rules
- Accounts can't be removed, since the contract's records name who submitted and accepted. They do so
  by id, and the API gives the name for an id only while that person is on the team.
- A tunnel's last engineer can't leave or take another role (409).
- Someone outside a tunnel's team gets 404 for it, even the admin who created it.
- Points whose ring crosses or touches itself are refused (400). Repeating the first at the end is fine.
- Points that miss the outline, or close off a recess, fail with `rock_intrudes` if any of the rock
  behind them is past the tolerance. Where the measured surface shows no rock to remove, all of that
  rock makes one zone, from its lowest place to its highest. Its `worst` is the deepest of a few
  places in each row, and so may not be the very deepest.
- Offsets are rounded to whole millimetres before they're judged, and under 0.75 mm counts as 0. A
  gap or an offset that equals its limit passes.
- A survey with failing sections can be submitted, to see its volumes. Its `amount` isn't owed.
- Areas are rounded to 0.001 m². Volumes and amounts are differences of running totals. A running
  volume is the exact one, rounded half up to a litre, and its price is then rounded half up to a
  centime. So a line's amount can be a centime off its volume times its price.
- A certificate past the tunnel's quota gets 409, after `nothing_to_certify` and `due_differs`. The
  draft is still given.
- A `retention` or an `expected_due` that's null counts as left out.
- `same_design` goes by the names of the outline and the class, and not by their figures. It comes
  before the refusal for the quota.
