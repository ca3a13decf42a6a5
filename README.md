# Tunnel Profile Acceptance

This is an HTTP service for the people who design and dig a tunnel. It compares the measured rock with
the design, shows where rock still has to be removed, and works out how much of the excess excavation
the contract pays for. The work goes in this order:

1. An engineer stores the design. An *outline* is the shape that has to be dug, and a *rock class* has
   the tolerances and the price for one kind of rock. A *stretch* applies an outline and a class from
   one *chainage*, or position along the tunnel, to another.
2. The crew measures points around the rock at one chainage, and sends them as a *section*. The
   service says whether it passes. One such set of points is also called a *scan*.
3. The crew groups sections into a *survey*, which covers the length from its first to its last. The
   length between two neighbouring sections is a *span*. The service works out volumes and an amount.
4. The engineer accepts the survey. The *statement* then says what the contract pays for each length.
5. The engineer issues a *certificate*, which bills what has changed in the statement since the
   earlier ones.

This page has [an example](#an-example), [the API](#the-api), [the rules](#the-rules),
[the limits](#limits), [how to run and upgrade a server](#running-a-server), and
[what's proved and what's only tested](#whats-proved-and-whats-tested).

## An example
Build the server, and start it with no data/ folder from an earlier run:

    stet build
    ADMIN_NAME=admin ADMIN_PASSWORD='a long password' tmp/main

Then run this in another shell, with curl 7.82 or later. It takes 4 m of tunnel from its design to its
first certificate.

```sh
api() { curl -s "127.0.0.1:8080$2" -H "Authorization: Bearer $1" ${3:+--json "$3"}; echo; }
field() { sed -E "s/.*\"$1\":\"([^\"]*)\".*/\1/"; }
account() { curl -s "127.0.0.1:8080/$1" -d "name=$2&password=a long password" | field token; }

admin=$(account login admin); eva=$(account join eva); cla=$(account join cla)
T=/tunnels/$(api $admin /tunnels '{"name":"Albula","engineer":"eva"}' | field id)
curl -sX PUT 127.0.0.1:8080$T/team/cla -H "Authorization: Bearer $eva" --json '{"role":"crew"}'

# A floor, two walls and a half circle, for the first 500 m.
api $eva $T/outlines '{"name":"A","start":{"x":-2,"y":0},"segments":[{"to":{"x":2,"y":0}},
  {"to":{"x":2,"y":2}},{"via":{"x":0,"y":4},"to":{"x":-2,"y":2}},{"to":{"x":-2,"y":0}}]}'
api $eva $T/rock-classes '{"name":"III","underbreak_tolerance":0.02,"overbreak_tolerance":0.1,
  "pay_limit":0.3,"max_gap":2.5,"price":180}'
api $eva $T/stretches '{"from":0,"to":500,"outline":"A","rock_class":"III"}'

points='[{"x":0,"y":0},{"x":2.1,"y":0},{"x":2.2,"y":2},{"x":1.7,"y":3.7},{"x":0,"y":4.4},
  {"x":-1.6,"y":3.6},{"x":-2.2,"y":2},{"x":-2.1,"y":0}]'
a=$(api $cla $T/sections "{\"chainage\":10,\"points\":$points}" | field id)
b=$(api $cla $T/sections "{\"chainage\":14,\"points\":$points}" | field id)
api $cla $T/sections/$a
api $cla $T/surveys "{\"sections\":[\"$a\",\"$b\"]}"
api $eva $T/surveys/1/accept '{}'
api $cla $T/statement
api $cla "$T/certificates/draft?retention=10"
api $eva $T/certificates '{"retention":10}'
```

It prints nine replies, each as a line of JSON. The first three repeat the design, and the others
have these fields among theirs:

| Reply | What to expect |
|-|-|
| The section | `"passes":true` and `"paid_excess":0.836`, in m² |
| The survey | `"paid_excess":3.344`, in m³, and `"amount":601.92`, at 180 francs for each |
| Its acceptance | The same figures, and who `accepted` it and when |
| The statement | `"length":4.000` and `"amount":601.92` |
| The draft certificate | `"number":null`, `"retained":60.19` and `"due":541.73` |
| The certificate | `"number":1`, with the draft's figures |

## The API
Lengths are in metres, with up to three decimals. Areas are in m², volumes in m³ and money in Swiss
francs. A point's `x` is to the right of the tunnel's axis and its `y` is above it.

| Route | Who | What |
|-|-|-|
| `POST /join`, `/login` | anyone | Takes `name` and `password`, and returns a bearer `token`. `POST /logout` ends it |
| `POST /tunnels` | admin | Creates a tunnel from its `name` and its first `engineer` |
| `GET /tunnels` | signed in | Lists the caller's tunnels |
| `PUT`, `DELETE …/team/:name` | engineer | Gives an account the `role` `engineer`, `crew` or `observer`, or removes it |
| `POST …/outlines` | engineer | Stores a closed path, either way round. A segment is a line to `to`, or an arc through `via` |
| `POST …/rock-classes` | engineer | Stores tolerances and a price, as below |
| `POST …/stretches` | engineer | Puts an outline and a class `from` one chainage `to` another, replacing what was there |
| `POST …/sections` | crew | Takes a `chainage`, and `points` in order all around the rock, floor included. Where two stretches meet, `"side":"before"` chooses the first |
| `POST …/sections/:id/reassess` | crew | Makes a new section from a stored one's chainage and points, judged by the design that applies now. The body is `{}`, or has `side` |
| `POST …/surveys` | crew | Takes the ids of `sections`, whose one outline and class apply all the way between them |
| `POST …/surveys/:number/accept` | engineer | Accepts a survey whose sections all pass, and that leaves out none that it needs, as below |
| `GET …/statement?from=&to=` | team | Lists each paid length with its survey, volumes and amount, and their totals |
| `POST …/certificates` | engineer | Issues the next certificate, as below. `from`, `to`, `retention` and `expected_due` are optional |
| `GET …/certificates/draft?from=&to=&retention=` | team | Shows what would be issued now, even if it's empty, with `number` and `issued` null |
| `GET …/certificates`, `/certificates/:number` | team | Shows certificates as they were issued. The list is oldest first, and leaves out their entries |
| `GET …/team`, `/outlines`, `/rock-classes`, `/stretches`, `/sections?from=&to=`, `/sections/:id`, `/surveys`, `/surveys/:number` | team | Shows what's stored |

`…` is `/tunnels/:id`. Lists, apart from stretches, take a `limit`, and the last page's `next` as
`cursor`. An error is `{"error": code, "message": …}`. Send an `idempotency-key` header to make a
write safe to retry. Outlines and classes can't be edited, so give a revision a new name.

A `POST`, `PUT` or `DELETE` at or under `/tunnels` takes no query. With one that isn't empty, it gets
400 `unexpected_query`, whoever sends it, and changes nothing. So a draft's `from`, `to` and
`retention` go in the body when it's issued.

## The rules

### Accounts
Joining under a name with an `@` gets 400 `bad_name`.

**Give each tunnel two engineers.** A password can't be changed or reset, and the admin has no say in
a team, so nobody can take over from an only engineer who loses theirs.

### When a section passes
A section passes unless two neighbouring points are more than its class's `max_gap` apart
(`wide_gaps`), or rock reaches more than `underbreak_tolerance` into the outline (`rock_to_remove`).
Excess never fails it, but `over_excavated` shows where that's past `overbreak_tolerance`. Each such
zone has its ends, its `worst` point and its `depth`. `offsets` has each point's distance from the
outline, which is negative inside.

The rock between two points is taken to be straight, and is judged like them, so a corner that wasn't
measured can fail a section. Rock's depth is its distance from the nearest part of the outline, so a
slot that's up to twice the tolerance wide can still pass undug, however long it is.

`rock_to_remove` may not show all the rock at once. A zone's `depth` is that of the measured surface,
and the rock behind that can be deeper.

### What the contract pays
A class's `overbreak_tolerance` and `pay_limit` are both measured outward from the outline. Only the
excess between the two is paid, whatever caused it. A tolerance of 0 pays from the outline itself.

| Area or volume | What it is |
|-|-|
| `excavated` | All that's inside the measured points |
| `underbreak` | Rock inside the outline, even within tolerance |
| `tolerated_excess` | Excess out to `overbreak_tolerance`, which isn't paid separately |
| `paid_excess` | Excess from there to `pay_limit`, paid at `price` for each m³ |
| `unpaid_excess` | Excess past `pay_limit` |

Volumes take each area to change evenly from one section to the next. Sections may be any distance
apart, so the engineer has to judge whether they're close enough. Survey on from the previous survey's
last section, or the length between the two isn't paid.

### Accepting a survey
An engineer can accept a survey only if all of its sections pass, and its design still applies all
along it. Acceptance is final, though a later survey can take its place. Where accepted surveys
overlap, the one that was submitted last is paid, whatever the order of acceptance.

A survey also can't be accepted while it has `unresolved_failures` or `dropped_sections`, which are
explained below. It can still be submitted. That reply, and reading one survey, have both lists, with
each section's id once, by chainage and then oldest first. They're as things stand at that moment.
Accepting it gets 409 with the list's name, and a message with the lowest chainage at fault. All other
refusals come first, and then `unresolved_failures`. Once a survey is accepted, a later failure shows
in its list but doesn't change its pay, and its `dropped_sections` is empty.

**Accept surveys in the order that they came.** If the crew submits new sections and then the old ones
again, and the engineer accepts the old ones first, both are accepted and the old figures are paid.
That lasts until a further survey of the new sections is accepted.

### Which points are newer
Of two sections, the one whose points were first sent later has the *newer* points, whenever either
was reassessed. The service knows only when points were sent, so old ones that are sent again count as
new. **Sections whose requests overlap count in the order that they were stored,** and a large one
takes longer. So the crew should wait for one's reply before sending another near it.

### Failures that a survey leaves out
A section within 0.5 m of a failed one *clears* it if it has newer points, or if it has the failure's
own and was made after it. So a later scan also clears a failure that reassessing only finds
afterward. A failed section that isn't in a survey is one of its `unresolved_failures` if it's in the
survey's length, ends included, and none of the survey's sections clears it. It may have come before
or after the survey, and under any design.

There's one exception. A failure *belongs to a side* if two different designs met at its chainage when
it was sent or reassessed. That's the side whose design judged it, and later stretches don't change
it. One that's exactly at a survey's end doesn't count if it belongs to the side away from the survey,
and also has another outline or class than the survey's.

### Paid sections that a survey drops
Where a survey would take over the payment for some length of another's span, it has to keep or
replace both of that span's sections, or they're its `dropped_sections`. It keeps one if it has that
one's own points, under any design. It replaces one if its nearest section has newer points, which
aren't in the other survey too. Of two as near, the one with the newer points counts. Sections that
were replaced can come back between newer ones, and are then paid.

### After a change of design
The stored scans can be used again, by *reassessing* them under the new design.
1. The engineer lays the new stretch. What's accepted keeps its price, and a survey that's still
   waiting there gets 409 `design_differs`.
2. The crew reassesses the latest scan at each place along it, with `"side":"before"` at the stretch's
   far end. Each new section has the stored one's id in `reassessed_from`, which is null for one that
   was sent. The stored one doesn't change. If it already has the outline and class that apply, the
   request gets 409 `same_design`, and it can be used as it is. But if its points have failed under
   another design since, reassess that failed section.
3. A new section that fails is a failure like any other, so the crew trims or measures there again.
   It can hold the line that was accepted on its points, but not one that has a later scan there.
4. The crew submits a survey of the new sections, and the engineer accepts it. Only then does the
   statement change. The next certificate bills the length anew, and takes back what it had billed.

**Repricing part of a paid span can need a scan to be sent again.** The span's end that's outside the
new stretch can't be in the new survey, so the section nearest to it needs newer points than it has.

### Certificates
A certificate bills what isn't certified yet. Each place stands certified from one survey, or from
none. A line of the statement for the certificate's range is *held* if one of its survey's present
`unresolved_failures` lies on it, ends included. On the other lines, the line's survey becomes the
certified one. Entries are like the statement's lines. They go by chainage, and adjoining lengths of
one survey make one. Certificates don't affect the statement, or what can be accepted.

A failure holds a line even if a neighbouring survey has cleared it. Say that 4 to 8 m is accepted, a
section at 6 fails, and a new survey of 6 to 8 is accepted. Then 4 to 6 stays held, until a survey of
it that ends on the newer section is accepted. A range that stops short of the failure isn't held.

| Field | What it is |
|-|-|
| `number`, `issued` | Its number in the tunnel, from 1, and who issued it and when |
| `lines` | The lengths whose certified survey changes, priced by the new one |
| `taken_back` | The parts of those that stood certified from another survey, priced by that one |
| `held` | The lengths that would be in `lines` too if nothing were held. They count in no figure |
| `amount` | `lines` less `taken_back`. It may be negative |
| `total` | The `amount` of this and all earlier certificates, whatever their ranges |
| `retention` | The percentage that's kept back, from 0 to 100, with up to two decimals. Unless it's given, it's the last certificate's, or 0 |
| `retained` | That percentage of `total`, rounded half up to a centime |
| `due` | `total`, less `retained` and every earlier `due`. It may be negative |

Issuing gets 409 `nothing_to_certify` if there are no `lines` and `due` is 0. Otherwise it gets 409
`due_differs` if `expected_due` is given and isn't `due`, which the message gives. A refusal changes
nothing, and uses no number.

## Limits
| What | Limit |
|-|-|
| An outline | 100 segments, and a radius of 10 km for an arc |
| A section | 5,000 points |
| The size of either | 50 m from the axis in x and y, and 500 m round |
| A chainage | 1,000 km from 0 |
| A new class's `underbreak_tolerance` | 0.1 m |
| Its `overbreak_tolerance` and `pay_limit` | 5 m |
| Its `max_gap` | 100 m |
| Its `price` | 100,000 francs |
| A survey | 200 sections |
| A tunnel's design | 1,000 outlines, 1,000 classes and 10,000 stretches |
| A tunnel's records | 100,000 sections (sent or reassessed), 50,000 surveys and 1,000 certificates |

A tunnel holds that much as far as the disk allows. Points, findings, surveys and certificates' entries
are read from there when they're needed, and the rest is held in memory too.

Assessing or reassessing the largest section takes about 1 s and 50 MB. A survey that would take over
from 50,000 others takes about 0.7 s to submit, read or accept, and a write that takes over a second
gets 422. If its lists are too long for the reply to be kept, a retry gets 409 `already_done`.

A certificate with 5,000 entries in each of `lines` and `taken_back` takes 0.1 s to issue, or 0.7 s if
each has its own survey of 200 sections. One with 100,000 lines takes 1 s. Other writes wait
meanwhile. Entries aren't limited in number, but issuing gets 422 past 10 s, and 413 past 256 MiB of
memory. With the longest names for an outline and a class, 50,000 entries fit in that and 80,000
don't. Nothing is saved then, so certify shorter ranges. A reply of over 1 MiB, which is about 4,000
entries with short names, isn't kept. A retry then gets 409 `already_done`, so look for the
certificate in the list.

## Running a server
To ship the server, build it with `stet release`. It listens on `HOST` and `PORT` (127.0.0.1:8080),
and keeps its data in the folder `DATA` (data/), where it reserves up to 350 MB. Set `HOSTS` to the
names that it's reached by. `ADMIN_NAME` and `ADMIN_PASSWORD` give it the admin who creates tunnels.

### Upgrading
- **Back up the data folder first.** The earlier build can't open it once it has something new to that
  build, such as a section where two designs meet. One that kept its rows in memory can't open it at
  all.
- **Read a draft certificate afterward.** Failures that were stored before sections had a side belong
  to neither. So one at a survey's end now counts under any design, and can hold a line that's already
  accepted. To free such a line, accept a survey of it with a newer scan within 0.5 m of the failure.
- An account that joined under an e-mail address still logs in, but can't be given a role, so its owner
  should join under another name.
- A class that was stored with an `underbreak_tolerance` of over 0.1 m keeps it, and can still be used.

## What's proved, and what's tested
What's proved is checked for every input by `stet prove --thorough`. What's tested is tried on some
inputs by `stet test --thorough --scripts`.

The proofs take the libraries and the store at their word. They're about calls that return, so it's
only tested that a valid request gets an answer.

**Proved of the design:** no class is added whose `underbreak_tolerance` is over 0.1 m.

**Proved of a section**
- It gets `gap_too_wide` exactly when a gap is too wide, counting the one from its last point to its
  first.
- It gets `rock_intrudes` exactly when rock is past the tolerance at a point, at one of the places
  that are sampled between two points, or anywhere in the core, which is the part of the outline
  that's deeper than the tolerance. With neither fault, it passes.
- If it gets `rock_intrudes`, it has a zone in `rock_to_remove` or an offset past the tolerance.
- Each of the five areas is added up separately, and nothing is taken off it. Excavating more outside
  the outline changes neither the underbreak nor whether there's rock in the core.
- *The geometry that these rely on is only tested:* where the outline, the tolerances, the pay limit
  and the measured surface lie, how far a place is from the outline, and that each millimetre is
  sampled. So are a zone's ends and depth, `over_excavated`, which gaps `wide_gaps` lists, and whether
  the points cross their own path.
- It's stored with the faults, areas and findings that its stored points get under the outline and
  class that it names. Choosing those for its chainage is only tested.
- If it names one in `reassessed_from`, it has that one's chainage and points, and another design.
  Finding the section that the crew asked for, and refusing to reassess it, are only tested.
- Sending or reassessing it changes none of the surveys, acceptances or paid lengths that the
  statement is made from.

**Proved of a survey**
- It's stored with its sections' own chainages, areas, design and failures, and its class's price.
  Its number is higher than any earlier one's in its tunnel.
- It's accepted only if all of its sections pass, and its outline and class apply all along it at
  that moment.
- It's accepted only if it clears each failure that counts against it, and its `unresolved_failures`
  are just those described above. A failure's own points can clear it, so that doesn't show that
  anyone measured again.
- Whatever the designs, a failure that isn't cleared stops every survey across it, and all those on at
  least one side. *It's only tested that a section is stored with the right side.*
- Older points never clear a failure. Once newer ones have, reassessing it doesn't undo that, unless
  the survey has the failure's own points too.
- Wherever it takes over the payment, it keeps or replaces both sections of the span that was paid
  there. Older points never replace one, though they can be added between newer ones, and are then
  paid. If all its points are newer than all the other survey's, they replace each of that one's
  sections. It's only tested that `dropped_sections` lists none that's kept or replaced.
- *The proofs on failures and replacements tell age by the id that points were first sent under,*
  which reassessing is proved to keep. That ids follow the order of storing, even if the clock goes
  back, is only tested. Surveys that were accepted before these rules aren't covered.
- The volume from its first section to any place is exact for areas that change evenly between
  sections, and is then rounded half up to a litre. Each of the five volumes comes from the areas of
  that name, and the amount from the paid excess and the price.
- The amounts for two adjoining parts of it add up to that for both, and none is negative.

**Proved of the statement**
- Each place in the range that has an accepted survey is on exactly one line, which is that of the
  latest such survey. No other place is on any.
- Each line has its survey's design and price, and that survey's volumes and amount for its length.
  Each total is the sum of the lines' figures of that name.

**Proved of certificates**
- No length is billed twice. Counting what was taken back, each certified place is billed exactly
  once, from a survey that's accepted there, and no other place is billed.
- Each line of the statement that isn't held becomes certified, and no other place changes. The three
  lists have just the lengths described above, in order and joined, each priced by its own survey.
- `amount`, `total` and `due` are the sums described above, and a `retention` that's left out is the
  last one. `retained` is rounded half up if `total` isn't negative. It's only tested that `total`
  is never negative.
- After one for the whole tunnel with nothing held, all the dues so far plus its `retained` equal the
  statement's amount.
- They're numbered in order, and never changed or removed.

**Proved of access**
- Only an admin creates a tunnel. Only its engineers change its team, design, accept and certify, and
  only its crew submits. Outlines, classes, sections, surveys and acceptances are never changed or
  removed.
- Each section, survey, acceptance and certificate is stored with the id of whoever made it, and the
  time.
- Only a tunnel's team can read what's in its design, sections, surveys and certificates. It's only
  tested that outsiders can't learn their names, ids or number, list the team, or get a stored reply
  by a retry.
- The check of who is on a team refuses an outsider just as a server with no tunnels would. It's only
  tested that each route makes that check before it gives anything away.

Some of those proofs rest on facts about all the stored rows (src/invariants.stet). It's proved that
a new server has them, and that every change keeps them. They aren't tested at startup, so they don't
cover data that anything else has written.

**Checked on every change, and not proved:** a tunnel keeps an engineer, and keeps to its quotas.

**Only tested**
- The geometry agrees, to 0.001 m² and about a millimetre, with formulas and two separate models: a
  circle, and a profile with arcs of four radii, corners and a niche. It works in rows of a
  millimetre, and doesn't resolve thinner slivers.
- Requests are read and replies are written as described, including a survey's spans. Random histories
  of surveys, acceptances and redesigns are compared with a plain list of metres.
- `unresolved_failures`, `dropped_sections` and the refusals come in the order described. Both lists
  are compared with a plain model, on random histories.
- No reply to an outsider depends on whether a tunnel exists, or on what it holds. How long a reply
  takes isn't compared.
- Each write under `/tunnels` refuses a query, and whoever can join can be given a role.
- A certificate is refused in the two cases described. Random histories of certificates are compared
  with a plain model too.
- A team can store more scans, surveys and certificates than fit in memory.
- Reassessments, acceptances and certificates survive crashes, races and retries.
