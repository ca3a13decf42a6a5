# Reviews

## 2027-01-08, at 646e1e4

Three bugs, all of them refusals after a change of design. I saw no lost data, panic or leak, and no
sum that didn't add up.

**Tried on the built server, and found right**
- 63 drawn outlines of lines and arcs, many not convex, against a separate model. Offsets agree to a
  millimetre, and areas to 0.003 m², which is about that model's precision. Each reassessed section
  equalled the same points sent afresh.
- Reassessing as each kind of caller, with bad bodies and another tunnel's ids. Odd ranges, cursors,
  names and rings. Retries after a kill, after leaving the team, and eight at once.
- Folders from the builds at d87ae59 and 5fff2b6, stopped or killed: read, reassessed and certified.
- 40 of the largest reassessments at once (6 s; the server's memory peaked near 1 GB in that run),
  and a survey of 200 reassessed scans of 5,000 points, through a kill to its certificate.

Each case below begins with a new tunnel, with outline A, classes P and Q, and the *high* and *low*
sections of TICKET.md at that commit. P applies from 0 to 100 m. A *tight* section has its roof at
2.9 m, and fails. "Before" means `"side":"before"`.

### Bugs
The first two follow the letter of README.md's rule for replacing a paid section, and break what it
and NOTES.md promise elsewhere. Both bear on open question 11.

**1. Reassessed old points keep a later measurement from being paid.**
- *Input:* Send highs at 0 and 4. Lay Q. Send lows at 0 and 4, as survey 1 (120.00). Reassess the
  highs, as survey 2 (360.00). Accept 2 and then 1. Submit the lows again as survey 3, and accept it.
- *Right:* It's accepted, and the statement says 120.00. The lows are the later measurement, and
  "reassessing doesn't make points new". By decision 9, the old figures last only "until the crew
  submits the new sections again". That works if the highs were sent under Q to begin with.
- *Seen:* 409 `dropped_sections`, "has no newer one in its place". Reassessing a low gets 409
  `same_design`. The statement stays at 360.00, and a certificate bills that.

**2. README.md's steps after a change of design can't reprice the first part of a paid span.**
- *Input:* Send highs at 0, 2 and 4, in that order. Accept a survey of 0 and 4 (400.00). Lay Q from
  0 to 2. Reassess the high at 0, and the one at 2 before. Accept a survey of those two.
- *Right:* It's accepted, for a statement of 380.00. README.md says that "no scan has to be sent
  again", and the ticket that a reassessed section goes in a survey "like any other". With Q from 2
  on instead, the reassessed 2 and 4 are accepted.
- *Seen:* 409 `dropped_sections`, for the section at 4. That one can't be reassessed (`same_design`)
  or join the survey (`mixed_design`), and accepting 2 to 4 under P first doesn't help. Sending the
  very same points at 2 again is accepted, for 380.00.

**3. A section that gets `same_design` can't always "be used as it is".**
- *Input:* Accept highs at 0 and 4. Lay Q, reassess both, and accept those (360.00). Lay P again.
  Reassessing the first high gets 409 `same_design`, so accept a new survey of the first two highs.
- *Right:* It's accepted, for 400.00, as step 2 in README.md says. They're the points being paid.
- *Seen:* 409 `dropped_sections`. Reassessing the two sections under Q does work, so this is minor.

### For the owner to decide
README.md or NOTES.md allows each of these, but each can hurt.

1. **Should cutting a survey at a failed section get it accepted?** Lay Q from 0 to 4. Send a high at
   0, a high at 4 before, and then a tight at 4, which is judged by P. Lay Q from 4 on, and send a high
   at 8. A survey of 0, 4 and 8 gets `unresolved_failures`. But surveys of 0 to 4 and 4 to 8 are both
   accepted, and 720.00 is certified with nothing held. The last scan at 4 failed and nobody measured
   again, so the exception for another design at an end defeats rule 7.
2. **Should a neighbour that was measured before a failure was found clear it?** Under a class that
   tolerates 0.1 m, send a high at 0, a tight at 2 (it passes), and highs at 2.5 and 4. Lay P, and
   reassess all four in that order. The tight now fails, but a survey of the other three is accepted
   and certified, with no trimming or new scan. Reassessed in the opposite order, it's refused.
3. **Question 12's way out can overpay.** Lay an outline 4 m high from 4 on. Accept lows at 0 and at 4
   before. A scan at 4 with its roof at 3.9 m fails, and the next, at 4 m, passes. Lay Q with A
   from 0 to 4. The reassessed lows (120.00) are refused for that failure. Reassessing the
   later scan in place of the low at 4 counts the larger profile as excess, and is accepted for 240.00.
4. **Should one reassessment by mistake cost a new scan?** Send a tight at 2. Lay Q, and accept highs
   at 0, 2 and 4. Reassess the tight. All 360.00 is held, a new survey of the highs is refused, and
   the high at 2 gets `same_design`. README.md warns of this, but the service doesn't. Likewise, a
   section that fails under a stretch that was laid by mistake still holds its line once the old
   design is back. Reassessing it again, and accepting a new survey, frees that one.
5. **Should replaced sections come back between newer ones?** Accept highs at 0, 0.5, 3.5 and 4
   (400.00), and then lows at 0 and 4 (160.00). A survey of the lows with the old highs at 0.5 and 3.5
   drops nothing, and is accepted for 370.00.

I also saw these, which the owner has already settled. Old points that are sent again clear a later
failure. Two certificates that stop 1 mm either side of a failure bill 399.80 of a held 400.00. A
slot 0.2 m wide and 1 m deep passes undug at a tolerance of 0.1 m.

## 2027-01-08, a second review, at cfdb7aa

The code is the same, so I looked where the review above didn't, and didn't repeat its cases. I found
two more bugs. The cases begin as above, and the numbers carry on from there.

**Tried on the built server, and found right**
- The quotas for outlines, classes, stretches, sections and surveys, each filled and then exceeded.
  With 100,000 sections and 50,000 accepted surveys, the statement, a certificate and a restart after
  a kill each took under a second.
- Certificates with the longest names: 60,000 entries are issued and read back, and 70,000 get 413
  and save nothing. One from 20,000 surveys of 200 sections took 1 s.
- Data files that are missing, cut short or overwritten: it refuses to start, or answers as before,
  apart from one case at the end. A write past a file size limit gets 507, and loses nothing. A second
  server on the same folder is refused, and a link to the folder works.
- 127 drawn outlines, some far smaller than their pay limit, each also mirrored, turned and moved.
  Faults and offsets are the same, and areas within 0.001 m². Arcs that retrace themselves, a blade of
  rock 1 mm thick, rock exactly at the tolerance, noisy scans, and a section with 60,000 zones.
- Odd forms of numbers, paging over negative chainages, a sum of 15 digits, one idempotency key in two
  tunnels, a logout through a kill, `ADMIN_NAME` set to a member's name, and README.md's example.

### Bugs

**4. An account that's named by an e-mail address can never be put on a team.**
- *Input:* `POST /join` with the name `anna.meier@example.ch`. It gets 200, and so does logging in.
  The engineer sends `PUT …/team/anna.meier@example.ch` with `{"role":"crew"}`. Or the admin sends
  `POST /tunnels` with that name as `engineer`.
- *Right:* 204 and 201, since README.md lets any account have a role. If such names aren't wanted,
  joining should refuse them and say why.
- *Seen:* Both get 404 `no_member`, "nobody has that name", while joining again gets 409 `taken`. It's
  the same with `%40`, after a restart, and for `anna@albula` and `crew@3`. The reply to joining has
  `"unconfirmed":true`, but no route confirms an account. The person has to join under another name,
  and nothing tells them so.

**5. Minor: a scan can clear a failure that arrived just after it.**
- *Input:* Lay a circle of radius 5 m with P. A *rough* scan has 5,000 points around it, at 5.23 and
  5.17 m in turn, and passes. Send roughs at 0 and 4. Send a rough at 2, and 20 ms after its last byte,
  on another connection, 50 points at a radius of 4.9 m at 2, which fail. Accept a survey of the roughs.
- *Right:* 409 `unresolved_failures`, by rule 7. The failure was sent last, and README.md says that
  age goes by "when a section was sent", and that "ids follow the order of arrival".
- *Seen:* In 10 tries of 10, the rough counted as the newer. The survey was accepted, and 2,562.40 was
  certified with nothing held. With 200 ms between the two, it was always refused. So it takes
  requests that overlap, as when a crew uploads a day's scans in order, several at a time.

### For the owner to decide

6. **Should issuing a certificate ignore its query?** Accept highs at 0 and 4. The draft for
   `?from=0&to=1&retention=10` has 90.00 due. `POST …/certificates` with that same query and the body
   `{}` bills the whole tunnel, for 400.00 with nothing retained, and that's final. An unknown field
   in the body gets 400, but these get no warning. `expected_due` guards against it, but is optional.
7. **Should `rock_to_remove` show all the rock that fails a section?** Give A a drain 1 m wide and
   0.8 m deep, under a neck 0.2 m wide and deep, at a tolerance of 0.1 m. Left undug, it's a zone 0.406 m
   deep. If the roof also sags 0.15 m, only the roof is listed, as NOTES.md allows. The crew trims
   that, measures again, and only then is shown the drain.
8. **Should a zone's `depth` be that of its deepest rock?** It's that of the measured surface. With
   only the top 0.5 m of A dug, it's 0.5 m, though the bench is 2.5 m high and its middle is 1.5 m from
   the outline. The `underbreak` of 10 m² is right.

I also saw these, and don't count them as bugs.
- A killed server's journal that's then cut in half, as by a copy that didn't finish, starts with 4
  of its 29 accepted metres. The log mentions only 143 torn bytes. After a clean stop, it's refused.
- An outline whose arc just touches its floor is accepted, though the refusal for crossing says
  "crosses or touches itself".
- Once someone is taken off one tunnel's team, their retry in another gets 409 `already_done`.
