// These tests run the real server on a simulated network, disk and clock.
import json
import tasks
import server/access_test { Customer }
import server/request_search
import server/scenarios { Reply, TestClient, anonymous, as_user, kill, move_clock, start, wait }
import server/two_worlds
import ./scenes/fixtures {
  Class, Outline, Place, Scan, box, class_a, class_three, rectangular, round,
}
import ./scenes/replies { conflict, entries, listed, rows, sums }
import ./scenes/site {
  Site, box_site, gallery_site, join, join_reply, log_in, log_in_reply, new_site, password,
}
import ./shapes { measured, rectangle }
import ./units { Metres, Point }

pub fn with_server(scenario: fn()) {
  scenarios.run(main, settings: ["ADMIN_NAME=admin", "ADMIN_PASSWORD={password}"], scenario)
}

// ## Teams

test "only an admin creates a tunnel" with scenarios {
  with_server(() => {
    (admin, eva) = (log_in("admin"), join("eva"))
    body = `{"name":"Albula","engineer":"eva"}`
    expect anonymous().post("/tunnels", body).status() == 401
    expect eva.post("/tunnels", body).status() == 403
    expect admin.post("/tunnels", body.replace("eva", "nobody")).text_at("error") == "no_member"
    expect admin.post("/tunnels", body).status() == 201
    expect eva.get("/tunnels").text_at("items.0.name") == "Albula"
    expect admin.get("/tunnels").int_at("items.size") == 0
  })
}

test "someone who is taken off the team no longer sees the tunnel" with scenarios {
  with_server(() => {
    Site { path, engineer, crew, .. } = new_site()
    expect crew.get("{path}/team").int_at("items.size") == 3
    expect crew.put("{path}/team/albula-crew", `{"role":"engineer"}`).status() == 403
    expect engineer.delete("{path}/team/albula-crew").status() == 204
    expect crew.get("{path}/team").status() == 404
  })
}

test "when two engineers leave at once, one has to stay" with scenarios {
  with_server(() => {
    Site { path, engineer, crew, .. } = new_site()
    expect engineer.put("{path}/team/albula-crew", `{"role":"engineer"}`).status() == 204
    statuses = simulate(only: [], () => tasks.map([engineer, crew], leaver => {
      leaver.delete("{path}/team/{leaver.name}").status()
    }))

    expect statuses.sorted() == [204, 409]
  })
}

test "nobody joins under a name with an @" with scenarios {
  with_server(() => {
    site = new_site()
    for name in ["anna.meier@example.ch", "crew@3", "@anna"] {
      refused = join_reply(name)
      expect refused.status() == 400 and refused.text_at("message").contains("@")
      expect log_in_reply(name).status() == 401
    }

    expect anonymous().post("/join", "name=crew%403&password=crew+password", :form).status() == 400
    expect anonymous().post("/join", "name=crew3&password=crew+password", :form).status() == 200
    expect join_reply("Anna Meier").status() == 200
    expect site.add_to_crew("Anna Meier").status() == 204
  })
}

test "an account that already has an @ in its name logs in" with scenarios {
  scenarios.run(main, settings: ["ADMIN_NAME=eva@albula", "ADMIN_PASSWORD={password}"], () => {
    expect log_in_reply("eva@albula").status() == 200
  })
}

test "whoever can join can be given a role" with scenarios {
  with_server(() => {
    (site, admin) = (new_site(), log_in("admin"))
    (prefix, suffix) = (each("", "anna"), each("", "meier.ch"))

    // Beside all of ASCII, these could be changed by a path, by folding case or by normalizing.
    odd: List<Text> = [
      "..",
      "%40",
      "%2F",
      "\u{ff20}",
      "\u{ff0f}",
      "İ",
      "ß",
      "e\u{301}",
      "\u{a0}",
      "🪨",
    ]
    for middle in List.filled_by(128, code => "{Char(u8(code))}") + odd {
      name = "{prefix}{middle}{suffix}"
      joined = join_reply(name)
      if joined.status() != 200 {
        expect joined.text_at("error") is "bad_name" | "taken"
        continue
      }

      expect site.add_to_crew(name).status() == 204
      tunnel = json.object().put("name", "Furka").put("engineer", name).finish()
      expect admin.post("/tunnels", tunnel).status() == 201
    }
  })
}

// ## The design

test "outlines and rock classes are stored, and can't be replaced" with scenarios {
  with_server(() => {
    site = new_site()
    expect site.add_outline(box).status() == 201
    expect site.add_rock_class(class_three).status() == 201
    expect site.add_outline(rectangular("box", width: 8, height: 7)).text_at("error")
      == "name_taken"
    expect site.add_rock_class(Class { ..class_three, price: 900 }).text_at("error") == "name_taken"
    expect site.crew.get("{site.path}/outlines").json_at("items.0.segments.1.to.y") == "6.000"
    expect site.crew.get("{site.path}/rock-classes").json_at("items.0.price") == "200.00"
  })
}

test "a design that makes no sense is refused" with scenarios {
  with_server(() => {
    site = new_site()
    open = Outline { ..box, start: Place { x: -3, y: 0 } }
    expect site.add_outline(open).text_at("error") == "not_closed"
    expect site.add_outline(rectangular("box", width: 8, height: 50.001)).status() == 400
    expect site.add_rock_class(Class { ..class_three, pay_limit: 0.099 }).status() == 400
    expect site.add_rock_class(Class { ..class_three, price: -1 }).status() == 400
  })
}

test "a new rock class's underbreak tolerance is at most 0.1 m" with scenarios {
  with_server(() => {
    site = new_site()
    for underbreak_tolerance in [Metres(2), 0.101, 20] {
      reply = site.add_rock_class(Class { ..class_three, underbreak_tolerance })
      expect reply.status() == 400
      expect reply.text_at("message") == "underbreak_tolerance: must be 0 to 0.1, in metres"
    }

    expect site.crew.get("{site.path}/rock-classes").int_at("items.size") == 0
    widest = Class {
      ..class_three,
      underbreak_tolerance: 0.1,
      overbreak_tolerance: 5,
      pay_limit: 5,
    }

    expect site.add_rock_class(widest).status() == 201
  })
}

test "a stretch takes the place of what it overlaps" with scenarios {
  with_server(() => {
    site = box_site()
    expect site.add_stretch(40, 60, "box", "IV").status() == 201
    expect site.add_stretch(5, 5, "box", "IV").text_at("error") == "no_length"
    expect site.add_stretch(0, 5, "oval", "IV").text_at("error") == "no_outline"
    expect site.add_stretch(0, 5, "box", "V").text_at("error") == "no_rock_class"
    expect rows(site.crew.get("{site.path}/stretches"), "items", ["from", "to", "rock_class"])
      == ["0.000 40.000 III", "40.000 60.000 IV", "60.000 100.000 III"]
  })
}

// ## Sections

test "a section is assessed as it arrives, and its report is kept" with scenarios {
  with_server(() => {
    site = box_site()
    reply = site.add_section(:of(measured(rectangle(-3950, 0, 4500, 6000))), 10)
    expect reply.status() == 201 and reply.json_at("passes") == "false"
    expect reply.json_at("faults") == `["rock_intrudes"]`
    expect reply.json_at("areas")
      == `{"excavated":50.700,"underbreak":0.300,`
        + `"tolerated_excess":0.600,"paid_excess":1.200,"unpaid_excess":1.200}`
    expect rows(reply, "rock_to_remove", ["worst.x", "depth"]) == ["-3.950 0.050"]
    expect rows(reply, "over_excavated", ["worst.x", "depth"]) == ["4.500 0.500"]

    kill()
    start([])
    expect site.observer.get("{site.path}/sections/{reply.text_at("id")}").body == reply.body
  })
}

test "a section that was sent is reassessed from nothing" with scenarios {
  with_server(() => {
    site = box_site()
    reply = site.add_section(:wider_by(0), 10)
    expect reply.json_at("reassessed_from") == "null" and not reply.contains("original")
    expect not reply.body.contains("side")
    expect rows(site.crew.get("{site.path}/sections"), "items", ["reassessed_from"]) == ["null"]
  })
}

test "a section with a wide gap is kept, and fails" with scenarios {
  with_server(() => {
    reply = box_site().add_section(:of(rectangle(-4000, 0, 4000, 6000)), 10)
    expect reply.json_at("passes") == "false" and reply.json_at("faults") == `["gap_too_wide"]`
    expect reply.int_at("wide_gaps.size") == 4
  })
}

test "a section needs a design, and points that go around" with scenarios {
  with_server(() => {
    site = box_site()
    expect site.add_section(:wider_by(0), 101).text_at("error") == "no_design"
    once = Scan.wider_by(0).points()
    expect site.add_section(:of(once + once), 10).text_at("error") == "crosses_itself"
    expect site.add_section(:of([]), 10).status() == 400
  })
}

test "where two stretches meet, the crew chooses the side" with scenarios {
  with_server(() => {
    site = box_site()
    site.lay("box", "IV", from: 40)
    expect site.add_section(:wider_by(0), 40).text_at("design.rock_class") == "IV"
    expect site.add_section(:wider_by(0), 40, "before").text_at("design.rock_class") == "III"
    expect site.add_section(:wider_by(0), 100).text_at("design.rock_class") == "IV"
  })
}

test "sections are listed along the tunnel" with scenarios {
  with_server(() => {
    site = box_site()
    site.lay("box", "III", from: -10, to: 0)
    for chainage in [Metres(30), -5, 20, 10] { _ = site.add_section(:wider_by(0), chainage) }
    path = "{site.path}/sections?from=-5&to=20&limit=2"
    first = site.crew.get(path)
    expect rows(first, "items", ["chainage", "passes"]) == ["-5.000 true", "10.000 true"]
    second = site.crew.get("{path}&cursor={first.text_at("next")}")
    expect rows(second, "items", ["chainage"]) == ["20.000"] and second.json_at("next") == "null"
  })
}

// ## Surveys

test "a survey has volumes and an amount for each span, and in all" with scenarios {
  with_server(() => {
    site = box_site()
    ids: List<Text> = [
      site.send(:wider_by(500), 14),
      site.send(:wider_by(200), 10),
      site.send(:wider_by(-100), 15),
    ]
    reply = site.add_survey(ids)
    fields = ["from", "to", "volumes.underbreak", "volumes.paid_excess", "amount"]
    expect rows(reply, "spans", fields)
      == ["10.000 14.000 0.000 3.600 720.00", "14.000 15.000 0.300 0.600 120.00"]
    expect reply.json_at("volumes")
      == `{"excavated":249.600,"underbreak":0.300,`
        + `"tolerated_excess":2.700,"paid_excess":4.200,"unpaid_excess":3.000}`
    expect reply.json_at("failing_sections") == `["` + ids[2] + `"]`
    expect site.observer.get("{site.path}/surveys/1").body == reply.body
    expect rows(site.observer.get("{site.path}/surveys"), "items", ["number", "amount"])
      == ["1 840.00"]
  })
}

test "a survey needs sections of its own tunnel, at different places" with scenarios {
  with_server(() => {
    site = box_site()
    id = site.send(:wider_by(0), 10)
    expect site.add_survey([id]).status() == 400
    expect site.add_survey([id, "nothing"]).text_at("error") == "no_section"
    expect site.add_survey([id, id]).text_at("error") == "same_chainage"
    expect site.add_survey([id, site.send(:wider_by(100), 10)]).text_at("error") == "same_chainage"
  })
}

test "a survey can't cross other terms, or a length with no design" with scenarios {
  with_server(() => {
    site = box_site()
    site.lay("box", "IV", from: 40, to: 60)
    site.lay("box", "III", from: 110, to: 120)
    site.lay("box", "III", from: 120, to: 130)
    crossings: List<(Metres, Metres, Text)> = [
      (30, 50, "mixed_design"),
      (30, 70, "design_differs"),
      (90, 115, "design_differs"),
    ]
    for (from, to, code) in crossings {
      expect site.add_survey(site.send_pair(:wider_by(0), from, to)).text_at("error") == code
    }

    expect site.add_survey(site.send_pair(:wider_by(0), 115, 125)).status() == 201
  })
}

test "a retry gets the first report, but only while its sender is on the team" with scenarios {
  with_server(() => {
    site = box_site()
    ids = site.send_pair(:wider_by(200), 0, 10)
    retrying = Site { ..site, crew: site.crew.with_header("idempotency-key", "first") }
    first = retrying.add_survey(ids)
    expect first.status() == 201 and retrying.add_survey(ids).body == first.body
    expect site.engineer.delete("{site.path}/team/albula-crew").status() == 204
    expect retrying.add_survey(ids).text_at("error") == "already_done"
  })
}

// ## Acceptance

test "an engineer accepts a survey, once" with scenarios {
  with_server(() => {
    site = box_site()
    number = site.submit_pair(:wider_by(200), 0, 10)
    path = "{site.path}/surveys/{number}"
    expect site.crew.get(path).json_at("accepted") == "null"
    expect site.crew.post("{path}/accept", "").status() == 403
    expect site.accept(number).status() == 200
    expect site.crew.get(path).text_at("accepted.by")
      == log_in_reply("albula-engineer").text_at("id")
    expect site.accept(number).text_at("error") == "already_accepted"
    expect site.accept(number + 1).status() == 404
  })
}

test "a survey with intruding rock or a wide gap can't be accepted" with scenarios {
  with_server(() => {
    site = box_site()
    for scan in [Scan.wider_by(-21), :of(rectangle(-4000, 0, 4000, 6000))] {
      failing = site.send(scan, 5)
      survey =
        site.add_survey([site.send(:wider_by(300), 0), failing, site.send(:wider_by(300), 10)])
      expect site.accept(survey.int_at("number")).text_at("error") == "failing_sections"
    }
  })
}

test "a survey can't be accepted once its design has been replaced" with scenarios {
  with_server(() => {
    site = box_site()
    (replaced, beside) =
      (site.submit_pair(:wider_by(200), 0, 10), site.submit_pair(:wider_by(200), 0, 9))
    _ = site.add_outline(round)
    (outline, class) = each(("box", "IV"), ("round", "III"))
    site.lay(outline, class, from: 9)
    expect site.accept(replaced).text_at("error") == "design_differs"
    expect site.accept(beside).status() == 200

    site.lay("box", "III", from: 9, to: 10)
    expect site.accept(replaced).status() == 200
  })
}

// ## Payment

// In class III, a wall that's 200 mm out is paid 120 francs a metre, and one of 300 mm, 240.
const first_split_by_second: List<Text> = [
  "0.000 4.000 1 480.00",
  "4.000 6.000 2 480.00",
  "6.000 10.000 1 480.00",
]

test "a length is paid once, by its latest accepted survey" with scenarios {
  with_server(() => {
    site = box_site()
    (first, second) =
      (site.submit_pair(:wider_by(200), 0, 10), site.submit_pair(:wider_by(300), 4, 6))
    _ = site.submit_pair(:wider_by(300), 0, 20)  // This one is never accepted.
    expect site.read_statement().json_at("amount") == "0.00"
    _ = site.accept(first)
    expect site.paid_lines() == ["0.000 10.000 1 1200.00"]
    _ = site.accept(second)
    expect site.paid_lines() == first_split_by_second
    expect site.read_statement().json_at("amount") == "1440.00"
    expect site.read_statement().json_at("length") == "10.000"
    expect site.read_statement().json_at("volumes")
      == `{"excavated":493.200,"underbreak":0.000,`
        + `"tolerated_excess":6.000,"paid_excess":7.200,"unpaid_excess":0.000}`
    expect site.read_statement("?from=3.5&to=5").json_at("amount") == "300.00"
    expect site.read_statement("?from=5&to=3.5").status() == 400
  })
}

test "each of the statement's totals is that of its own column" with scenarios {
  with_server(() => {
    site = box_site()

    // The left wall is 10 mm in, which passes, and the right one is 650 mm out.
    points = measured(rectangle(-3990, 0, 4650, 6000), 1000)
    _ = site.add_survey(site.send_pair(:of(points), 0, 10))
    _ = site.accept(1)
    site.dig(:wider_by(200), 8, 12)
    expect site.read_statement().json_at("volumes")
      == `{"excavated":611.520,"underbreak":0.480,`
        + `"tolerated_excess":7.200,"paid_excess":12.000,"unpaid_excess":16.800}`
    expect site.read_statement().json_at("amount") == "2400.00"
  })
}

test "a later survey that finds no excess takes the payment away" with scenarios {
  with_server(() => {
    site = box_site()
    for extra in [300, 0] { site.dig(:wider_by(extra), 0, 10) }
    expect site.paid_lines() == ["0.000 10.000 2 0.00"]
  })
}

test "new terms change a length's price only through a new survey" with scenarios {
  with_server(() => {
    site = box_site()
    site.dig(:wider_by(200), 0, 10)
    site.lay("box", "IV", from: 5)
    expect site.paid_lines() == ["0.000 10.000 1 1200.00"]
    site.dig(:wider_by(200), 5, 10)
    expect site.paid_lines() == ["0.000 5.000 1 600.00", "5.000 10.000 2 1200.00"]
  })
}

test "surveys that are accepted at once, in any order, pay the same" with scenarios {
  set_time_limit(120s)
  with_server(() => {
    site = box_site()
    (first, second) =
      (site.submit_pair(:wider_by(200), 0, 10), site.submit_pair(:wider_by(300), 4, 6))
    statuses =
      simulate(only: [], () => tasks.map([second, first, second], it => site.accept(it).status()))
    expect statuses.sorted() == [200, 200, 409]
    expect site.paid_lines() == first_split_by_second
  })
}

// This runs many times, each with a crash, a power loss or a disk fault at a different moment.
test "whatever fails, an acknowledged acceptance is kept, and nothing is paid twice"
    with scenarios {
  set_time_limit(120s)
  with_server(() => {
    site = box_site()
    numbers = [site.submit_pair(:wider_by(200), 0, 10), site.submit_pair(:wider_by(300), 4, 6)]
    replies = simulate(() => tasks.map(numbers, number => site.accept(number)))
    for i, reply in replies {
      retried = site.accept(numbers[i])
      if reply.end is :status(200) { expect retried.text_at("error") == "already_accepted" }
    }

    expect site.paid_lines() == first_split_by_second
  })
}

// ## Failures that a survey leaves out

test "a failed section has to be measured again, within half a metre" with scenarios {
  with_server(() => {
    site = gallery_site()
    (first, tight, last) = (site.send(:high, 0), site.send(:tight, 2), site.send(:high, 4))
    submitted = site.add_survey([first, last])
    expect conflict(site.accept(1)) == "unresolved_failures"
    expect submitted.status() == 201 and listed(submitted, "unresolved_failures") == [tight]
    expect site.paid_lines().is_empty() and site.read_survey(1).body == submitted.body

    expect conflict(site.put_forward([first, site.send(:high, 2.501), last]))
      == "unresolved_failures"
    expect site.put_forward([first, site.send(:high, 2.5), last]).status() == 200
    expect site.amount() == "400.00"
  })
}

test "a failure counts even if it's at an end, and came after the survey" with scenarios {
  with_server(() => {
    site = gallery_site()
    _ = site.add_survey(site.send_pair(:high, 0, 4))
    _ = site.send(:tight, each<Metres>(0, 4))
    expect conflict(site.accept(1)) == "unresolved_failures"
  })
}

test "a failure after acceptance is listed, and changes no pay" with scenarios {
  with_server(() => {
    site = gallery_site()
    _ = site.add_survey(site.send_pair(:high, 0, 4))
    _ = site.send(:tight, 4.001)
    expect site.accept(1).status() == 200 and site.amount() == "400.00"
    later = site.send(:tight, 3)
    expect listed(site.read_survey(1), "unresolved_failures") == [later]
    expect site.amount() == "400.00" and conflict(site.accept(1)) == "already_accepted"
  })
}

test "a failure under another design counts, except at an end" with scenarios {
  with_server(() => {
    site = gallery_site()
    site.lay("gallery", "B", from: 4)
    highs: List<Text> = [site.send(:high, 0), site.send(:high, 4, "before")]
    _ = site.send(:tight, 4)
    expect site.put_forward(highs).status() == 200 and site.amount() == "400.00"

    _ = site.send(:tight, 12)
    site.lay("gallery", "A", from: 10, to: 20)
    expect conflict(site.put_forward(site.send_pair(:high, 10, 14))) == "unresolved_failures"
  })
}

test "failures are listed by chainage and age, and a refusal names the first" with scenarios {
  with_server(() => {
    site = gallery_site()
    _ = site.add_survey(site.send_pair(:high, 0, 4))
    (far, older) = (site.send(:tight, 3), site.send(:tight, 1.25))
    (newer, gappy) =
      (site.send(:tight, 1.25), site.add_section(:of(rectangle(-3000, 0, 3000, 3000)), 2))
    expect gappy.json_at("faults") == `["gap_too_wide"]`
    expect listed(site.read_survey(1), "unresolved_failures")
      == [older, newer, gappy.text_at("id"), far]
    expect site.accept(1).text_at("message").contains("1.250 m")
  })
}

test "a section is newer if it came later, whatever the clock says" with scenarios {
  with_server(() => {
    site = gallery_site()
    _ = site.add_survey(site.send_pair(:high, 0, 4))
    kill()
    move_clock(-1h)
    start([])
    _ = site.send(:tight, 4)
    expect conflict(site.accept(1)) == "unresolved_failures"
  })
}

// ## Paid sections that a survey leaves out

test "figures that were replaced don't come back" with scenarios {
  with_server(() => {
    site = gallery_site()
    highs = site.send_pair(:high, 0, 4)
    expect site.put_forward(highs).status() == 200 and site.amount() == "400.00"
    lows = site.send_pair(:low, 0, 4)
    expect site.put_forward(lows).status() == 200 and site.amount() == "160.00"
    expect site.dropped_by(highs) == lows

    again = site.send(:high, 4)
    expect site.dropped_by([highs[0], again]) == [lows[0]]
    expect site.put_forward([lows[0], again]).status() == 200 and site.amount() == "280.00"
    for accepted in [1, 2, 5] {
      expect listed(site.read_survey(accepted), "dropped_sections").is_empty()
    }
  })
}

test "old figures don't come back over a shorter or a longer survey" with scenarios {
  with_server(() => {
    site = gallery_site()
    is_shorter = each(true, false)
    highs = if is_shorter { site.send_pair(:high, 0, 4) } else { site.send_pair(:high, 1, 3) }
    _ = site.put_forward(highs)
    lows = if is_shorter { site.send_pair(:low, 1, 3) } else { site.send_pair(:low, 0, 4) }
    _ = site.put_forward(lows)
    expect site.amount() == if is_shorter { "280.00" } else { "160.00" }
    expect site.dropped_by(highs) == lows
  })
}

test "a paid section is replaced only by a newer one that's nearest to it" with scenarios {
  with_server(() => {
    site = gallery_site()
    (first, low, last) = (site.send(:high, 0), site.send(:low, 2), site.send(:high, 4))
    expect site.put_forward([first, last]).status() == 200 and site.amount() == "400.00"
    expect site.put_forward([first, low, last]).status() == 200 and site.amount() == "280.00"
    expect site.dropped_by([first, last]) == [low]
    expect site.put_forward([first, site.send(:high, 4)]).status() == 200
    expect site.amount() == "400.00"
  })
}

test "a survey that takes over no length drops nothing" with scenarios {
  with_server(() => {
    site = gallery_site()
    (highs, lows) = (site.send_pair(:high, 0, 4), site.send_pair(:low, 0, 4))
    for sections in [highs, lows] { _ = site.add_survey(sections) }
    for number in [2, 1] { expect site.accept(number).status() == 200 }
    expect site.amount() == "160.00"
    expect site.put_forward([highs[1], site.send(:high, 8)]).status() == 200
    expect site.amount() == "560.00"
  })
}

test "the older refusals come first, then failures, then dropped sections" with scenarios {
  with_server(() => {
    site = gallery_site()
    highs = site.send_pair(:high, 0, 4)
    _ = site.put_forward(site.send_pair(:low, 1.5, 3))
    refused = site.put_forward(highs)
    expect conflict(refused) == "dropped_sections"
      and refused.text_at("message").contains("1.500 m")

    _ = site.send(:tight, 2)
    expect conflict(site.accept(2)) == "unresolved_failures"
    expect conflict(site.put_forward(highs + [site.send(:tight, 1)])) == "failing_sections"
    site.lay("gallery", "B", from: 3)
    expect conflict(site.accept(2)) == "design_differs"
  })
}

test "of two acceptances at once, the second is judged by what the first left" with scenarios {
  set_time_limit(120s)
  with_server(() => {
    site = gallery_site()
    (highs, lows) = (site.send_pair(:high, 0, 4), site.send_pair(:low, 0, 4))
    for sections in [lows, highs] { _ = site.add_survey(sections) }
    statuses = simulate(only: [], () => tasks.map([1, 2], it => site.accept(it).status()))
    expect statuses == [200, 409] or statuses == [200, 200]
    expect site.amount() == if statuses[1] == 200 { "400.00" } else { "160.00" }
    expect listed(site.read_survey(2), "dropped_sections")
      == if statuses[1] == 200 { [] } else { lows }
  })
}

// ## Certificates

test "an engineer certifies what's accepted, once" with scenarios {
  with_server(() => {
    site = gallery_site()
    expect site.read_draft().status() == 200
    expect site.read_draft().body
      == `{"number":null,"issued":null,"amount":0.00,"total":0.00,"retention":0.00,`
        + `"retained":0.00,"due":0.00,"lines":[],"taken_back":[],"held":[]}`
    expect conflict(site.issue()) == "nothing_to_certify"

    site.dig(:high, 0, 4)
    expect entries(site.read_draft()) == ["lines 0-4 of 1 (400.00)"]
    expect site.crew.post("{site.path}/certificates", `{}`).status() == 403
    expect join("bo").get("{site.path}/certificates/draft").status() == 404
    for retention in ["100.01", "-0.01", "5.001"] {
      expect site.issue(`{"retention":` + retention + "}").status() == 400
      expect site.read_draft("?retention={retention}").status() == 400
    }

    expect site.issue(`{"from":4,"to":4}`).status() == 400
    expect site.read_draft("?from=4&to=4").status() == 400

    first = site.issue()
    expect first.status() == 201 and first.int_at("number") == 1
    expect first.text_at("issued.by") == log_in_reply("albula-engineer").text_at("id")
    expect entries(first) == ["lines 0-4 of 1 (400.00)"]
    expect first.json_at("lines") == site.read_statement().json_at("lines")
    expect sums(first) == "amount 400.00, total 400.00, retained 0.00, due 400.00"
    expect conflict(site.issue()) == "nothing_to_certify"
      and site.read_certificate(2).status() == 404
  })
}

test "a length that's measured again is taken back, and retention is released" with scenarios {
  with_server(() => {
    site = gallery_site()
    site.dig(:high, 0, 4)
    expect site.read_draft("?retention=10").json_at("due") == "360.00"
    first = site.issue(`{"retention":10}`)
    expect entries(first) == ["lines 0-4 of 1 (400.00)"]
    expect sums(first) == "amount 400.00, total 400.00, retained 40.00, due 360.00"

    site.dig(:low, 1, 3)
    site.dig(:high, 4, 8)
    second = site.issue()
    expect entries(second)
      == ["lines 1-3 of 2 (80.00)", "lines 4-8 of 3 (400.00)", "taken_back 1-3 of 1 (200.00)"]
    expect sums(second) == "amount 280.00, total 680.00, retained 68.00, due 252.00"

    third = site.issue(`{"retention":0}`)
    expect entries(third).is_empty()
    expect sums(third) == "amount 0.00, total 680.00, retained 0.00, due 68.00"

    kill()
    start([])
    for i, issued in [first, second, third] {
      expect site.read_certificate(i + 1).body == issued.body
    }

    page = site.list_certificates("?limit=2")
    expect rows(page, "items", ["number", "retention", "due"])
      == ["1 10.00 360.00", "2 10.00 252.00"]
    rest = site.list_certificates("?cursor={page.text_at("next")}")
    expect rest.json_at("next") == "null"
    expect rest.json_at("items")
      == "[" + third.body.replace(`,"lines":[],"taken_back":[],"held":[]`, "") + "]"
  })
}

test "what's taken back has the price that it was certified at" with scenarios {
  with_server(() => {
    site = gallery_site()
    site.dig(:high, 0, 4)
    _ = site.issue()
    site.dig(:low, 0, 4)
    _ = site.add_rock_class(Class { ..class_a, name: "C", price: 50 })
    site.lay("gallery", "C", to: 4)
    _ = site.put_forward([site.send(:low, 0), site.send(:low, 4, "before")])
    reply = site.issue(each(`{}`, `{"expected_due":-320}`))
    expect entries(reply) == ["lines 0-4 of 3 (80.00)", "taken_back 0-4 of 1 (400.00)"]
    expect rows(reply, "taken_back", ["design.rock_class", "price"]) == ["A 100.00"]
    expect sums(reply) == "amount -320.00, total 80.00, retained 0.00, due -320.00"
  })
}

test "ranges bill only what's left, and are taken back as one entry" with scenarios {
  with_server(() => {
    site = gallery_site()
    site.dig(:high, 0, 10)
    expect entries(site.issue(`{"to":4}`)) == ["lines 0-4 of 1 (400.00)"]
    expect entries(site.issue(`{"from":6,"to":8}`)) == ["lines 6-8 of 1 (200.00)"]
    third = site.issue(`{"from":2,"to":9}`)
    expect entries(third) == ["lines 4-6 of 1 (200.00)", "lines 8-9 of 1 (100.00)"]
    expect third.json_at("total") == "900.00"

    site.dig(:low, 0, 10)
    fourth = site.issue()
    expect entries(fourth) == ["lines 0-10 of 2 (400.00)", "taken_back 0-9 of 1 (900.00)"]
    expect fourth.json_at("due") == "-500.00"
  })
}

test "certificates that split a span add up to the centime" with scenarios {
  with_server(() => {
    site = gallery_site()
    _ = site.put_forward([site.send(:high, 0), site.send(:low, 3)])
    expect site.amount() == "210.00"
    first = site.issue(`{"to":0.005,"retention":5}`)
    expect entries(first) == ["lines 0-0.005 of 1 (0.50)"]
    expect sums(first) == "amount 0.50, total 0.50, retained 0.03, due 0.47"
    second = site.issue()
    expect entries(second) == ["lines 0.005-3 of 1 (209.50)"]
    expect sums(second) == "amount 209.50, total 210.00, retained 10.50, due 199.03"
  })
}

test "a sum that has changed since the draft isn't signed" with scenarios {
  with_server(() => {
    site = gallery_site()
    _ = site.add_survey(site.send_pair(:high, 0, 8))
    site.dig(:low, 0, 4)
    expect entries(site.read_draft()) == ["lines 0-4 of 2 (160.00)"]
    _ = site.accept(1)
    refused = site.issue(`{"expected_due":160}`)
    expect conflict(refused) == "due_differs" and refused.text_at("message").contains("560.00")
    reply = site.issue(`{"expected_due":560}`)
    expect reply.int_at("number") == 1
    expect entries(reply) == ["lines 0-4 of 2 (160.00)", "lines 4-8 of 1 (400.00)"]
  })
}

test "a length is certified even if nothing is due for it" with scenarios {
  with_server(() => {
    site = gallery_site()
    site.dig(:high, 0, 4)
    expect sums(site.issue(`{"retention":100}`))
      == "amount 400.00, total 400.00, retained 400.00, due 0.00"
    expect conflict(site.issue(`{"retention":null,"expected_due":null}`)) == "nothing_to_certify"
  })
}

test "each tunnel has its own certificates, which only its engineers issue" with scenarios {
  with_server(() => {
    (site, rival) = (gallery_site(), gallery_site("rival"))
    site.dig(:high, 0, 4)
    rival.dig(:low, 0, 4)
    expect rival.engineer.post("{site.path}/certificates", `{}`).status() == 404
    expect site.observer.post("{site.path}/certificates", `{}`).status() == 403
    expect site.issue(`{"retention":10}`).int_at("number") == 1
    expect sums(rival.issue()) == "amount 160.00, total 160.00, retained 0.00, due 160.00"
    expect rows(rival.list_certificates(), "items", ["number", "due"]) == ["1 160.00"]
  })
}

test "a line with an unresolved failure is held until that's measured again" with scenarios {
  with_server(() => {
    site = gallery_site()
    site.dig(:high, 0, 4)
    site.dig(:high, 4, 8)
    _ = site.send(:tight, 6)
    expect entries(site.read_draft("?to=6"))
      == ["lines 0-4 of 1 (400.00)", "held 4-6 of 2 (200.00)"]
    expect entries(site.read_draft("?to=5"))
      == ["lines 0-4 of 1 (400.00)", "lines 4-5 of 2 (100.00)"]
    expect entries(site.read_draft("?from=6")) == ["held 6-8 of 2 (200.00)"]
    first = site.issue()
    expect entries(first) == ["lines 0-4 of 1 (400.00)", "held 4-8 of 2 (400.00)"]
    expect first.json_at("due") == "400.00" and site.amount() == "800.00"

    site.dig(:low, 5.5, 6.5)
    second = site.issue()
    expect entries(second)
      == ["lines 4-5.5 of 2 (150.00)", "lines 5.5-6.5 of 3 (40.00)", "lines 6.5-8 of 2 (150.00)"]
    expect second.json_at("total") == "740.00" and site.read_certificate(1).body == first.body
  })
}

test "a held length stays certified as it was" with scenarios {
  with_server(() => {
    site = gallery_site()
    site.dig(:high, 0, 4)
    _ = site.issue()
    site.dig(:low, 0, 2)
    _ = site.send_pair(:tight, 1, 3)
    expect entries(site.read_draft()) == ["held 0-2 of 2 (80.00)"]
    expect sums(site.read_draft()) == "amount 0.00, total 400.00, retained 0.00, due 0.00"
    expect conflict(site.issue(`{"expected_due":5}`)) == "nothing_to_certify"
  })
}

test "a failure on the certified part of a line holds the rest of it" with scenarios {
  with_server(() => {
    site = gallery_site()
    site.dig(:high, 0, 8)
    _ = site.issue(`{"from":2,"to":4}`)
    _ = site.send(:tight, 3)
    expect entries(site.read_draft()) == ["held 0-2 of 1 (200.00)", "held 4-8 of 1 (400.00)"]
  })
}

test "a failure where two lines meet holds only the one that didn't measure it again"
    with scenarios {
  with_server(() => {
    site = gallery_site()
    site.dig(:high, 4, 8)
    _ = site.send(:tight, 6)
    site.dig(:low, 6, 8)
    expect entries(site.read_draft()) == ["lines 6-8 of 2 (80.00)", "held 4-6 of 1 (200.00)"]

    // A survey of the held line that ends on the newer section frees it.
    ends = [1, 2].map(number => site.read_survey(number).text_at("stations.0.section"))
    expect site.put_forward(ends).status() == 200
    expect entries(site.read_draft()) == ["lines 4-6 of 3 (140.00)", "lines 6-8 of 2 (80.00)"]
  })
}

test "a retry gets the first certificate, and doesn't bill what has come since" with scenarios {
  with_server(() => {
    site = gallery_site()
    site.dig(:high, 0, 4)
    retrying = Site { ..site, engineer: site.engineer.with_header("idempotency-key", "March") }
    first = retrying.issue()
    expect first.status() == 201 and retrying.issue().body == first.body
    site.dig(:high, 4, 8)
    expect retrying.issue().body == first.body
      and site.list_certificates().int_at("items.size") == 1
  })
}

test "two engineers who issue at once, during an acceptance, bill nothing twice" with scenarios {
  set_time_limit(120s)
  with_server(() => {
    site = gallery_site()
    _ = site.engineer.put("{site.path}/team/albula-observer", `{"role":"engineer"}`)
    site.dig(:high, 0, 4)
    _ = site.add_survey(site.send_pair(:low, 1, 3))
    calls: List<(TestClient, Text)> = [
      (site.engineer, "certificates"),
      (site.engineer, "surveys/2/accept"),
      (site.observer, "certificates"),
    ]
    replies = simulate(only: [], () => tasks.map(calls, ((client, route)) => {
      client.post("{site.path}/{route}", `{}`)
    }))

    expect replies[1].status() == 200
    billed = [replies[0], replies[2], site.issue()]
      .filter(reply => conflict(reply) != "nothing_to_certify")
      .sorted_by(reply => reply.int_at("number"))
      .map(reply => "{reply.int_at("number")} {reply.json_at("due")}")
    expect billed == ["1 400.00", "2 -120.00"] or billed == ["1 280.00"]
    expect rows(site.list_certificates(), "items", ["number", "due"]) == billed
  })
}

test "whatever fails, an issued certificate is kept, and nothing is billed twice" with scenarios {
  set_time_limit(120s)
  with_server(() => {
    site = gallery_site()
    site.dig(:high, 0, 4)
    first = site.issue()
    site.dig(:low, 1, 3)
    replies = simulate(() => tasks.map([1, 2], _ => site.issue())) + [site.issue()]

    second = site.read_certificate(2)
    expect entries(second) == ["lines 1-3 of 2 (80.00)", "taken_back 1-3 of 1 (200.00)"]
    acknowledged = replies.filter(it => it.end is :status(201))
    expect acknowledged.size <= 1 and acknowledged.all(it => it.body == second.body)
    expect site.read_certificate(1).body == first.body
    expect rows(site.list_certificates(), "items", ["due"]) == ["400.00", "-120.00"]
  })
}

// ## Reassessing

test "a stored section is judged again, as a new one" with scenarios {
  with_server(() => {
    site = gallery_site()
    id = site.send(:high, 0)
    first = site.read_section(id)
    expect first.json_at("areas.paid_excess") == "1.000"
    expect first.json_at("reassessed_from") == "null"

    site.lay("gallery", "Q")
    _ = site.engineer.put("{site.path}/team/albula-observer", `{"role":"crew"}`)
    wait(1m)
    second = Site { ..site, crew: site.observer }.reassess(id)
    new_id = second.text_at("id")
    expect second.status() == 201 and new_id != id and second.text_at("reassessed_from") == id
    for field in ["chainage", "points"] { expect second.json_at(field) == first.json_at(field) }
    expect second.text_at("design.rock_class") == "Q" and second.json_at("passes") == "true"
    expect second.json_at("areas")
      == `{"excavated":13.000,"underbreak":0.000,`
        + `"tolerated_excess":0.200,"paid_excess":0.600,"unpaid_excess":0.200}`
    expect second.text_at("submitted.by") == log_in_reply("albula-observer").text_at("id")
    expect second.text_at("submitted.at") > first.text_at("submitted.at")
    expect rows(site.list_sections(), "items", ["id", "reassessed_from"])
      == ["{id} null", "{new_id} {id}"]
    expect site.read_section(id).body == first.body

    kill()
    start([])
    expect site.read_section(id).body == first.body
      and site.read_section(new_id).body == second.body
  })
}

test "only the crew reassesses, and only under another design" with scenarios {
  with_server(() => {
    (site, rival) = (gallery_site(), gallery_site("rival"))
    id = site.send(:high, 0)
    for (client, status) in [(site.engineer, 403), (site.observer, 403), (rival.crew, 404)] {
      expect Site { ..site, crew: client }.reassess(id).status() == status
    }

    expect site.reassess(rival.send(:high, 0)).status() == 404
    for body in [`{"side":"left"}`, `{"side":null}`, `{"chainage":1}`, ""] {
      expect site.reassess(id, body).status() == 400
    }

    expect conflict(site.reassess(id)) == "same_design"
    site.lay("gallery", "A")
    expect conflict(site.reassess(id)) == "same_design"
    expect site.list_sections().int_at("items.size") == 1

    site.lay("gallery", "B")
    expect site.reassess(id).status() == 201
  })
}

test "a survey whose design was replaced is made again from its stored sections" with scenarios {
  with_server(() => {
    site = gallery_site()
    highs = site.send_pair(:high, 0, 4)
    _ = site.add_survey(highs)
    site.lay("gallery", "Q")
    expect conflict(site.accept(1)) == "design_differs"
    expect site.put_forward(site.reassess_all(highs)).int_at("number") == 2
    expect site.amount() == "360.00"
  })
}

test "a certified length is priced again only once its new survey is accepted" with scenarios {
  with_server(() => {
    site = gallery_site()
    highs = site.send_pair(:high, 0, 4)
    _ = site.put_forward(highs)
    expect site.issue().json_at("due") == "400.00"
    owed = site.read_statement().body

    site.lay("gallery", "Q", to: 4)
    first = site.reassess(highs[0])
    expect conflict(site.reassess(highs[1])) == "same_design"
    last = site.reassess(highs[1], `{"side":"before"}`)
    expect last.status() == 201 and last.text_at("design.rock_class") == "Q"
    expect site.read_statement().body == owed and site.amount() == "400.00"

    expect site.put_forward([first.text_at("id"), last.text_at("id")]).status() == 200
    reply = site.issue()
    expect entries(reply) == ["lines 0-4 of 2 (360.00)", "taken_back 0-4 of 1 (400.00)"]
    expect reply.json_at("due") == "-40.00"
  })
}

test "points that passed can fail under a higher outline" with scenarios {
  with_server(() => {
    site = gallery_site()
    id = site.send(:low, 2)
    expect site.read_section(id).json_at("passes") == "true"
    site.lay_roof(3.2)
    reply = site.reassess(id)
    expect reply.status() == 201 and reply.json_at("faults") == `["rock_intrudes"]`
    expect reply.json_at("areas")
      == `{"excavated":12.400,"underbreak":0.400,`
        + `"tolerated_excess":0.000,"paid_excess":0.000,"unpaid_excess":0.000}`
  })
}

test "points that passed can be too far apart for another class" with scenarios {
  with_server(() => {
    site = gallery_site()
    id = site.send(:high, 2)
    expect site.read_section(id).json_at("passes") == "true"
    _ = site.add_rock_class(Class { ..class_a, name: "C", max_gap: 3.5 })
    site.lay("gallery", "C")
    reply = site.reassess(id)
    expect reply.status() == 201 and reply.json_at("faults") == `["gap_too_wide"]`
    expect rows(reply, "wide_gaps", ["from.y", "to.y"]) == ["0.000 0.000", "3.250 3.250"]
  })
}

test "a reassessed section reads as its points would if they were sent now" with scenarios {
  with_server(() => {
    site = gallery_site()
    roofs: List<Scan> = [:high, :low, :tight]
    ids = roofs.map(roof => site.send(roof, 2))
    site.lay("gallery", "Q")
    if each(true, false) { site.lay_roof(each<Metres>(2.8, 3.2)) }
    for i, roof in roofs {
      (reassessed, sent) = (site.reassess(ids[i]), site.read_section(site.send(roof, 2)))
      var expected = sent.body
      for field in ["id", "submitted", "reassessed_from"] {
        expected = expected.replace(sent.json_at(field), reassessed.json_at(field))
      }

      expect reassessed.body == expected
    }
  })
}

test "a retry gets the first reassessment, even once the design has gone back" with scenarios {
  with_server(() => {
    site = gallery_site()
    id = site.send(:high, 0)
    site.lay("gallery", "Q")
    retrying = Site { ..site, crew: site.crew.with_header("idempotency-key", "again") }
    second = retrying.reassess(id)
    expect second.status() == 201 and retrying.reassess(id).body == second.body

    site.lay("gallery", "A")
    expect retrying.reassess(id).body == second.body
    third = site.reassess(second.text_at("id"))
    expect third.text_at("design.rock_class") == "A"
    expect third.json_at("areas.paid_excess") == "1.000"
    expect third.text_at("reassessed_from") == second.text_at("id")
    expect site.list_sections().int_at("items.size") == 3

    _ = site.engineer.delete("{site.path}/team/albula-crew")
    expect retrying.reassess(id).status() == 404
  })
}

test "a section that's reassessed as the design moves is judged by the class it names"
    with scenarios {
  set_time_limit(120s)
  with_server(() => {
    site = gallery_site()
    id = site.send(:high, 0)
    site.lay("gallery", "Q")
    replies = simulate(only: [], () => tasks.map([true, false, true], is_crew => {
      if is_crew { site.reassess(id) } else { site.add_stretch(0, 100, "gallery", "B") }
    }))

    expect replies.all(it => it.status() == 201)
    judged = rows(site.list_sections(), "items", ["design.rock_class", "areas.paid_excess"])
    expect judged.size == 3 and judged[1..].all(it => it == "Q 0.600" or it == "B 1.000")
  })
}

test "whatever fails, a reassessment that's retried is stored once" with scenarios {
  set_time_limit(120s)
  with_server(() => {
    site = gallery_site()
    id = site.send(:high, 0)
    site.lay("gallery", "Q")
    retrying = Site { ..site, crew: site.crew.with_header("idempotency-key", "again") }
    replies = simulate(() => tasks.map([1, 2], _ => retrying.reassess(id)))

    last = retrying.reassess(id)
    expect replies.filter(it => it.end is :status(201)).all(it => it.body == last.body)
    expect site.read_section(last.text_at("id")).body == last.body
    expect rows(site.list_sections(), "items", ["reassessed_from"]) == ["null", id]
  })
}

test "old points don't clear a later failure, however often they're reassessed" with scenarios {
  with_server(() => {
    site = gallery_site()
    var highs = site.send_pair(:high, 0, 4) + [site.send(:high, each<Metres>(2, 2.5))]
    tight = site.send(:tight, 2)
    for class in ["B", "A"] {
      site.lay("gallery", class)
      highs = site.reassess_all(highs)
      submitted = site.add_survey(highs)
      expect conflict(site.accept(submitted.int_at("number"))) == "unresolved_failures"
      expect listed(submitted, "unresolved_failures") == [tight]
      expect not submitted.contains("original")
    }
  })
}

test "a failure stays cleared when the points that cleared it are reassessed" with scenarios {
  with_server(() => {
    site = gallery_site()
    tight = site.send(:tight, each<Metres>(2, 4))
    highs: List<Text> = [site.send(:high, 0), site.send(:high, 2), site.send(:high, 4)]
    site.lay("gallery", "Q")
    if each(true, false) { expect site.reassess(tight).json_at("passes") == "false" }
    expect site.put_forward(site.reassess_all(highs)).status() == 200
  })
}

test "reassessing a failure doesn't undo the scan that cleared it" with scenarios {
  with_server(() => {
    site = gallery_site()
    tight = site.send(:tight, 2)
    site.lay("gallery", "Q")
    highs: List<Text> = [site.send(:high, 0), site.send(:high, 2), site.send(:high, 4)]
    expect site.put_forward(highs).status() == 200
    expect site.reassess(tight).json_at("passes") == "false"
    expect entries(site.read_draft()) == ["lines 0-4 of 1 (360.00)"]
    expect site.read_draft().json_at("due") == "360.00"
    expect listed(site.read_survey(1), "unresolved_failures").is_empty()

    // The points that were accepted can still fail, and hold their line.
    site.lay_roof(4, class: "Q")
    failure = site.reassess(highs[1])
    expect failure.json_at("passes") == "false"
    expect entries(site.read_draft()) == ["held 0-4 of 1 (360.00)"]
    expect listed(site.read_survey(1), "unresolved_failures") == [failure.text_at("id")]
  })
}

test "failed points that pass under the new design clear their own failure" with scenarios {
  with_server(() => {
    site = gallery_site()
    highs = site.send_pair(:high, 0, 4)
    tight = site.send(:tight, 2)
    site.lay_roof(2.8)
    ends = site.reassess_all(highs)
    expect conflict(site.put_forward(ends)) == "unresolved_failures"
    expect site.put_forward(ends + site.reassess_all([tight])).status() == 200
  })
}

test "a change of design doesn't take old points past a failure at their end" with scenarios {
  with_server(() => {
    site = gallery_site()
    highs = site.send_pair(:high, 0, 4)
    tight = site.send(:tight, each<Metres>(0, 4))
    site.lay("gallery", "Q", to: each(4, 100))
    _ = site.add_survey(highs.map(id => site.reassess(id, `{"side":"before"}`).text_at("id")))
    expect conflict(site.accept(1)) == "unresolved_failures"
    expect listed(site.read_survey(1), "unresolved_failures") == [tight]
  })
}

test "a neighbour's later failure doesn't count against a reassessed end" with scenarios {
  with_server(() => {
    site = gallery_site()
    highs = site.send_pair(:high, 0, 4)
    site.lay("gallery", "Q", to: 4)
    ends = highs.map(id => site.reassess(id, `{"side":"before"}`).text_at("id"))
    _ = site.send(:tight, 4)
    expect site.put_forward(ends).status() == 200
  })
}

test "a failure that reassessing finds holds a line, and old points don't free it" with scenarios {
  with_server(() => {
    site = gallery_site()
    older = site.send(:high, 2.2)
    (first, low, last) = (site.send(:high, 0), site.send(:low, 2), site.send(:high, 4))
    _ = site.put_forward([first, low, last])
    owed = site.read_statement().body
    site.lay_roof(3.2)
    failure = site.reassess(low).text_at("id")
    expect site.read_statement().body == owed
      and entries(site.read_draft()) == ["held 0-4 of 1 (280.00)"]
    submitted = site.add_survey(site.reassess_all([first, older, last]))
    expect listed(submitted, "unresolved_failures") == [failure]
  })
}

test "figures that were replaced don't come back by being reassessed" with scenarios {
  with_server(() => {
    site = gallery_site()
    var highs = site.send_pair(:high, 0, 4)
    _ = site.put_forward(highs)
    lows = site.send_pair(:low, 0, 4)
    _ = site.put_forward(lows)
    for class in ["B", "A"] {
      site.lay("gallery", class)
      highs = site.reassess_all(highs)
      expect site.dropped_by(highs) == lows
    }

    // Nor once the paid sections are reassessed ones too.
    site.lay("gallery", "Q")
    paid = site.reassess_all(lows)
    expect site.put_forward(paid).status() == 200 and site.amount() == "120.00"
    expect site.dropped_by(site.reassess_all(highs)) == paid
  })
}

test "a paid section isn't replaced by reassessing its neighbours" with scenarios {
  with_server(() => {
    site = gallery_site()
    low = site.send(:low, 2)
    highs = site.send_pair(:high, 0, 4)
    _ = site.put_forward(highs + [low])
    site.lay("gallery", "Q")
    ends = site.reassess_all(highs)
    expect site.dropped_by(ends) == [low]
    expect site.put_forward(ends + site.reassess_all([low])).status() == 200
    expect site.amount() == "240.00"
  })
}

test "newer points replace a paid section, whenever they or their neighbours are reassessed"
    with scenarios {
  with_server(() => {
    site = gallery_site()
    (first, low, last) = (site.send(:high, 0), site.send(:low, 2), site.send(:high, 4))
    _ = site.put_forward([first, low, last])
    newer = site.send(:high, 4)
    site.lay("gallery", "Q")
    expect site.put_forward(site.reassess_all([newer, first])).status() == 200
    expect site.amount() == "360.00"
  })
}

test "a later measurement replaces old points that were reassessed after it" with scenarios {
  with_server(() => {
    site = gallery_site()
    highs = site.send_pair(:high, 0, 4)
    site.lay("gallery", "Q")
    lows = site.send_pair(:low, 0, 4)
    _ = site.add_survey(lows)
    reassessed = site.reassess_all(highs)
    _ = site.add_survey(reassessed)
    for number in [2, 1] { expect site.accept(number).status() == 200 }
    expect site.amount() == "360.00"
    expect site.put_forward(lows).status() == 200 and site.amount() == "120.00"
    expect site.dropped_by(reassessed) == lows
  })
}

test "a paid section's own points can be used as they are, once the design is back" with scenarios {
  with_server(() => {
    site = gallery_site()
    highs = site.send_pair(:high, 0, 4)
    site.lay("gallery", "Q")
    expect site.put_forward(site.reassess_all(highs)).status() == 200 and site.amount() == "360.00"
    site.lay("gallery", "A")
    expect site.put_forward(highs).status() == 200 and site.amount() == "400.00"
  })
}

// ## Failures at a survey's end, as the design changes

test "a failure where two designs met stops the surveys on its own side" with scenarios {
  with_server(() => {
    site = gallery_site()
    site.lay("gallery", "Q", to: 4)
    (first, middle) = (site.send(:high, 0), site.send(:high, 4, "before"))
    tight = site.send(:tight, 4)
    site.lay("gallery", "Q", from: 4)
    last = site.send(:high, 8)
    expect site.put_forward([first, middle]).status() == 200 and site.amount() == "360.00"
    expect conflict(site.put_forward([middle, last])) == "unresolved_failures"

    kill()
    start([])
    expect conflict(site.accept(2)) == "unresolved_failures"
    expect listed(site.read_survey(2), "unresolved_failures") == [tight]

    expect site.put_forward([site.send(:high, 4), last]).status() == 200
    expect entries(site.read_draft()) == ["lines 0-4 of 1 (360.00)", "lines 4-8 of 3 (360.00)"]
    expect site.read_draft().json_at("due") == "720.00"
  })
}

test "a failure where no designs met counts at an end, under any design" with scenarios {
  with_server(() => {
    site = gallery_site()
    highs = site.send_pair(:high, 0, 4)
    site.lay("gallery", "Q")
    ends = site.reassess_all(highs)
    site.lay("gallery", "A")
    _ = site.send(:tight, 4)
    site.lay("gallery", "Q")
    expect conflict(site.put_forward(ends)) == "unresolved_failures"
  })
}

test "a neighbour's failure doesn't count against an end that's reassessed after it"
    with scenarios {
  with_server(() => {
    site = gallery_site()
    site.lay_roof(4, from: 4)
    lows: List<Text> = [site.send(:low, 0), site.send(:low, 4, "before")]
    expect site.put_forward(lows).status() == 200 and site.amount() == "160.00"
    expect site.add_section(:of(rectangle(-2000, 0, 2000, 3900)), 4).json_at("passes") == "false"
    site.lay("gallery", "Q", to: 4)
    ends = lows.map(id => site.reassess(id, `{"side":"before"}`).text_at("id"))
    expect site.put_forward(ends).status() == 200 and site.amount() == "120.00"
  })
}

test "a failure spares only the other side of a meeting, under another design" with scenarios {
  with_server(() => {
    site = gallery_site()

    // Each class has a survey that ends at 4, one that begins there, and one across it.
    var surveys = List<(Int, Text, Text)>()
    for class in ["A", "B"] {
      site.lay("gallery", class)
      highs = site.send_pair(:high, 0, 4) + [site.send(:high, 8)]
      for (lies, ids) in [("before", highs[..2]), ("after", highs[1..]), ("across", highs[..])] {
        surveys.push((site.add_survey(ids).int_at("number"), class, lies))
      }
    }

    site.lay_roof(2.8)
    passed = site.send(:tight, 4)
    (first, second, side) = (each("A", "B"), each("A", "B"), each("before", "after"))
    site.lay("gallery", first, to: 4)
    site.lay("gallery", second, from: 4)
    failure = if each(true, false) {
      site.send(:tight, 4, side)
    } else {
      site.reassess(passed, json.object().put("side", side).finish()).text_at("id")
    }

    judged_by = if side == "before" { first } else { second }
    for (number, class, lies) in surveys {
      site.lay("gallery", class)
      if first != second and lies != side and lies != "across" and class != judged_by {
        expect site.accept(number).status() == 200
      } else {
        expect conflict(site.accept(number)) == "unresolved_failures"
        expect listed(site.read_survey(number), "unresolved_failures") == [failure]
      }
    }
  })
}

test "a failure at the end of the design stops a survey of what's laid beyond it" with scenarios {
  with_server(() => {
    site = gallery_site()
    high = site.send(:high, 100)
    _ = site.send(:tight, 100, each("before", "after"))
    site.lay("gallery", "B", from: 100, to: 200)
    expect conflict(site.put_forward(site.reassess_all([high]) + [site.send(:high, 104)]))
      == "unresolved_failures"
  })
}

test "a failure that's sent as the design moves has the side of the design that judged it"
    with scenarios {
  set_time_limit(120s)
  with_server(() => {
    site = gallery_site()
    _ = site.add_survey(site.send_pair(:high, 0, 4))
    site.lay("gallery", "Q")
    replies = simulate(only: [], () => tasks.map([true, false], is_crew => {
      if not is_crew { return site.add_stretch(4, 100, "gallery", "B") }
      site.read_section(site.send(:tight, 4))
    }))

    // Q applied on both sides, and B only ever on the far one.
    is_neighbours = replies[0].text_at("design.rock_class") == "B"
    expect listed(site.read_survey(1), "unresolved_failures").is_empty() == is_neighbours
  })
}

// ## Writes with a query

test "a certificate or a reassessment is refused if it has a query" with scenarios {
  with_server(() => {
    site = gallery_site()
    highs = site.send_pair(:high, 0, 4)
    _ = site.put_forward(highs)
    refused = site.engineer.post("{site.path}/certificates?from=0&to=1&retention=10", `{}`)
    expect refused.status() == 400 and site.list_certificates().int_at("items.size") == 0
    issued = site.issue(`{"from":0,"to":1,"retention":10}`)
    expect issued.status() == 201 and issued.int_at("number") == 1
    expect issued.json_at("due") == "90.00"

    site.lay("gallery", "Q")
    path = "{site.path}/sections/{highs[1]}/reassess?side=before"
    expect site.crew.post(path, `{}`).status() == 400
      and site.list_sections().int_at("items.size") == 2
  })
}

// This finds each route by itself.
test "every write under /tunnels refuses a query, in the same words for anyone" with scenarios {
  with_server(() => {
    site = new_site()
    tunnel = site.path.trim_prefix("/tunnels/")
    callers = [site.engineer, site.crew, log_in("admin"), join("bo"), anonymous()]
    writes = scenarios.served_routes()
      .filter(((method, pattern)) => { method != "GET" and pattern.starts_with("/tunnels") })

    expect writes.size >= 11
    query = each("to=1", "unknown", "&", "?", "%ff")
    for (method, pattern) in writes {
      paths = scenarios.fill_in_path(pattern, [tunnel, "1"])
      for path in paths + paths.map(it => it.replace("/tunnels", "/%74unnels")) {
        for caller in callers {
          reply = caller.call(method, "{path}?{query}", `{}`)
          expect reply.status() == 400
          expect reply.body
            == `{"error":"unexpected_query","message":"this request takes no query"}`
        }
      }
    }
  })
}

test "a write that's refused for its query can be sent again, with an empty one" with scenarios {
  with_server(() => {
    site = gallery_site()
    site.dig(:high, 0, 4)
    (retrying, path) =
      (site.engineer.with_header("idempotency-key", "March"), "{site.path}/certificates")
    expect retrying.post("{path}?to=1", `{}`).status() == 400
    expect retrying.post("{path}?", `{"to":1}`).json_at("due") == "100.00"
  })
}

test "reads, and writes outside /tunnels, may have any query" with scenarios {
  with_server(() => {
    site = new_site()
    expect site.crew.call(each("GET", "HEAD"), "{site.path}/stretches?a=1", "").status() == 200
    expect site.crew.post("/tunnelsx?a=1", "").status() == 404
    expect anonymous().post("/login?a=1", "name=admin&password=a+long+password", :form).status()
      == 200
  })
}

// ## Any history, against a plain list of metres

// How far the left wall is in and the right wall is out, in a duct that's 1 m wide and 1 m high. So
// each millimetre is a litre in each metre of tunnel.
table Cut  | inward: Int | outward: Int | tolerated: Int | paid: Int | unpaid: Int {
  neat     | 0           | 60           | 60             | 0         | 0
  wide     | 10          | 240          | 100            | 140       | 0
  caved    | 20          | 750          | 100            | 200       | 450
  generous | 0           | 300          | 100            | 200       | 0
  tight    | 30          | 900          | 100            | 200       | 600
}

type Start = Int where 0 <= it <= 4
type Between = List<Cut> where it.size <= 3
type Cuts = (Cut, Between, Cut)  // one at each metre
const duct_length = 8

type Event =
  | survey(Start, Cuts)
  | accepted_survey(Start, Cuts)
  | accept(u8)
  | reclassify(Start)
  | crash

type History = List<Event> where it.size <= 12

// A tight section, with the price of the class that it was judged by. If two classes met there, it
// belongs to the metre of tunnel that had that one.
data Failure { metre: Int, price: Int, belongs_to: Int? }

data ModelSurvey {
  from: Int,
  cuts: List<Cut>,
  price: Int,
  is_accepted: Bool = false,
  later_failures: List<Failure> = [],  // It measures all the earlier ones again.
}

fn ModelSurvey.to(self) -> Int { @from + @cuts.size - 1 }

fn ModelSurvey.skips_failure(self) -> Bool {
  @later_failures.any(it => {
    belongs_elsewhere = it.belongs_to is some(metre) and not (@from <= metre < @to())
    @from <= it.metre <= @to() and not (belongs_elsewhere and it.price != @price)
  })
}

data Model { prices: List<Int> = List.filled(duct_length, 200), surveys: List<ModelSurvey> = [] }

fn Model.is_design_current(self, survey: ModelSurvey) -> Bool {
  @prices[survey.from..survey.to()].all(price => price == survey.price)
}

// The number of the last survey of this metre that's accepted.
fn Model.payer(self, metre: Int) -> Int? {
  found = @surveys.find_last_where(it => it.is_accepted and it.from <= metre < it.to())
  found.map(i => i + 1)
}

// The volumes in litres and the amount in centimes, in the order of `figure_names`.
fn Model.figures(self, metres: [Int]) -> List<Int> {
  var totals = List.filled(6, 0)
  for metre in metres {
    survey = @surveys[(@payer(metre) else continue) - 1]
    for cut in survey.cuts[metre - survey.from..metre - survey.from + 2] {
      excavated = 1000 - cut.inward + cut.outward
      amount = cut.paid * survey.price / 10
      for i, figure in [excavated, cut.inward, cut.tolerated, cut.paid, cut.unpaid, amount] {
        totals[i] += figure / 2
      }
    }
  }

  totals
}

const figure_names: List<Text> = [
  "volumes.excavated",
  "volumes.underbreak",
  "volumes.tolerated_excess",
  "volumes.paid_excess",
  "volumes.unpaid_excess",
  "amount",
]

fn figures(reply: Reply, prefix: Str) -> List<Int> {
  figure_names.map(name => {
    reply.json_at("{prefix}{name}").replace(".", "").to_int() else panic("a figure is a decimal")
  })
}

fn Model.submit(edit self, site: Site, from: Int, drawn: Cuts) {
  cuts: List<Cut> = [drawn.0] + drawn.1 + [drawn.2]
  ids = List.filled_by(cuts.size, i => {
    points = measured(rectangle(-500 + cuts[i].inward, 0, 500 + cuts[i].outward, 1000), 1000)
    site.send(:of(points), Metres(from + i), if i == 0 { "after" } else { "before" })
  })

  for i, cut in cuts {
    (metre, judged_as) = (from + i, from + max(i - 1, 0))
    classes_meet = 0 < metre < duct_length and @prices[metre - 1] != @prices[metre]
    belongs_to = if classes_meet { judged_as } else { none }
    failure = Failure { metre, price: @prices[judged_as], belongs_to }
    if cut is :tight {
      for edit earlier in @surveys { earlier.later_failures.push(failure) }
    }
  }

  survey = ModelSurvey { from, cuts, price: @prices[from] }
  reply = site.add_survey(ids.reversed())
  if @is_design_current(survey) {
    @surveys.push(survey)
    expect reply.int_at("number") == @surveys.size
  } else {
    expect reply.status() == 409
  }
}

fn Model.accept(edit self, site: Site, number: Int) {
  status = site.accept(number).status()
  survey = @surveys.get(number - 1) else {
    expect status == 404
    return
  }

  is_allowed = not survey.is_accepted
    and not survey.cuts.has(:tight)
    and @is_design_current(survey)
    and not survey.skips_failure()
  expect status == if is_allowed { 200 } else { 409 }
  if is_allowed { @surveys[number - 1].is_accepted = true }
}

fn Model.expect_statement(self, site: Site, from: Int, to: Int) {
  reply = site.read_statement("?from={from}&to={to}")
  paid = List.filled_by(to - from, i => from + i).filter(metre => @payer(metre) is not none)
  expect reply.json_at("length") == "{paid.size}.000" and figures(reply, "") == @figures(paid)

  runs = paid.chunks_by(metre => @payer(metre) else 0)
  expect reply.int_at("lines.size") == runs.size
  for i, run in runs {
    expect reply.int_at("lines.{i}.survey") == @payer(run[0])
    expect reply.json_at("lines.{i}.from") == "{run[0]}.000"
    expect reply.json_at("lines.{i}.to") == "{run[0] + run.size}.000"
    expect figures(reply, "lines.{i}.") == @figures(run)
  }
}

fn follow(history: History) {
  with_server(() => {
    site = box_site()
    expect site.add_outline(rectangular("duct", width: 1, height: 1)).status() == 201
    expect site.add_stretch(0, duct_length, "duct", "III").status() == 201

    var model = Model {}
    for event in history {
      match event {
        :survey(from, cuts) => model.submit(site, from, cuts)
        :accepted_survey(from, cuts) => {
          model.submit(site, from, cuts)
          model.accept(site, model.surveys.size)
        }
        :accept(choice) => model.accept(site, Int(choice) % (model.surveys.size + 1) + 1)
        :reclassify(from) => {
          (class, price) = if model.prices[from] == 200 { ("IV", 400) } else { ("III", 200) }
          expect site.add_stretch(from, duct_length, "duct", class).status() == 201
          for metre in from..duct_length { model.prices[metre] = price }
        }
        :crash => {
          kill()
          start([])
        }
      }

      model.expect_statement(site, 0, duct_length)
    }

    // Chance seldom accepts a survey after a later one that overlaps it.
    for number in reverse 1..model.surveys.size + 1 { model.accept(site, number) }
    model.expect_statement(site, 0, duct_length)
    model.expect_statement(site, 2, 5)
  })
}

test "the statement agrees with a plain list of metres" (history: History) with scenarios {
  set_time_limit(5m)
  follow(history)
}

// A quick run draws so few histories that it may have no survey at all.
test "a history with every kind of event" with scenarios {
  follow([
    :survey(0, (:wide, [:caved, :neat], :generous)),
    :accepted_survey(1, (:generous, [], :wide)),
    :crash,
    :accept(0),
    :survey(3, (:wide, [:wide], :caved)),
    :reclassify(4),
    :accepted_survey(4, (:tight, [], :wide)),
    :accepted_survey(4, (:caved, [], :wide)),
  ])
}

// ## Every route

// The next two tests find each route by themselves. If one of them can't make a request work, send
// that route one here.
fn set_up_customer(name: Str) -> Customer {
  site = new_site(name)
  Site { path, engineer, crew, observer } = site
  class = Class { ..class_three, name: "{name} III" }
  site.design(Outline { ..box, name: "{name} box" }, [class])
  _ = site.add_outline(Outline { ..round, name: "{name} round" })
  site.dig(:wider_by(300), 0, 10)
  _ = site.submit_pair(:wider_by(200), 5, 15)
  outdated = site.send(:wider_by(200), 50)
  site.lay("{name} round", class.name, from: 40, to: 60)
  _ = site.reassess(outdated)
  _ = site.issue(`{"from":1,"to":8,"retention":10,"expected_due":1512}`)
  spare = join("{name}-spare")
  _ = engineer.put("{path}/team/{name}-spare", `{"role":"engineer"}`)
  submissions =
    "/tunnels/:tunnel/sections /tunnels/:tunnel/sections/:id/reassess" + " /tunnels/:tunnel/surveys"
  Customer {
    people: [engineer, crew, observer],
    staff: [log_in("admin")],
    staff_only: ["POST /tunnels"],
    refused: [
      (engineer, "POST {submissions}"),
      (crew, "POST PUT DELETE /tunnels/:tunnel/* except {submissions}"),
      (observer, "POST PUT DELETE /tunnels/:tunnel/*"),
    ],
    leavers: [(spare, engineer.new_request("DELETE", "{path}/team/{name}-spare", ""))],
  }
}

test "each route keeps tunnels and roles apart" with scenarios {
  set_time_limit(10m)

  // One person may work on several tunnels, so an engineer may add any account to the team.
  access_test.run(with_server, set_up_customer, [
    :shared_input("PUT /tunnels/:tunnel/team/:name", "name"),
  ])
}

test "no sequence of requests breaks a rule" (seed: request_search.Seed) with scenarios {
  set_time_limit(5m)
  request_search.run(with_server, seed, set_up_customer)
}

// Gives the tunnel a row in every table.
fn Site.fill_tables(self) -> Reply {
  @design(box, [class_three])
  @dig(:wider_by(200), 0, 10)
  @issue(`{"to":8,"retention":10}`)
}

test "outsiders can't tell what a tunnel holds" with scenarios {
  set_time_limit(5m)
  two_worlds.run(with_server, worlds => {
    (site, rival) = (new_site(), new_site("rival"))
    outsiders = [rival.engineer, log_in("admin")]
    expect worlds.secretly(owner: site.engineer, outsiders, () => site.fill_tables()).status()
      == 201

    for outsider in outsiders {
      _ = outsider.delete("{site.path}/team/albula-crew")
      _ = outsider.post("{site.path}/certificates", `{"expected_due":1}`)
    }

    // These use the same names and numbers as the secret does.
    expect rival.fill_tables().status() == 201
  })
}

test "outsiders can't tell that a tunnel exists" with scenarios {
  set_time_limit(5m)
  two_worlds.run(with_server, worlds => {
    (eva, bo, admin) = (join("eva"), join("bo"), log_in("admin"))
    outsiders = [bo, anonymous()]
    created = worlds.secretly(owner: eva, outsiders, () => {
      admin.post("/tunnels", `{"name":"Albula","engineer":"eva"}`)
    })

    // two_worlds can't make up these requests.
    path = "/tunnels/{created.text_at("id")}"
    for outsider in outsiders {
      site = Site { path, engineer: outsider, crew: outsider, observer: outsider }
      _ = outsider.delete("{path}/team/eva")
      _ = site.add_outline(box)
      _ = site.add_stretch(0, 100, "box", "III")
      _ = site.add_section(:wider_by(0), 0)
      _ = site.issue()
    }
  })
}
