// Submitting and accepting surveys. failures.tests and dropped_sections.tests cover what a survey
// may not leave out.
import server/scenarios
import ../main { with_server }
import ../shapes { rectangle }
import ../units { Metres }
import ./fixtures { Scan, round }
import ./replies { conflict, rows }
import ./site { Site, box_site, gallery_site, log_in_reply }

// ## Submitting

test "a survey has volumes and an amount for each span, and in all" with scenarios {
  with_server(() => {
    site = box_site()
    ids: List<Text> = [
      site.send(:wider_by(500), 14),
      site.send(:wider_by(200), 10),
      site.send(:wider_by(-100), 15),
    ]
    reply = site.add_survey(ids)
    fields = ["from", "to", "volumes.underbreak", "volumes.paid_excess", "amount"]
    expect rows(reply, "spans", fields)
      == ["10.000 14.000 0.000 3.600 720.00", "14.000 15.000 0.300 0.600 120.00"]
    expect reply.json_at("volumes")
      == `{"excavated":249.600,"underbreak":0.300,`
        + `"tolerated_excess":2.700,"paid_excess":4.200,"unpaid_excess":3.000}`
    expect reply.json_at("failing_sections") == `["` + ids[2] + `"]`
    expect site.observer.get("{site.path}/surveys/1").body == reply.body
    expect rows(site.observer.get("{site.path}/surveys"), "items", ["number", "amount"])
      == ["1 840.00"]
  })
}

test "a survey needs sections of its own tunnel, at different places" with scenarios {
  with_server(() => {
    site = box_site()
    id = site.send(:wider_by(0), 10)
    expect site.add_survey([id]).status() == 400
    expect site.add_survey([id, "nothing"]).text_at("error") == "no_section"
    expect site.add_survey([id, id]).text_at("error") == "same_chainage"
    expect site.add_survey([id, site.send(:wider_by(100), 10)]).text_at("error") == "same_chainage"
  })
}

test "a survey can't cross other terms, or a length with no design" with scenarios {
  with_server(() => {
    site = box_site()
    site.lay("box", "IV", from: 40, to: 60)
    site.lay("box", "III", from: 110, to: 120)
    site.lay("box", "III", from: 120, to: 130)
    crossings: List<(Metres, Metres, Text)> = [
      (30, 50, "mixed_design"),
      (30, 70, "design_differs"),
      (90, 115, "design_differs"),
    ]
    for (from, to, code) in crossings {
      expect site.add_survey(site.send_pair(:wider_by(0), from, to)).text_at("error") == code
    }

    expect site.add_survey(site.send_pair(:wider_by(0), 115, 125)).status() == 201
  })
}

test "a retry gets the first report, but only while its sender is on the team" with scenarios {
  with_server(() => {
    site = box_site()
    ids = site.send_pair(:wider_by(200), 0, 10)
    retrying = Site { ..site, crew: site.crew.with_header("idempotency-key", "first") }
    first = retrying.add_survey(ids)
    expect first.status() == 201 and retrying.add_survey(ids).body == first.body
    expect site.engineer.delete("{site.path}/team/albula-crew").status() == 204
    expect retrying.add_survey(ids).text_at("error") == "already_done"
  })
}

// ## Accepting

test "an engineer accepts a survey, once" with scenarios {
  with_server(() => {
    site = box_site()
    number = site.submit_pair(:wider_by(200), 0, 10)
    path = "{site.path}/surveys/{number}"
    expect site.crew.get(path).json_at("accepted") == "null"
    expect site.crew.post("{path}/accept", "").status() == 403
    expect site.accept(number).status() == 200
    expect site.crew.get(path).text_at("accepted.by")
      == log_in_reply("albula-engineer").text_at("id")
    expect site.accept(number).text_at("error") == "already_accepted"
    expect site.accept(number + 1).status() == 404
  })
}

test "a survey with intruding rock or a wide gap can't be accepted" with scenarios {
  with_server(() => {
    site = box_site()
    for scan in [Scan.wider_by(-21), :of(rectangle(-4000, 0, 4000, 6000))] {
      failing = site.send(scan, 5)
      survey =
        site.add_survey([site.send(:wider_by(300), 0), failing, site.send(:wider_by(300), 10)])
      expect site.accept(survey.int_at("number")).text_at("error") == "failing_sections"
    }
  })
}

test "a survey can't be accepted once its design has been replaced" with scenarios {
  with_server(() => {
    site = box_site()
    (replaced, beside) =
      (site.submit_pair(:wider_by(200), 0, 10), site.submit_pair(:wider_by(200), 0, 9))
    _ = site.add_outline(round)
    (outline, class) = each(("box", "IV"), ("round", "III"))
    site.lay(outline, class, from: 9)
    expect site.accept(replaced).text_at("error") == "design_differs"
    expect site.accept(beside).status() == 200

    site.lay("box", "III", from: 9, to: 10)
    expect site.accept(replaced).status() == 200
  })
}

test "the other refusals come first, then failures, then dropped sections" with scenarios {
  with_server(() => {
    site = gallery_site()
    highs = site.send_pair(:high, 0, 4)
    _ = site.put_forward(site.send_pair(:low, 1.5, 3))
    refused = site.put_forward(highs)
    expect conflict(refused) == "dropped_sections"
      and refused.text_at("message").contains("1.500 m")

    _ = site.send(:tight, 2)
    expect conflict(site.accept(2)) == "unresolved_failures"
    expect conflict(site.put_forward(highs + [site.send(:tight, 1)])) == "failing_sections"
    site.lay("gallery", "B", from: 3)
    expect conflict(site.accept(2)) == "design_differs"
  })
}
