// Judging a stored section again, after a change of design. failures.tests and
// dropped_sections.tests cover the age of its points.
import tasks
import server/scenarios { kill, start, wait }
import ../main { with_server }
import ../units { Metres }
import ./fixtures { Class, Scan, class_a }
import ./replies { conflict, entries, rows }
import ./site { Site, gallery_site, log_in_reply }

test "a stored section is judged again, as a new one" with scenarios {
  with_server(() => {
    site = gallery_site()
    id = site.send(:high, 0)
    first = site.read_section(id)
    expect first.json_at("areas.paid_excess") == "1.000"
    expect first.json_at("reassessed_from") == "null"

    site.lay_q()
    _ = site.engineer.put("{site.path}/team/albula-observer", `{"role":"crew"}`)
    wait(1m)
    second = Site { ..site, crew: site.observer }.reassess(id)
    new_id = second.text_at("id")
    expect second.status() == 201 and new_id != id and second.text_at("reassessed_from") == id
    for field in ["chainage", "points"] { expect second.json_at(field) == first.json_at(field) }
    expect second.text_at("design.rock_class") == "Q" and second.json_at("passes") == "true"
    expect second.json_at("areas")
      == `{"excavated":13.000,"underbreak":0.000,`
        + `"tolerated_excess":0.200,"paid_excess":0.600,"unpaid_excess":0.200}`
    expect second.text_at("submitted.by") == log_in_reply("albula-observer").text_at("id")
    expect second.text_at("submitted.at") > first.text_at("submitted.at")
    expect rows(site.list_sections(), "items", ["id", "reassessed_from"])
      == ["{id} null", "{new_id} {id}"]
    expect site.read_section(id).body == first.body

    kill()
    start([])
    expect site.read_section(id).body == first.body
      and site.read_section(new_id).body == second.body
  })
}

test "only the crew reassesses, and only under another design" with scenarios {
  with_server(() => {
    (site, rival) = (gallery_site(), gallery_site("rival"))
    id = site.send(:high, 0)
    for (client, status) in [(site.engineer, 403), (site.observer, 403), (rival.crew, 404)] {
      expect Site { ..site, crew: client }.reassess(id).status() == status
    }

    expect site.reassess(rival.send(:high, 0)).status() == 404
    for body in [`{"side":"left"}`, `{"side":null}`, `{"chainage":1}`, ""] {
      expect site.reassess(id, body).status() == 400
    }

    expect conflict(site.reassess(id)) == "same_design"
    site.lay("gallery", "A")
    expect conflict(site.reassess(id)) == "same_design"
    expect site.list_sections().int_at("items.size") == 1

    site.lay("gallery", "B")
    expect site.reassess(id).status() == 201
  })
}

test "a survey whose design was replaced is made again from its stored sections" with scenarios {
  with_server(() => {
    site = gallery_site()
    highs = site.send_pair(:high, 0, 4)
    _ = site.add_survey(highs)
    site.lay_q()
    expect conflict(site.accept(1)) == "design_differs"
    expect site.put_forward(site.reassess_all(highs)).int_at("number") == 2
    expect site.amount() == "360.00"
  })
}

test "a certified length is priced again only once its new survey is accepted" with scenarios {
  with_server(() => {
    site = gallery_site()
    highs = site.send_pair(:high, 0, 4)
    _ = site.put_forward(highs)
    expect site.issue().json_at("due") == "400.00"
    owed = site.read_statement().body

    site.lay_q(to: 4)
    first = site.reassess(highs[0])
    expect conflict(site.reassess(highs[1])) == "same_design"
    last = site.reassess(highs[1], `{"side":"before"}`)
    expect last.status() == 201 and last.text_at("design.rock_class") == "Q"
    expect site.read_statement().body == owed and site.amount() == "400.00"

    expect site.put_forward([first.text_at("id"), last.text_at("id")]).status() == 200
    reply = site.issue()
    expect entries(reply) == ["lines 0-4 of 2 (360.00)", "taken_back 0-4 of 1 (400.00)"]
    expect reply.json_at("due") == "-40.00"
  })
}

test "points that passed can fail under a higher outline" with scenarios {
  with_server(() => {
    site = gallery_site()
    id = site.send(:low, 2)
    expect site.read_section(id).json_at("passes") == "true"
    site.lay_roof(3.2)
    reply = site.reassess(id)
    expect reply.status() == 201 and reply.json_at("faults") == `["rock_intrudes"]`
    expect reply.json_at("areas")
      == `{"excavated":12.400,"underbreak":0.400,`
        + `"tolerated_excess":0.000,"paid_excess":0.000,"unpaid_excess":0.000}`
  })
}

test "points that passed can be too far apart for another class" with scenarios {
  with_server(() => {
    site = gallery_site()
    id = site.send(:high, 2)
    expect site.read_section(id).json_at("passes") == "true"
    _ = site.add_rock_class(Class { ..class_a, name: "C", max_gap: 3.5 })
    site.lay("gallery", "C")
    reply = site.reassess(id)
    expect reply.status() == 201 and reply.json_at("faults") == `["gap_too_wide"]`
    expect rows(reply, "wide_gaps", ["from.y", "to.y"]) == ["0.000 0.000", "3.250 3.250"]
  })
}

test "a reassessed section reads as its points would if they were sent now" with scenarios {
  with_server(() => {
    site = gallery_site()
    roofs: List<Scan> = [:high, :low, :tight]
    ids = roofs.map(roof => site.send(roof, 2))
    site.lay_q()
    if each(true, false) { site.lay_roof(each<Metres>(2.8, 3.2)) }
    for i, roof in roofs {
      (reassessed, sent) = (site.reassess(ids[i]), site.read_section(site.send(roof, 2)))
      var expected = sent.body
      for field in ["id", "submitted", "reassessed_from"] {
        expected = expected.replace(sent.json_at(field), reassessed.json_at(field))
      }

      expect reassessed.body == expected
    }
  })
}

test "a retry gets the first reassessment, even once the design has gone back" with scenarios {
  with_server(() => {
    site = gallery_site()
    id = site.send(:high, 0)
    site.lay_q()
    retrying = Site { ..site, crew: site.crew.with_header("idempotency-key", "again") }
    second = retrying.reassess(id)
    expect second.status() == 201 and retrying.reassess(id).body == second.body

    site.lay("gallery", "A")
    expect retrying.reassess(id).body == second.body
    third = site.reassess(second.text_at("id"))
    expect third.text_at("design.rock_class") == "A"
    expect third.json_at("areas.paid_excess") == "1.000"
    expect third.text_at("reassessed_from") == second.text_at("id")
    expect site.list_sections().int_at("items.size") == 3

    _ = site.engineer.delete("{site.path}/team/albula-crew")
    expect retrying.reassess(id).status() == 404
  })
}

test "a section that's reassessed as the design moves is judged by the class it names"
    with scenarios {
  set_time_limit(120s)
  with_server(() => {
    site = gallery_site()
    id = site.send(:high, 0)
    site.lay_q()
    replies = simulate(only: [], () => tasks.map([true, false, true], is_crew => {
      if is_crew { site.reassess(id) } else { site.add_stretch(0, 100, "gallery", "B") }
    }))

    expect replies.all(it => it.status() == 201)
    judged = rows(site.list_sections(), "items", ["design.rock_class", "areas.paid_excess"])
    expect judged.size == 3 and judged[1..].all(it => it == "Q 0.600" or it == "B 1.000")
  })
}

test "whatever fails, a reassessment that's retried is stored once" with scenarios {
  set_time_limit(120s)
  with_server(() => {
    site = gallery_site()
    id = site.send(:high, 0)
    site.lay_q()
    retrying = Site { ..site, crew: site.crew.with_header("idempotency-key", "again") }
    replies = simulate(() => tasks.map([1, 2], _ => retrying.reassess(id)))

    last = retrying.reassess(id)
    expect replies.filter(it => it.end is :status(201)).all(it => it.body == last.body)
    expect site.read_section(last.text_at("id")).body == last.body
    expect rows(site.list_sections(), "items", ["reassessed_from"]) == ["null", id]
  })
}
