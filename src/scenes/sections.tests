// Sending, assessing and listing sections.
import server/scenarios { kill, start }
import ../main { with_server }
import ../shapes { measured, rectangle }
import ../units { Metres }
import ./fixtures { Scan }
import ./replies { rows }
import ./site { box_site, gallery_site }

test "a section is assessed as it arrives, and its report is kept" with scenarios {
  with_server(() => {
    site = box_site()
    reply = site.add_section(:of(measured(rectangle(-3950, 0, 4500, 6000))), 10)
    expect reply.status() == 201 and reply.json_at("passes") == "false"
    expect reply.json_at("faults") == `["rock_intrudes"]`
    expect reply.json_at("areas")
      == `{"excavated":50.700,"underbreak":0.300,`
        + `"tolerated_excess":0.600,"paid_excess":1.200,"unpaid_excess":1.200}`
    expect rows(reply, "rock_to_remove", ["worst.x", "depth"]) == ["-3.950 0.050"]
    expect rows(reply, "over_excavated", ["worst.x", "depth"]) == ["4.500 0.500"]

    kill()
    start([])
    expect site.observer.get("{site.path}/sections/{reply.text_at("id")}").body == reply.body
  })
}

test "a section that was sent is reassessed from nothing" with scenarios {
  with_server(() => {
    site = box_site()
    reply = site.add_section(:wider_by(0), 10)
    expect reply.json_at("reassessed_from") == "null" and not reply.contains("original")
    expect not reply.body.contains("side")
    expect rows(site.crew.get("{site.path}/sections"), "items", ["reassessed_from"]) == ["null"]
  })
}

test "a section with a wide gap is kept, and fails" with scenarios {
  with_server(() => {
    reply = box_site().add_section(:of(rectangle(-4000, 0, 4000, 6000)), 10)
    expect reply.json_at("passes") == "false" and reply.json_at("faults") == `["gap_too_wide"]`
    expect reply.int_at("wide_gaps.size") == 4
  })
}

test "a zone's depth is that of the measured surface, and not of the rock behind it"
    with scenarios {
  with_server(() => {
    reply = gallery_site().add_section(:of(rectangle(-2000, 2500, 2000, 3000)), 0)
    expect reply.json_at("faults") == `["rock_intrudes"]`
    expect reply.json_at("areas.underbreak") == "10.000"
    expect rows(reply, "rock_to_remove", ["depth"]) == ["0.500"]
  })
}

test "a section needs a design, and points that go around" with scenarios {
  with_server(() => {
    site = box_site()
    expect site.add_section(:wider_by(0), 101).text_at("error") == "no_design"
    once = Scan.wider_by(0).points()
    expect site.add_section(:of(once + once), 10).text_at("error") == "crosses_itself"
    expect site.add_section(:of([]), 10).status() == 400
  })
}

test "where two stretches meet, the crew chooses the side" with scenarios {
  with_server(() => {
    site = box_site()
    site.lay("box", "IV", from: 40)
    expect site.add_section(:wider_by(0), 40).text_at("design.rock_class") == "IV"
    expect site.add_section(:wider_by(0), 40, "before").text_at("design.rock_class") == "III"
    expect site.add_section(:wider_by(0), 100).text_at("design.rock_class") == "IV"
  })
}

test "sections are listed along the tunnel" with scenarios {
  with_server(() => {
    site = box_site()
    site.lay("box", "III", from: -10, to: 0)
    for chainage in [Metres(30), -5, 20, 10] { _ = site.add_section(:wider_by(0), chainage) }
    path = "{site.path}/sections?from=-5&to=20&limit=2"
    first = site.crew.get(path)
    expect rows(first, "items", ["chainage", "passes"]) == ["-5.000 true", "10.000 true"]
    second = site.crew.get("{path}&cursor={first.text_at("next")}")
    expect rows(second, "items", ["chainage"]) == ["20.000"] and second.json_at("next") == "null"
  })
}
