// The failed sections that a survey leaves out, which stop its acceptance or hold its lines.
import json
import tasks
import server/scenarios { kill, move_clock, start }
import ../main { with_server }
import ../shapes { rectangle }
import ../units { Metres }
import ./fixtures { Class, class_a }
import ./replies { conflict, entries, listed, sums }
import ./site { gallery_site }

// ## Listing them

test "failures are listed by chainage and age, and a refusal names the first" with scenarios {
  with_server(() => {
    site = gallery_site()
    _ = site.add_survey(site.send_pair(:high, 0, 4))
    (far, older) = (site.send(:tight, 3), site.send(:tight, 1.25))
    (newer, gappy) =
      (site.send(:tight, 1.25), site.add_section(:of(rectangle(-3000, 0, 3000, 3000)), 2))
    expect gappy.json_at("faults") == `["gap_too_wide"]`
    expect listed(site.read_survey(1), "unresolved_failures")
      == [older, newer, gappy.text_at("id"), far]
    expect site.accept(1).text_at("message").contains("1.250 m")
  })
}

test "a failure after acceptance is listed, and changes no pay" with scenarios {
  with_server(() => {
    site = gallery_site()
    _ = site.add_survey(site.send_pair(:high, 0, 4))
    _ = site.send(:tight, 4.001)
    expect site.accept(1).status() == 200 and site.amount() == "400.00"
    later = site.send(:tight, 3)
    expect listed(site.read_survey(1), "unresolved_failures") == [later]
    expect site.amount() == "400.00" and conflict(site.accept(1)) == "already_accepted"
  })
}

// ## Clearing them

test "a failed section has to be measured again, within half a metre" with scenarios {
  with_server(() => {
    site = gallery_site()
    (first, tight, last) = (site.send(:high, 0), site.send(:tight, 2), site.send(:high, 4))
    submitted = site.add_survey([first, last])
    expect conflict(site.accept(1)) == "unresolved_failures"
    expect submitted.status() == 201 and listed(submitted, "unresolved_failures") == [tight]
    expect site.paid_lines().is_empty() and site.read_survey(1).body == submitted.body

    expect conflict(site.put_forward([first, site.send(:high, 2.501), last]))
      == "unresolved_failures"
    expect site.put_forward([first, site.send(:high, 2.5), last]).status() == 200
    expect site.amount() == "400.00"
  })
}

test "a section is newer if it came later, whatever the clock says" with scenarios {
  with_server(() => {
    site = gallery_site()
    _ = site.add_survey(site.send_pair(:high, 0, 4))
    kill()
    move_clock(-1h)
    start([])
    _ = site.send(:tight, 4)
    expect conflict(site.accept(1)) == "unresolved_failures"
  })
}

test "old points don't clear a later failure, however often they're reassessed" with scenarios {
  with_server(() => {
    site = gallery_site()
    var highs = site.send_pair(:high, 0, 4) + [site.send(:high, each<Metres>(2, 2.5))]
    tight = site.send(:tight, 2)
    for class in ["B", "A"] {
      site.lay("gallery", class)
      highs = site.reassess_all(highs)
      submitted = site.add_survey(highs)
      expect conflict(site.accept(submitted.int_at("number"))) == "unresolved_failures"
      expect listed(submitted, "unresolved_failures") == [tight]
      expect not submitted.contains("original")
    }
  })
}

test "a failure stays cleared when the points that cleared it are reassessed" with scenarios {
  with_server(() => {
    site = gallery_site()
    tight = site.send(:tight, each<Metres>(2, 4))
    highs: List<Text> = [site.send(:high, 0), site.send(:high, 2), site.send(:high, 4)]
    site.lay_q()
    if each(true, false) { expect site.reassess(tight).json_at("passes") == "false" }
    expect site.put_forward(site.reassess_all(highs)).status() == 200
  })
}

test "a later scan clears a failure that reassessing only finds afterward" with scenarios {
  with_server(() => {
    site = gallery_site()
    _ = site.add_rock_class(Class { ..class_a, name: "L", underbreak_tolerance: 0.1 })
    site.lay("gallery", "L")
    (first, tight) = (site.send(:high, 0), site.send(:tight, 2))
    sent: List<Text> = [first, tight] + site.send_pair(:high, 2.5, 4)
    expect site.read_section(tight).json_at("passes") == "true"

    site.lay("gallery", "A")
    is_in_order = each(true, false)
    ids = if is_in_order {
      site.reassess_all(sent)
    } else {
      site.reassess_all(sent.reversed()).reversed()
    }

    expect site.read_section(ids[1]).json_at("passes") == "false"
    expect site.put_forward([ids[0], ids[2], ids[3]]).status() == 200 and site.amount() == "400.00"
  })
}

test "reassessing a failure doesn't undo the scan that cleared it" with scenarios {
  with_server(() => {
    site = gallery_site()
    tight = site.send(:tight, 2)
    site.lay_q()
    highs: List<Text> = [site.send(:high, 0), site.send(:high, 2), site.send(:high, 4)]
    expect site.put_forward(highs).status() == 200
    expect site.reassess(tight).json_at("passes") == "false"
    expect entries(site.read_draft()) == ["lines 0-4 of 1 (360.00)"]
    expect site.read_draft().json_at("due") == "360.00"
    expect listed(site.read_survey(1), "unresolved_failures").is_empty()

    // The points that were accepted can still fail, and hold their line.
    site.lay_roof(4, class: "Q")
    failure = site.reassess(highs[1])
    expect failure.json_at("passes") == "false"
    expect entries(site.read_draft()) == ["held 0-4 of 1 (360.00)"]
    expect listed(site.read_survey(1), "unresolved_failures") == [failure.text_at("id")]
  })
}

test "failed points that pass under the new design clear their own failure" with scenarios {
  with_server(() => {
    site = gallery_site()
    highs = site.send_pair(:high, 0, 4)
    tight = site.send(:tight, 2)
    site.lay_roof(2.8)
    ends = site.reassess_all(highs)
    expect conflict(site.put_forward(ends)) == "unresolved_failures"
    expect site.put_forward(ends + site.reassess_all([tight])).status() == 200
  })
}

// ## At a survey's end

test "a failure counts even if it's at an end, and came after the survey" with scenarios {
  with_server(() => {
    site = gallery_site()
    _ = site.add_survey(site.send_pair(:high, 0, 4))
    _ = site.send(:tight, each<Metres>(0, 4))
    expect conflict(site.accept(1)) == "unresolved_failures"
  })
}

test "a failure under another design counts, but not at an end if it belongs to the far side"
    with scenarios {
  with_server(() => {
    site = gallery_site()
    site.lay("gallery", "B", from: 4)
    highs: List<Text> = [site.send(:high, 0), site.send(:high, 4, "before")]
    _ = site.send(:tight, 4)
    expect site.put_forward(highs).status() == 200 and site.amount() == "400.00"

    _ = site.send(:tight, 12)
    site.lay("gallery", "A", from: 10, to: 20)
    expect conflict(site.put_forward(site.send_pair(:high, 10, 14))) == "unresolved_failures"
  })
}

test "a change of design doesn't take old points past a failure at their end" with scenarios {
  with_server(() => {
    site = gallery_site()
    highs = site.send_pair(:high, 0, 4)
    tight = site.send(:tight, each<Metres>(0, 4))
    site.lay_q(to: each(4, 100))
    _ = site.add_survey(site.reassess_all(highs, `{"side":"before"}`))
    expect conflict(site.accept(1)) == "unresolved_failures"
    expect listed(site.read_survey(1), "unresolved_failures") == [tight]
  })
}

test "a neighbour's later failure doesn't count against a reassessed end" with scenarios {
  with_server(() => {
    site = gallery_site()
    highs = site.send_pair(:high, 0, 4)
    site.lay_q(to: 4)
    ends = site.reassess_all(highs, `{"side":"before"}`)
    _ = site.send(:tight, 4)
    expect site.put_forward(ends).status() == 200
  })
}

test "a failure where two designs met stops the surveys on its own side" with scenarios {
  with_server(() => {
    site = gallery_site()
    site.lay_q(to: 4)
    (first, middle) = (site.send(:high, 0), site.send(:high, 4, "before"))
    tight = site.send(:tight, 4)
    site.lay("gallery", "Q", from: 4)
    last = site.send(:high, 8)
    expect site.put_forward([first, middle]).status() == 200 and site.amount() == "360.00"
    expect conflict(site.put_forward([middle, last])) == "unresolved_failures"

    kill()
    start([])
    expect conflict(site.accept(2)) == "unresolved_failures"
    expect listed(site.read_survey(2), "unresolved_failures") == [tight]

    expect site.put_forward([site.send(:high, 4), last]).status() == 200
    expect entries(site.read_draft()) == ["lines 0-4 of 1 (360.00)", "lines 4-8 of 3 (360.00)"]
    expect site.read_draft().json_at("due") == "720.00"
  })
}

test "a failure where no designs met counts at an end, under any design" with scenarios {
  with_server(() => {
    site = gallery_site()
    highs = site.send_pair(:high, 0, 4)
    site.lay_q()
    ends = site.reassess_all(highs)
    site.lay("gallery", "A")
    _ = site.send(:tight, 4)
    site.lay("gallery", "Q")
    expect conflict(site.put_forward(ends)) == "unresolved_failures"
  })
}

test "a neighbour's failure doesn't count against an end that's reassessed after it"
    with scenarios {
  with_server(() => {
    site = gallery_site()
    site.lay_roof(4, from: 4)
    lows: List<Text> = [site.send(:low, 0), site.send(:low, 4, "before")]
    expect site.put_forward(lows).status() == 200 and site.amount() == "160.00"
    expect site.add_section(:of(rectangle(-2000, 0, 2000, 3900)), 4).json_at("passes") == "false"
    site.lay_q(to: 4)
    ends = site.reassess_all(lows, `{"side":"before"}`)
    expect site.put_forward(ends).status() == 200 and site.amount() == "120.00"
  })
}

test "a failure spares only the other side of a meeting, under another design" with scenarios {
  with_server(() => {
    site = gallery_site()

    // Each class has a survey that ends at 4, one that begins there, and one across it.
    var surveys = List<(Int, Text, Text)>()
    for class in ["A", "B"] {
      site.lay("gallery", class)
      highs = site.send_pair(:high, 0, 4) + [site.send(:high, 8)]
      for (lies, ids) in [("before", highs[..2]), ("after", highs[1..]), ("across", highs[..])] {
        surveys.push((site.add_survey(ids).int_at("number"), class, lies))
      }
    }

    site.lay_roof(2.8)
    passed = site.send(:tight, 4)
    (first, second, side) = (each("A", "B"), each("A", "B"), each("before", "after"))
    site.lay("gallery", first, to: 4)
    site.lay("gallery", second, from: 4)
    failure = if each(true, false) {
      site.send(:tight, 4, side)
    } else {
      site.reassess(passed, json.object().put("side", side).finish()).text_at("id")
    }

    judged_by = if side == "before" { first } else { second }
    for (number, class, lies) in surveys {
      site.lay("gallery", class)
      if first != second and lies != side and lies != "across" and class != judged_by {
        expect site.accept(number).status() == 200
      } else {
        expect conflict(site.accept(number)) == "unresolved_failures"
        expect listed(site.read_survey(number), "unresolved_failures") == [failure]
      }
    }
  })
}

test "a failure at the end of the design stops a survey of what's laid beyond it" with scenarios {
  with_server(() => {
    site = gallery_site()
    high = site.send(:high, 100)
    _ = site.send(:tight, 100, each("before", "after"))
    site.lay("gallery", "B", from: 100, to: 200)
    expect conflict(site.put_forward(site.reassess_all([high]) + [site.send(:high, 104)]))
      == "unresolved_failures"
  })
}

test "a failure that's sent as the design moves has the side of the design that judged it"
    with scenarios {
  set_time_limit(120s)
  with_server(() => {
    site = gallery_site()
    _ = site.add_survey(site.send_pair(:high, 0, 4))
    site.lay_q()
    replies = simulate(only: [], () => tasks.map([true, false], is_crew => {
      if not is_crew { return site.add_stretch(4, 100, "gallery", "B") }
      site.read_section(site.send(:tight, 4))
    }))

    // Q applied on both sides, and B only ever on the far one.
    is_neighbours = replies[0].text_at("design.rock_class") == "B"
    expect listed(site.read_survey(1), "unresolved_failures").is_empty() == is_neighbours
  })
}

// ## Holding a line of a certificate

test "a line with an unresolved failure is held until that's cleared" with scenarios {
  with_server(() => {
    site = gallery_site()
    site.dig(:high, 0, 4)
    site.dig(:high, 4, 8)
    _ = site.send(:tight, 6)
    expect entries(site.read_draft("?to=6"))
      == ["lines 0-4 of 1 (400.00)", "held 4-6 of 2 (200.00)"]
    expect entries(site.read_draft("?to=5"))
      == ["lines 0-4 of 1 (400.00)", "lines 4-5 of 2 (100.00)"]
    expect entries(site.read_draft("?from=6")) == ["held 6-8 of 2 (200.00)"]
    first = site.issue()
    expect entries(first) == ["lines 0-4 of 1 (400.00)", "held 4-8 of 2 (400.00)"]
    expect first.json_at("due") == "400.00" and site.amount() == "800.00"

    site.dig(:low, 5.5, 6.5)
    second = site.issue()
    expect entries(second)
      == ["lines 4-5.5 of 2 (150.00)", "lines 5.5-6.5 of 3 (40.00)", "lines 6.5-8 of 2 (150.00)"]
    expect second.json_at("total") == "740.00" and site.read_certificate(1).body == first.body
  })
}

test "a held length stays certified as it was" with scenarios {
  with_server(() => {
    site = gallery_site()
    site.dig(:high, 0, 4)
    _ = site.issue()
    site.dig(:low, 0, 2)
    _ = site.send_pair(:tight, 1, 3)
    expect entries(site.read_draft()) == ["held 0-2 of 2 (80.00)"]
    expect sums(site.read_draft()) == "amount 0.00, total 400.00, retained 0.00, due 0.00"
    expect conflict(site.issue(`{"expected_due":5}`)) == "nothing_to_certify"
  })
}

test "a failure on the certified part of a line holds the rest of it" with scenarios {
  with_server(() => {
    site = gallery_site()
    site.dig(:high, 0, 8)
    _ = site.issue(`{"from":2,"to":4}`)
    _ = site.send(:tight, 3)
    expect entries(site.read_draft()) == ["held 0-2 of 1 (200.00)", "held 4-8 of 1 (400.00)"]
  })
}

test "a failure where two lines meet holds only the one that didn't clear it" with scenarios {
  with_server(() => {
    site = gallery_site()
    site.dig(:high, 4, 8)
    _ = site.send(:tight, 6)
    site.dig(:low, 6, 8)
    expect entries(site.read_draft()) == ["lines 6-8 of 2 (80.00)", "held 4-6 of 1 (200.00)"]

    // A survey of the held line that ends on the newer section frees it.
    ends = [1, 2].map(number => site.read_survey(number).text_at("stations.0.section"))
    expect site.put_forward(ends).status() == 200
    expect entries(site.read_draft()) == ["lines 4-6 of 3 (140.00)", "lines 6-8 of 2 (80.00)"]
  })
}

test "a failure that reassessing finds holds a line, and old points don't free it" with scenarios {
  with_server(() => {
    site = gallery_site()
    older = site.send(:high, 2.2)
    (first, low, last) = (site.send(:high, 0), site.send(:low, 2), site.send(:high, 4))
    _ = site.put_forward([first, low, last])
    owed = site.read_statement().body
    site.lay_roof(3.2)
    failure = site.reassess(low).text_at("id")
    expect site.read_statement().body == owed
      and entries(site.read_draft()) == ["held 0-4 of 1 (280.00)"]
    submitted = site.add_survey(site.reassess_all([first, older, last]))
    expect listed(submitted, "unresolved_failures") == [failure]
  })
}
