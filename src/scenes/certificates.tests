// Drafting and issuing certificates. failures.tests covers the lines that are held.
import tasks
import server/scenarios { TestClient, kill, start }
import ../main { with_server }
import ./fixtures { Class, class_a }
import ./replies { conflict, entries, rows, sums }
import ./site { Site, gallery_site, join, log_in_reply }

test "an engineer certifies what's accepted, once" with scenarios {
  with_server(() => {
    site = gallery_site()
    expect site.read_draft().status() == 200
    expect site.read_draft().body
      == `{"number":null,"issued":null,"amount":0.00,"total":0.00,"retention":0.00,`
        + `"retained":0.00,"due":0.00,"lines":[],"taken_back":[],"held":[]}`
    expect conflict(site.issue()) == "nothing_to_certify"

    site.dig(:high, 0, 4)
    expect entries(site.read_draft()) == ["lines 0-4 of 1 (400.00)"]
    expect site.crew.post("{site.path}/certificates", `{}`).status() == 403
    expect join("bo").get("{site.path}/certificates/draft").status() == 404
    for retention in ["100.01", "-0.01", "5.001"] {
      expect site.issue(`{"retention":` + retention + "}").status() == 400
      expect site.read_draft("?retention={retention}").status() == 400
    }

    expect site.issue(`{"from":4,"to":4}`).status() == 400
    expect site.read_draft("?from=4&to=4").status() == 400

    first = site.issue()
    expect first.status() == 201 and first.int_at("number") == 1
    expect first.text_at("issued.by") == log_in_reply("albula-engineer").text_at("id")
    expect entries(first) == ["lines 0-4 of 1 (400.00)"]
    expect first.json_at("lines") == site.read_statement().json_at("lines")
    expect sums(first) == "amount 400.00, total 400.00, retained 0.00, due 400.00"
    expect conflict(site.issue()) == "nothing_to_certify"
      and site.read_certificate(2).status() == 404
  })
}

test "a length that's measured again is taken back, and retention is released" with scenarios {
  with_server(() => {
    site = gallery_site()
    site.dig(:high, 0, 4)
    expect site.read_draft("?retention=10").json_at("due") == "360.00"
    first = site.issue(`{"retention":10}`)
    expect entries(first) == ["lines 0-4 of 1 (400.00)"]
    expect sums(first) == "amount 400.00, total 400.00, retained 40.00, due 360.00"

    site.dig(:low, 1, 3)
    site.dig(:high, 4, 8)
    second = site.issue()
    expect entries(second)
      == ["lines 1-3 of 2 (80.00)", "lines 4-8 of 3 (400.00)", "taken_back 1-3 of 1 (200.00)"]
    expect sums(second) == "amount 280.00, total 680.00, retained 68.00, due 252.00"

    third = site.issue(`{"retention":0}`)
    expect entries(third).is_empty()
    expect sums(third) == "amount 0.00, total 680.00, retained 0.00, due 68.00"

    kill()
    start([])
    for i, issued in [first, second, third] {
      expect site.read_certificate(i + 1).body == issued.body
    }

    page = site.list_certificates("?limit=2")
    expect rows(page, "items", ["number", "retention", "due"])
      == ["1 10.00 360.00", "2 10.00 252.00"]
    rest = site.list_certificates("?cursor={page.text_at("next")}")
    expect rest.json_at("next") == "null"
    expect rest.json_at("items")
      == "[" + third.body.replace(`,"lines":[],"taken_back":[],"held":[]`, "") + "]"
  })
}

test "what's taken back has the price that it was certified at" with scenarios {
  with_server(() => {
    site = gallery_site()
    site.dig(:high, 0, 4)
    _ = site.issue()
    site.dig(:low, 0, 4)
    _ = site.add_rock_class(Class { ..class_a, name: "C", price: 50 })
    site.lay("gallery", "C", to: 4)
    _ = site.put_forward([site.send(:low, 0), site.send(:low, 4, "before")])
    reply = site.issue(each(`{}`, `{"expected_due":-320}`))
    expect entries(reply) == ["lines 0-4 of 3 (80.00)", "taken_back 0-4 of 1 (400.00)"]
    expect rows(reply, "taken_back", ["design.rock_class", "price"]) == ["A 100.00"]
    expect sums(reply) == "amount -320.00, total 80.00, retained 0.00, due -320.00"
  })
}

test "ranges bill only what's left, and are taken back as one entry" with scenarios {
  with_server(() => {
    site = gallery_site()
    site.dig(:high, 0, 10)
    expect entries(site.issue(`{"to":4}`)) == ["lines 0-4 of 1 (400.00)"]
    expect entries(site.issue(`{"from":6,"to":8}`)) == ["lines 6-8 of 1 (200.00)"]
    third = site.issue(`{"from":2,"to":9}`)
    expect entries(third) == ["lines 4-6 of 1 (200.00)", "lines 8-9 of 1 (100.00)"]
    expect third.json_at("total") == "900.00"

    site.dig(:low, 0, 10)
    fourth = site.issue()
    expect entries(fourth) == ["lines 0-10 of 2 (400.00)", "taken_back 0-9 of 1 (900.00)"]
    expect fourth.json_at("due") == "-500.00"
  })
}

test "certificates that split a span add up to the centime" with scenarios {
  with_server(() => {
    site = gallery_site()
    _ = site.put_forward([site.send(:high, 0), site.send(:low, 3)])
    expect site.amount() == "210.00"
    first = site.issue(`{"to":0.005,"retention":5}`)
    expect entries(first) == ["lines 0-0.005 of 1 (0.50)"]
    expect sums(first) == "amount 0.50, total 0.50, retained 0.03, due 0.47"
    second = site.issue()
    expect entries(second) == ["lines 0.005-3 of 1 (209.50)"]
    expect sums(second) == "amount 209.50, total 210.00, retained 10.50, due 199.03"
  })
}

test "a sum that has changed since the draft isn't signed" with scenarios {
  with_server(() => {
    site = gallery_site()
    _ = site.add_survey(site.send_pair(:high, 0, 8))
    site.dig(:low, 0, 4)
    expect entries(site.read_draft()) == ["lines 0-4 of 2 (160.00)"]
    _ = site.accept(1)
    refused = site.issue(`{"expected_due":160}`)
    expect conflict(refused) == "due_differs" and refused.text_at("message").contains("560.00")
    reply = site.issue(`{"expected_due":560}`)
    expect reply.int_at("number") == 1
    expect entries(reply) == ["lines 0-4 of 2 (160.00)", "lines 4-8 of 1 (400.00)"]
  })
}

test "a length is certified even if nothing is due for it" with scenarios {
  with_server(() => {
    site = gallery_site()
    site.dig(:high, 0, 4)
    expect sums(site.issue(`{"retention":100}`))
      == "amount 400.00, total 400.00, retained 400.00, due 0.00"
    expect conflict(site.issue(`{"retention":null,"expected_due":null}`)) == "nothing_to_certify"
  })
}

test "each tunnel has its own certificates, which only its engineers issue" with scenarios {
  with_server(() => {
    (site, rival) = (gallery_site(), gallery_site("rival"))
    site.dig(:high, 0, 4)
    rival.dig(:low, 0, 4)
    expect rival.engineer.post("{site.path}/certificates", `{}`).status() == 404
    expect site.observer.post("{site.path}/certificates", `{}`).status() == 403
    expect site.issue(`{"retention":10}`).int_at("number") == 1
    expect sums(rival.issue()) == "amount 160.00, total 160.00, retained 0.00, due 160.00"
    expect rows(rival.list_certificates(), "items", ["number", "due"]) == ["1 160.00"]
  })
}

test "a retry gets the first certificate, and doesn't bill what has come since" with scenarios {
  with_server(() => {
    site = gallery_site()
    site.dig(:high, 0, 4)
    retrying = Site { ..site, engineer: site.engineer.with_header("idempotency-key", "March") }
    first = retrying.issue()
    expect first.status() == 201 and retrying.issue().body == first.body
    site.dig(:high, 4, 8)
    expect retrying.issue().body == first.body
      and site.list_certificates().int_at("items.size") == 1
  })
}

test "two engineers who issue at once, during an acceptance, bill nothing twice" with scenarios {
  set_time_limit(120s)
  with_server(() => {
    site = gallery_site()
    _ = site.engineer.put("{site.path}/team/albula-observer", `{"role":"engineer"}`)
    site.dig(:high, 0, 4)
    _ = site.add_survey(site.send_pair(:low, 1, 3))
    calls: List<(TestClient, Text)> = [
      (site.engineer, "certificates"),
      (site.engineer, "surveys/2/accept"),
      (site.observer, "certificates"),
    ]
    replies = simulate(only: [], () => tasks.map(calls, ((client, route)) => {
      client.post("{site.path}/{route}", `{}`)
    }))

    expect replies[1].status() == 200
    billed = [replies[0], replies[2], site.issue()]
      .filter(reply => conflict(reply) != "nothing_to_certify")
      .sorted_by(reply => reply.int_at("number"))
      .map(reply => "{reply.int_at("number")} {reply.json_at("due")}")
    expect billed == ["1 400.00", "2 -120.00"] or billed == ["1 280.00"]
    expect rows(site.list_certificates(), "items", ["number", "due"]) == billed
  })
}

test "whatever fails, an issued certificate is kept, and nothing is billed twice" with scenarios {
  set_time_limit(120s)
  with_server(() => {
    site = gallery_site()
    site.dig(:high, 0, 4)
    first = site.issue()
    site.dig(:low, 1, 3)
    replies = simulate(() => tasks.map([1, 2], _ => site.issue())) + [site.issue()]

    second = site.read_certificate(2)
    expect entries(second) == ["lines 1-3 of 2 (80.00)", "taken_back 1-3 of 1 (200.00)"]
    acknowledged = replies.filter(it => it.end is :status(201))
    expect acknowledged.size <= 1 and acknowledged.all(it => it.body == second.body)
    expect site.read_certificate(1).body == first.body
    expect rows(site.list_certificates(), "items", ["due"]) == ["400.00", "-120.00"]
  })
}
