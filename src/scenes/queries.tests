// Writes under /tunnels take no query.
import server/scenarios { anonymous }
import ../main { with_server }
import ./site { gallery_site, join, log_in, new_site, password }

test "a certificate or a reassessment is refused if it has a query" with scenarios {
  with_server(() => {
    site = gallery_site()
    highs = site.send_pair(:high, 0, 4)
    _ = site.put_forward(highs)
    refused = site.engineer.post("{site.path}/certificates?from=0&to=1&retention=10", `{}`)
    expect refused.status() == 400 and site.list_certificates().int_at("items.size") == 0
    issued = site.issue(`{"from":0,"to":1,"retention":10}`)
    expect issued.status() == 201 and issued.int_at("number") == 1
    expect issued.json_at("due") == "90.00"

    site.lay_q()
    path = "{site.path}/sections/{highs[1]}/reassess?side=before"
    expect site.crew.post(path, `{}`).status() == 400
      and site.list_sections().int_at("items.size") == 2
  })
}

// This finds each route by itself.
test "every write under /tunnels refuses a query, in the same words for anyone" with scenarios {
  with_server(() => {
    site = new_site()
    tunnel = site.path.trim_prefix("/tunnels/")
    callers = [site.engineer, site.crew, log_in("admin"), join("bo"), anonymous()]
    writes = scenarios.served_routes()
      .filter(((method, pattern)) => { method != "GET" and pattern.starts_with("/tunnels") })

    expect writes.size >= 11
    query = each("to=1", "unknown", "&", "?", "%ff")
    for (method, pattern) in writes {
      paths = scenarios.fill_in_path(pattern, [tunnel, "1"])
      for path in paths + paths.map(it => it.replace("/tunnels", "/%74unnels")) {
        for caller in callers {
          reply = caller.call(method, "{path}?{query}", `{}`)
          expect reply.status() == 400
          expect reply.body
            == `{"error":"unexpected_query","message":"this request takes no query"}`
        }
      }
    }
  })
}

test "a write that's refused for its query can be sent again, with an empty one" with scenarios {
  with_server(() => {
    site = gallery_site()
    site.dig(:high, 0, 4)
    (retrying, path) =
      (site.engineer.with_header("idempotency-key", "March"), "{site.path}/certificates")
    expect retrying.post("{path}?to=1", `{}`).status() == 400
    expect retrying.post("{path}?", `{"to":1}`).json_at("due") == "100.00"
  })
}

test "reads, and writes outside /tunnels, may have any query" with scenarios {
  with_server(() => {
    site = new_site()
    expect site.crew.call(each("GET", "HEAD"), "{site.path}/stretches?a=1", "").status() == 200
    expect site.crew.post("/tunnelsx?a=1", "").status() == 404
    login = "name=admin&password={password.percent_encode()}"
    expect anonymous().post("/login?a=1", login, :form).status() == 200
  })
}
