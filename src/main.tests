// A scene runs the real server on a simulated network, disk and clock. Those here are about every
// route, and scenes/ has the rest, by topic.
import server/access_test { Customer }
import server/request_search
import server/scenarios { Reply, anonymous }
import server/two_worlds
import ./scenes/fixtures { Class, Outline, box, class_three, round }
import ./scenes/site { Site, join, log_in, new_site, password }

pub fn with_server(scene: fn()) { with_admin_named("admin", scene) }

pub fn with_admin_named(name: Str, scene: fn()) {
  scenarios.run(main, settings: ["ADMIN_NAME={name}", "ADMIN_PASSWORD={password}"], scene)
}

// The next two tests find each route by themselves. If one of them can't make a request work, send
// that route one here.
fn set_up_customer(name: Str) -> Customer {
  site = new_site(name)
  Site { path, engineer, crew, observer } = site
  class = Class { ..class_three, name: "{name} III" }
  site.design(Outline { ..box, name: "{name} box" }, [class])
  _ = site.add_outline(Outline { ..round, name: "{name} round" })
  site.dig(:wider_by(300), 0, 10)
  _ = site.submit_pair(:wider_by(200), 5, 15)
  outdated = site.send(:wider_by(200), 50)
  site.lay("{name} round", class.name, from: 40, to: 60)
  _ = site.reassess(outdated)
  _ = site.issue(`{"from":1,"to":8,"retention":10,"expected_due":1512}`)
  spare = join("{name}-spare")
  _ = engineer.put("{path}/team/{name}-spare", `{"role":"engineer"}`)
  submissions =
    "/tunnels/:tunnel/sections /tunnels/:tunnel/sections/:id/reassess" + " /tunnels/:tunnel/surveys"
  Customer {
    people: [engineer, crew, observer],
    staff: [log_in("admin")],
    staff_only: ["POST /tunnels"],
    refused: [
      (engineer, "POST {submissions}"),
      (crew, "POST PUT DELETE /tunnels/:tunnel/* except {submissions}"),
      (observer, "POST PUT DELETE /tunnels/:tunnel/*"),
    ],
    leavers: [(spare, engineer.new_request("DELETE", "{path}/team/{name}-spare", ""))],
  }
}

test "each route keeps tunnels and roles apart" with scenarios {
  set_time_limit(10m)

  // One person may work on several tunnels, so an engineer may add any account to the team.
  access_test.run(with_server, set_up_customer, [
    :shared_input("PUT /tunnels/:tunnel/team/:name", "name"),
  ])
}

test "no sequence of requests breaks a rule" (seed: request_search.Seed) with scenarios {
  set_time_limit(5m)
  request_search.run(with_server, seed, set_up_customer)
}

// Gives the tunnel a row in every table.
fn Site.fill_tables(self) -> Reply {
  @design(box, [class_three])
  @dig(:wider_by(200), 0, 10)
  @issue(`{"to":8,"retention":10}`)
}

test "outsiders can't tell what a tunnel holds" with scenarios {
  set_time_limit(5m)
  two_worlds.run(with_server, worlds => {
    (site, rival) = (new_site(), new_site("rival"))
    outsiders = [rival.engineer, log_in("admin")]
    expect worlds.secretly(owner: site.engineer, outsiders, () => site.fill_tables()).status()
      == 201

    for outsider in outsiders {
      _ = outsider.delete("{site.path}/team/albula-crew")
      _ = outsider.post("{site.path}/certificates", `{"expected_due":1}`)
    }

    // These use the same names and numbers as the secret does.
    expect rival.fill_tables().status() == 201
  })
}

test "outsiders can't tell that a tunnel exists" with scenarios {
  set_time_limit(5m)
  two_worlds.run(with_server, worlds => {
    (eva, bo, admin) = (join("eva"), join("bo"), log_in("admin"))
    outsiders = [bo, anonymous()]
    created = worlds.secretly(owner: eva, outsiders, () => {
      admin.post("/tunnels", `{"name":"Albula","engineer":"eva"}`)
    })

    // two_worlds can't make up these requests.
    path = "/tunnels/{created.text_at("id")}"
    for outsider in outsiders {
      site = Site { path, engineer: outsider, crew: outsider, observer: outsider }
      _ = outsider.delete("{path}/team/eva")
      _ = site.add_outline(box)
      _ = site.add_stretch(0, 100, "box", "III")
      _ = site.add_section(:wider_by(0), 0)
      _ = site.issue()
    }
  })
}
