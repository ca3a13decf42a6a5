// Who can join, create a tunnel and be on its team.
import json
import tasks
import server/scenarios { anonymous }
import ../main { with_admin_named, with_server }
import ./replies { refusal }
import ./site { Site, join, join_reply, log_in, log_in_reply, new_site, password }

// ## Joining

test "nobody joins under a name with an @" with scenarios {
  with_server(() => {
    site = new_site()
    for name in ["anna.meier@example.ch", "crew@3", "@anna"] {
      refused = join_reply(name)
      expect refused.status() == 400 and refused.text_at("message").contains("@")
      expect log_in_reply(name).status() == 401
    }

    expect anonymous().post("/join", "name=crew%403&password=crew+password", :form).status() == 400
    expect anonymous().post("/join", "name=crew3&password=crew+password", :form).status() == 200
    expect join_reply("Anna Meier").status() == 200
    expect site.add_to_crew("Anna Meier").status() == 204
  })
}

test "an account that already has an @ in its name logs in" with scenarios {
  with_admin_named("eva@albula", () => { expect log_in_reply("eva@albula").status() == 200 })
}

test "whoever can join can be given a role" with scenarios {
  with_server(() => {
    (site, admin) = (new_site(), log_in("admin"))
    (prefix, suffix) = (each("", "anna"), each("", "meier.ch"))

    // Beside all of ASCII, these could be changed by a path, by folding case or by normalizing.
    odd: List<Text> = [
      "..",
      "%40",
      "%2F",
      "\u{ff20}",
      "\u{ff0f}",
      "İ",
      "ß",
      "e\u{301}",
      "\u{a0}",
      "🪨",
    ]
    for middle in List.filled_by(128, code => "{Char(u8(code))}") + odd {
      name = "{prefix}{middle}{suffix}"
      joined = join_reply(name)
      if joined.status() != 200 {
        expect joined.text_at("error") is "bad_name" | "taken"
        continue
      }

      expect site.add_to_crew(name).status() == 204
      tunnel = json.object().put("name", "Furka").put("engineer", name).finish()
      expect admin.post("/tunnels", tunnel).status() == 201
    }
  })
}

// ## Teams

test "only an admin creates a tunnel" with scenarios {
  with_server(() => {
    (admin, eva) = (log_in("admin"), join("eva"))
    body = `{"name":"Albula","engineer":"eva"}`
    expect anonymous().post("/tunnels", body).status() == 401
    expect eva.post("/tunnels", body).status() == 403
    expect admin.post("/tunnels", body.replace("eva", "nobody")).text_at("error") == "no_member"
    expect admin.post("/tunnels", body).status() == 201
    expect eva.get("/tunnels").text_at("items.0.name") == "Albula"
    expect admin.get("/tunnels").int_at("items.size") == 0
  })
}

test "someone who is taken off the team no longer sees the tunnel" with scenarios {
  with_server(() => {
    Site { path, engineer, crew, .. } = new_site()
    expect crew.get("{path}/team").int_at("items.size") == 3
    expect crew.put("{path}/team/albula-crew", `{"role":"engineer"}`).status() == 403
    expect engineer.delete("{path}/team/albula-crew").status() == 204
    expect crew.get("{path}/team").status() == 404
  })
}

test "only someone who is on the team can be taken off it" with scenarios {
  with_server(() => {
    Site { path, engineer, .. } = new_site()
    _ = join("bo")
    expect refusal(engineer.delete("{path}/team/bo")) == "404 not_found"
    expect refusal(engineer.delete("{path}/team/nobody")) == "404 no_member"
  })
}

test "when two engineers leave at once, one has to stay" with scenarios {
  with_server(() => {
    Site { path, engineer, crew, .. } = new_site()
    expect engineer.put("{path}/team/albula-crew", `{"role":"engineer"}`).status() == 204
    statuses = simulate(only: [], () => tasks.map([engineer, crew], leaver => {
      leaver.delete("{path}/team/{leaver.name}").status()
    }))

    expect statuses.sorted() == [204, 409]
  })
}
