// The steps that the scenes share.
import json
import server/scenarios { Reply, TestClient, anonymous, as_user }
import ../shapes { rectangle }
import ../units { Metres, Point }
import ./fixtures { Roof, box, class_a, class_q, class_three, gallery, wider_by }
import ./replies { conflict, listed, rows }

// ## Accounts and tunnels

pub fn join_reply(name: Str, password: Str = "a long password") -> Reply {
  anonymous().post("/join", json.object().put("name", name).put("password", password).finish())
}

pub fn sign_up(name: Str) -> TestClient {
  as_user(name).with_login(anonymous().post("/join", "name={name}&password={name}+password", :form))
}

pub fn log_in_reply(name: Str) -> Reply {
  anonymous().post("/login", "name={name}&password={name}+password", :form)
}

pub fn log_in(name: Str) -> TestClient { as_user(name).with_login(log_in_reply(name)) }

// A tunnel's path, and a client for each role on its team.
pub data Site { path: Text, engineer: TestClient, crew: TestClient, observer: TestClient }

pub fn new_site(name: Str = "albula") -> Site {
  engineer = sign_up("{name}-engineer")
  created = log_in("admin").post(
    "/tunnels",
    """
      \{"name":"{name}","engineer":"{name}-engineer"}
      """,
  )
  path = "/tunnels/{created.text_at("id")}"
  (crew, observer) = (sign_up("{name}-crew"), sign_up("{name}-observer"))
  expect engineer.put("{path}/team/{name}-crew", `{"role":"crew"}`).status() == 204
  expect engineer.put("{path}/team/{name}-observer", `{"role":"observer"}`).status() == 204
  Site { path, engineer, crew, observer }
}

// A tunnel whose first 100 m are a box in class III. Class IV is the same at twice the price.
pub fn designed_site() -> Site {
  site = new_site()
  expect site.add_outline(box).status() == 201
  expect site.add_rock_class(class_three).status() == 201
  expect site.add_rock_class(class_three.replace("III", "IV").replace("200", "400")).status() == 201
  expect site.add_stretch(0, 100, "box", "III").status() == 201
  site
}

// A tunnel whose first 100 m are a gallery in class A. Class B has the same figures.
pub fn gallery_site(name: Str = "albula") -> Site {
  site = new_site(name)
  expect site.add_outline(gallery).status() == 201
  expect site.add_rock_class(class_a).status() == 201
  expect site.add_rock_class(class_a.replace("A", "B")).status() == 201
  expect site.add_stretch(0, 100, "gallery", "A").status() == 201
  site
}

pub fn Site.add_to_crew(self, name: Str) -> Reply {
  @engineer.put("{@path}/team/{name.percent_encode()}", `{"role":"crew"}`)
}

// ## The design

pub fn Site.add_outline(self, body: Str) -> Reply { @engineer.post("{@path}/outlines", body) }

pub fn Site.add_rock_class(self, body: Str) -> Reply {
  @engineer.post("{@path}/rock-classes", body)
}

pub fn Site.add_stretch(self, from: Int, to: Int, outline: Str, rock_class: Str) -> Reply {
  ends = json.object().put("from", from).put("to", to)
  body = ends.put("outline", outline).put("rock_class", rock_class).finish()
  @engineer.post("{@path}/stretches", body)
}

// In class Q, a high roof is paid 90 francs a metre, and a low one 30.
pub fn Site.lay_q(self, to: Int = 100) {
  expect @add_rock_class(class_q).status() == 201
  expect @add_stretch(0, to, "gallery", "Q").status() == 201
}

// Lays a gallery of another height, in class A.
pub fn Site.lay_roof(self, height: Str) {
  outline = gallery.replace("gallery", height).replace(`"y":3`, `"y":` + height)
  expect @add_outline(outline).status() == 201
  expect @add_stretch(0, 100, height, "A").status() == 201
}

// ## Sections

pub fn Site.add_section(self, chainage: Int, points: List<Point>, side: Str = "after") -> Reply {
  body = json.object().put("chainage", chainage).put("side", side).put("points", points).finish()
  @crew.post("{@path}/sections", body)
}

pub fn Site.section_id(self, chainage: Int, extra: Int) -> Text {
  @add_section(chainage, wider_by(extra)).text_at("id")
}

// Sends a section of the gallery, and returns its id.
pub fn Site.send(self, roof: Roof, chainage: Metres, side: Str = "after") -> Text {
  points = rectangle(-2000, 0, 2000, roof.height)
  body = json.object().put("chainage", chainage).put("side", side).put("points", points).finish()
  @crew.post("{@path}/sections", body).text_at("id")
}

pub fn Site.send_pair(self, roof: Roof, from: Metres, to: Metres) -> List<Text> {
  [@send(roof, from), @send(roof, to)]
}

pub fn Site.reassess(self, id: Str, body: Str = `{}`) -> Reply {
  @crew.post("{@path}/sections/{id}/reassess", body)
}

// Returns the new sections' ids.
pub fn Site.reassess_all(self, ids: List<Text>) -> List<Text> {
  ids.map(id => @reassess(id).text_at("id"))
}

pub fn Site.section(self, id: Str) -> Reply { @observer.get("{@path}/sections/{id}") }

pub fn Site.sections(self) -> Reply { @observer.get("{@path}/sections") }

// ## Surveys

pub fn Site.add_survey(self, sections: List<Text>) -> Reply {
  @crew.post("{@path}/surveys", json.object().put("sections", sections).finish())
}

// Submits a survey whose right wall is this many millimetres out, and returns its number.
pub fn Site.survey(self, from: Int, to: Int, extra: Int) -> Int {
  @add_survey([@section_id(from, extra), @section_id(to, extra)]).int_at("number")
}

pub fn Site.accept(self, number: Int) -> Reply {
  @engineer.post("{@path}/surveys/{number}/accept", "")
}

// Submits a survey, and tries to accept it.
pub fn Site.put_forward(self, sections: List<Text>) -> Reply {
  @accept(@add_survey(sections).int_at("number"))
}

pub fn Site.dig(self, roof: Roof, from: Metres, to: Metres) {
  expect @put_forward(@send_pair(roof, from, to)).status() == 200
}

// Submits a survey that can't be accepted, and returns the sections that it drops.
pub fn Site.dropped_by(self, sections: List<Text>) -> List<Text> {
  (owed, submitted) = (@statement().body, @add_survey(sections))
  number = submitted.int_at("number")
  expect conflict(@accept(number)) == "dropped_sections"
  expect @statement().body == owed and @read_survey(number).body == submitted.body
  listed(submitted, "dropped_sections")
}

pub fn Site.read_survey(self, number: Int) -> Reply { @observer.get("{@path}/surveys/{number}") }

// ## The statement and certificates

pub fn Site.statement(self, query: Str = "") -> Reply { @observer.get("{@path}/statement{query}") }

pub fn Site.amount(self) -> Text { @statement().json_at("amount") }

pub fn Site.paid_lines(self) -> List<Text> {
  rows(@statement(), "lines", ["from", "to", "survey", "amount"])
}

pub fn Site.issue(self, body: Str = `{}`) -> Reply { @engineer.post("{@path}/certificates", body) }

pub fn Site.draft(self, query: Str = "") -> Reply { @crew.get("{@path}/certificates/draft{query}") }

pub fn Site.certificate(self, number: Int) -> Reply {
  @observer.get("{@path}/certificates/{number}")
}

pub fn Site.certificates(self, query: Str = "") -> Reply {
  @observer.get("{@path}/certificates{query}")
}
