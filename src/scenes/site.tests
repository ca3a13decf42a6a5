// The steps that the scenes share. A method that returns a Reply leaves its caller to check that.
// Those that begin with `read_` or `list_` are a GET, and those with `add_` are one write.
import json
import server/scenarios { Reply, TestClient, anonymous, as_user }
import ../units { Metres }
import ./fixtures {
  Class, Outline, Scan, box, class_a, class_b, class_four, class_q, class_three, gallery,
  rectangular,
}
import ./replies { conflict, listed, rows }

// ## Accounts and tunnels

// Every account has this one.
pub const password = "a long password"

pub fn join_reply(name: Str) -> Reply {
  anonymous().post("/join", json.object().put("name", name).put("password", password).finish())
}

pub fn join(name: Str) -> TestClient { as_user(name).with_login(join_reply(name)) }

pub fn log_in_reply(name: Str) -> Reply {
  anonymous().post("/login", "name={name}&password={password.percent_encode()}", :form)
}

pub fn log_in(name: Str) -> TestClient { as_user(name).with_login(log_in_reply(name)) }

// A tunnel's path, and a client for each role on its team.
pub data Site { path: Text, engineer: TestClient, crew: TestClient, observer: TestClient }

pub fn new_site(name: Str = "albula") -> Site {
  engineer = join("{name}-engineer")
  created = log_in("admin").post(
    "/tunnels",
    """
      \{"name":"{name}","engineer":"{name}-engineer"}
      """,
  )
  path = "/tunnels/{created.text_at("id")}"
  (crew, observer) = (join("{name}-crew"), join("{name}-observer"))
  expect engineer.put("{path}/team/{name}-crew", `{"role":"crew"}`).status() == 204
  expect engineer.put("{path}/team/{name}-observer", `{"role":"observer"}`).status() == 204
  Site { path, engineer, crew, observer }
}

pub fn Site.add_to_crew(self, name: Str) -> Reply {
  @engineer.put("{@path}/team/{name.percent_encode()}", `{"role":"crew"}`)
}

// ## The design

pub fn Site.add_outline(self, outline: Outline) -> Reply {
  @engineer.post("{@path}/outlines", json.encode(outline))
}

pub fn Site.add_rock_class(self, class: Class) -> Reply {
  @engineer.post("{@path}/rock-classes", json.encode(class))
}

pub fn Site.add_stretch(self, from: Int, to: Int, outline: Str, rock_class: Str) -> Reply {
  ends = json.object().put("from", from).put("to", to)
  body = ends.put("outline", outline).put("rock_class", rock_class).finish()
  @engineer.post("{@path}/stretches", body)
}

pub fn Site.lay(self, outline: Str, class: Str, from: Int = 0, to: Int = 100) {
  expect @add_stretch(from, to, outline, class).status() == 201
}

// Stores class Q, and lays the gallery in it.
pub fn Site.lay_q(self, to: Int = 100) {
  expect @add_rock_class(class_q).status() == 201
  @lay("gallery", "Q", to: to)
}

// Stores and lays a gallery of another height.
pub fn Site.lay_roof(self, height: Metres, class: Str = "A", from: Int = 0) {
  outline = rectangular("gallery of {height} m", width: 4, height: height)
  expect @add_outline(outline).status() == 201
  @lay(outline.name, class, from)
}

// Stores an outline and some classes, and lays it with the first of them.
pub fn Site.design(self, outline: Outline, classes: [Class]) {
  expect @add_outline(outline).status() == 201
  for class in classes { expect @add_rock_class(class).status() == 201 }
  @lay(outline.name, classes[0].name)
}

// A tunnel whose first 100 m are the box in class III.
pub fn box_site() -> Site {
  site = new_site()
  site.design(box, [class_three, class_four])
  site
}

// A tunnel whose first 100 m are the gallery in class A.
pub fn gallery_site(name: Str = "albula") -> Site {
  site = new_site(name)
  site.design(gallery, [class_a, class_b])
  site
}

// ## Sections

pub fn Site.add_section(self, scan: Scan, chainage: Metres, side: Str = "after") -> Reply {
  body = json.object().put("chainage", chainage).put("side", side).put("points", scan.points())
  @crew.post("{@path}/sections", body.finish())
}

// Adds a section, and returns its id.
pub fn Site.send(self, scan: Scan, chainage: Metres, side: Str = "after") -> Text {
  @add_section(scan, chainage, side).text_at("id")
}

pub fn Site.send_pair(self, scan: Scan, from: Metres, to: Metres) -> List<Text> {
  [@send(scan, from), @send(scan, to)]
}

pub fn Site.reassess(self, id: Str, body: Str = `{}`) -> Reply {
  @crew.post("{@path}/sections/{id}/reassess", body)
}

// Returns the new sections' ids.
pub fn Site.reassess_all(self, ids: List<Text>, body: Str = `{}`) -> List<Text> {
  ids.map(id => @reassess(id, body).text_at("id"))
}

pub fn Site.read_section(self, id: Str) -> Reply { @observer.get("{@path}/sections/{id}") }

pub fn Site.list_sections(self) -> Reply { @observer.get("{@path}/sections") }

// ## Surveys

pub fn Site.add_survey(self, sections: List<Text>) -> Reply {
  @crew.post("{@path}/surveys", json.object().put("sections", sections).finish())
}

// Submits a survey of two new sections, and returns its number.
pub fn Site.submit_pair(self, scan: Scan, from: Metres, to: Metres) -> Int {
  @add_survey(@send_pair(scan, from, to)).int_at("number")
}

pub fn Site.accept(self, number: Int) -> Reply {
  @engineer.post("{@path}/surveys/{number}/accept", "")
}

// Submits a survey, and tries to accept it.
pub fn Site.put_forward(self, sections: List<Text>) -> Reply {
  @accept(@add_survey(sections).int_at("number"))
}

// Has a survey of two new sections accepted.
pub fn Site.dig(self, scan: Scan, from: Metres, to: Metres) {
  expect @put_forward(@send_pair(scan, from, to)).status() == 200
}

// Submits a survey that can't be accepted, and returns the sections that it drops.
pub fn Site.dropped_by(self, sections: List<Text>) -> List<Text> {
  (owed, submitted) = (@read_statement().body, @add_survey(sections))
  number = submitted.int_at("number")
  expect conflict(@accept(number)) == "dropped_sections"
  expect @read_statement().body == owed and @read_survey(number).body == submitted.body
  listed(submitted, "dropped_sections")
}

pub fn Site.read_survey(self, number: Int) -> Reply { @observer.get("{@path}/surveys/{number}") }

// ## The statement and certificates

pub fn Site.read_statement(self, query: Str = "") -> Reply {
  @observer.get("{@path}/statement{query}")
}

pub fn Site.amount(self) -> Text { @read_statement().json_at("amount") }

pub fn Site.paid_lines(self) -> List<Text> {
  rows(@read_statement(), "lines", ["from", "to", "survey", "amount"])
}

pub fn Site.issue(self, body: Str = `{}`) -> Reply { @engineer.post("{@path}/certificates", body) }

pub fn Site.read_draft(self, query: Str = "") -> Reply {
  @crew.get("{@path}/certificates/draft{query}")
}

pub fn Site.read_certificate(self, number: Int) -> Reply {
  @observer.get("{@path}/certificates/{number}")
}

pub fn Site.list_certificates(self, query: Str = "") -> Reply {
  @observer.get("{@path}/certificates{query}")
}
