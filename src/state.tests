// These tests break each rule in `State.rules` on purpose. The routes never do, so nothing else
// would notice if a rule were weakened or removed.

import ./pricing { Station }
import ./shapes { circle, paying, sound_rock }

// A State with one tunnel, whose id is "t". Eva is its engineer, and Cla is on its crew.
fn sample_state() -> State {
  var state = State {}
  add_tunnel(edit state, "t")
  state.roles.put(("t", "eva"), :engineer)
  state.roles.put(("t", "cla"), :crew)
  add_outline(edit state, "round", 5000)
  state.rock_classes.put(("t", "III"), Private("t", sound_rock()))
  add_section(edit state, "tight", [:rock_intrudes])
  add_section(edit state, "clear", [])
  add_survey(edit state, 1, "clear")
  add_survey(edit state, 2, "tight")
  state
}

fn add_tunnel(edit state: State, id: Str) {
  state.tunnels.put(id, Private(id, Tunnel { name: "Albula" }))
}

fn add_outline(edit state: State, name: Str, radius: Int) {
  state.outlines.put(("t", name), Private("t", circle(radius)))
}

fn add_section(edit state: State, id: Str, faults: [Fault]) {
  section = Section {
    chainage: 0,
    design: Design { outline: "round", rock_class: "III" },
    faults,
    areas: paying(1),
    submitted: Signature { by: "cla", at: Moment.epoch() },
  }

  state.sections.put(("t", id), Private("t", section))
}

// From 0 to 10 m. It says that its sections pass, whether they do or not.
fn add_survey(edit state: State, number: Int, section: Str) {
  survey = Survey {
    design: Design { outline: "round", rock_class: "III" },
    price: 200,
    stations: [
      Station { section: "clear", chainage: 0, areas: paying(1) },
      Station { section, chainage: 10, areas: paying(1) },
    ],
    failing_sections: [],
    submitted: Signature { by: "cla", at: Moment.epoch() },
  }

  state.surveys.put(("t", number), Private("t", survey))
}

fn accept(edit state: State, number: Number) {
  sign_off(edit state, number)
  pay(edit state, Piece { from: 0, to: 10, number })
}

fn pay(edit state: State, piece: Piece) {
  state.ledgers.put("t", Private("t", Coverage().laid_with(piece)))
}

fn sign_off(edit state: State, number: Int) {
  state.acceptances.put(("t", number), Private("t", Signature { by: "eva", at: Moment.epoch() }))
}

// Returns whether the rules let `user_id` make this edit to the sample.
fn is_allowed(user_id: Str, make_edit: fn(edit State)) -> Bool {
  before = sample_state()
  role = if user_id == "admin" { admin_role } else { 0 }
  var after = copy before, tx = saved_state.fake_tx(user_id, Moment.epoch(), role)
  make_edit(edit after)
  saved_state.run_rules(before, after, edit tx)
  tx.broken_rule is none
}

test "only an admin creates a tunnel, and it then stays" {
  expect is_allowed("admin", state => add_tunnel(edit state, "u"))
  expect not is_allowed("eva", state => add_tunnel(edit state, "u"))
  expect not is_allowed("admin", state => state.tunnels.remove("t"))
}

test "only its engineers change a tunnel's team" {
  expect is_allowed("eva", state => state.roles.put(("t", "cla"), :engineer))
  expect not is_allowed(each("cla", "admin"), state => state.roles.put(("t", "cla"), :engineer))
}

test "a tunnel has an engineer" {
  expect not is_allowed("eva", state => state.roles.remove(("t", "eva")))
  expect not is_allowed("eva", state => state.roles.put(("t", "eva"), :crew))
}

test "only an engineer adds to the design, and nobody rewrites it" {
  expect is_allowed("eva", state => add_outline(edit state, "wide", 6000))
  expect not is_allowed("cla", state => add_outline(edit state, "wide", 6000))
  expect not is_allowed("eva", state => add_outline(edit state, "round", 6000))
  expect not is_allowed("eva", state => state.rock_classes.remove(("t", "III")))
  expect not is_allowed("eva", state => state.outlines.put(("t", "wide"), Private("u", circle(9))))
}

test "only an engineer moves the design" {
  expect is_allowed("eva", state => state.layouts.put("t", Private("t", Coverage())))
  expect not is_allowed("cla", state => state.layouts.put("t", Private("t", Coverage())))
}

test "only the crew submits, and nobody rewrites it" {
  expect is_allowed("cla", state => add_section(edit state, "new", []))
  expect not is_allowed("eva", state => add_section(edit state, "new", []))
  expect not is_allowed("cla", state => add_section(edit state, "tight", []))
  expect is_allowed("cla", state => add_survey(edit state, 3, "clear"))
  expect not is_allowed("eva", state => add_survey(edit state, 3, "clear"))
  expect not is_allowed("cla", state => add_survey(edit state, 1, "tight"))
}

test "only an engineer accepts" {
  expect is_allowed("eva", state => accept(edit state, 1))
  expect not is_allowed("cla", state => accept(edit state, 1))
}

test "all of an accepted survey's sections pass" {
  expect not is_allowed("eva", state => accept(edit state, each(2, 3)))
}

test "an accepted survey is paid wherever it's the latest, and nothing else is" {
  expect not is_allowed("eva", state => sign_off(edit state, 1))
  expect not is_allowed("eva", state => pay(edit state, Piece { from: 0, to: 10, number: 1 }))
  expect not is_allowed("eva", state => {
    sign_off(edit state, 1)
    pay(edit state, Piece { from: 0, to: 11, number: 1 })
  })
}

test "a tunnel keeps to its quotas" {
  expect is_allowed("eva", state => for i in 1..1000 { add_outline(edit state, "{i}", 9) })
  expect not is_allowed("eva", state => for i in 1..1001 { add_outline(edit state, "{i}", 9) })
}
