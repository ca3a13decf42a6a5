// Stored rows that several modules' tests use. They're in a tunnel whose id is "t", where Eva is
// the engineer and Cla is on the crew.
import server/private_rows { Private }
import server/saved_state
import ./access { Viewer }
import ./assessment { Fault }
import ./coverage { Piece }
import ./pricing { Station, Stations }
import ./shapes { paying }
import ./state { Design, Section, Signature, State, Survey }
import ./units { Chainage }

pub const design = Design { outline: "round", rock_class: "III" }
pub const by_eva = Signature { by: "eva", at: Moment.epoch() }
pub const by_cla = Signature { by: "cla", at: Moment.epoch() }

pub fn section(chainage: Chainage, faults: [Fault]) -> Section {
  Section { chainage, design, faults, areas: paying(1), submitted: by_cla }
}

// It has the areas of a `section`.
pub fn station(id: Str, chainage: Chainage) -> Station {
  Station { section: id, chainage, areas: paying(1) }
}

pub fn survey(stations: Stations) -> Survey {
  Survey { design, price: 200, stations, failing_sections: [], submitted: by_cla }
}

// A State that has only the team.
pub fn staffed() -> State {
  var state = State {}
  state.roles.put(("t", "eva"), :engineer)
  state.roles.put(("t", "cla"), :crew)
  state
}

pub fn viewer(state: State) -> Viewer {
  access.writer(state, saved_state.fake_tx("eva", Moment.epoch()), "t", :view)
}

// Lays a piece over the tunnel's ledger.
pub fn pay(edit state: State, piece: Piece) {
  ledger = viewer(state).coverage(state.ledgers)
  state.ledgers.put("t", Private("t", ledger.laid_with(piece)))
}
