// Who may do what. Handlers look inside a tunnel's rows only through a Viewer.
import error
import server/http { SignedIn }
import server/private_rows { Private, Reader }
import server/saved_state { Tx }
import ./books
import ./coverage { Coverage }
import ./invariants
import ./state { Coverages, Role, Section, Sections, Signature, State, Survey, Surveys }

pub type Action = view | manage_team | design | accept | certify | submit

table may(role: Role, action: Action) -> Bool {
  _         | :view                   => true
  :engineer | :manage_team or :design => true
  :engineer | :accept or :certify     => true
  :crew     | :submit                 => true
  _         | _                       => false
}

// A member of one tunnel's team.
pub check Viewer { reader: Reader }

// Someone outside the team gets 404, as if the tunnel didn't exist.
fn admit(state: State, member: Str, tunnel: Str, action: Action) -> Viewer {
  claim succeeds == (state.roles.get((tunnel, member)) is some(held) and may(held, action))
  claim if succeeds { result.reader.owner == tunnel }

  role = error.found(state.role(tunnel, member))
  if not may(role, action) {
    fail error.forbidden("your role can't do that", code: "not_allowed")
  }

  Viewer { reader: private_rows.read_as(tunnel) }
}

pub fn viewer(state: State, caller: SignedIn<Text>, tunnel: Str, action: Action = :view) -> Viewer {
  claim if succeeds { state.roles.has((result.reader.owner, caller.id)) }

  admit(state, caller.id, tunnel, action)
}

// Use this inside a change, so that a proof of the rules knows who it's for.
pub fn writer(state: State, tx: Tx, tunnel: Str, action: Action) -> Viewer {
  claim if succeeds { state.roles.has((result.reader.owner, tx.user_id)) }

  admit(state, tx.user_id, tunnel, action)
}

pub fn signature(tx: Tx) -> Signature { Signature { by: tx.user_id, at: tx.now } }

// An outsider gets the very refusal that they would from a server with no tunnels at all. So it
// can't tell them whether a tunnel exists, or anything about it.
pub fn refusal_tells_nothing(
  state: State,
  caller: SignedIn<Text>,
  tx: Tx,
  tunnel: Str,
  action: Action,
) -> ProofOnly<Bool> fails nothing {
  claim result

  if state.roles.has((tunnel, caller.id)) or state.roles.has((tunnel, tx.user_id)) {
    return proof_only(true)
  }

  on_read = refusal(() => viewer(state, caller, tunnel, action))
  on_write = refusal(() => writer(state, tx, tunnel, action))
  if_empty = refusal(() => viewer(State {}, caller, tunnel, action))
  proof_only(
    if_empty is not none and identical(on_read, if_empty) and identical(on_write, if_empty)
  )
}

fn refusal(attempt: fn() -> Viewer fails error.Error) -> error.Error? {
  _ = attempt() catch failure { return failure }
  none
}

// ## Reading a tunnel's rows

pub fn Viewer.tunnel(self) -> Str { @reader.owner }

// Opens a row that was found under this viewer's tunnel.
pub fn Viewer.open<T: Copy + Owned>(self, stored: Private<T>) -> T {
  stored.read(@reader) else panic("a row is stored under its owner's id")
}

// The tunnel's row of `layouts`, `ledgers` or `certified`. Until it has one, nothing is covered.
pub fn Viewer.coverage(self, coverages: Coverages) -> Coverage {
  claim result == books.coverage_of(coverages, @tunnel())

  @open(coverages.get(@tunnel()) else return Coverage())
}

// This and the next are for a key that came from another row, or from an index.
pub fn Viewer.section(self, sections: Sections, id: Str) -> Section {
  claim invariants.opened(sections.row((@tunnel(), id))) == result

  @open(sections.get((@tunnel(), id)) else panic("sections stay"))
}

pub fn Viewer.survey(self, surveys: Surveys, number: Int) -> Survey {
  claim invariants.opened(surveys.row((@tunnel(), number))) == result

  @open(surveys.get((@tunnel(), number)) else panic("surveys stay"))
}
