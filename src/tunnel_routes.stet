// Tunnels and their teams.
import error
import json { Json }
import server/http { Created, Reply, Request, Response, SignedIn, Staff }
import server/private_rows { Private }
import server/saved_state { Tx }
import server/verbs { Verbs }
import ./access
import ./paging { Listing, Wanted, listing }
import ./state { database, Name, Role, Tunnel }

pub fn add_routes(edit router: http.Router<Text>) {
  router.write("POST /tunnels", create)
  router.read("GET /tunnels", list)
  router.read("GET /tunnels/:tunnel/team", list_team)
  router.write("PUT /tunnels/:tunnel/team/:name", set_role)
  router.write("DELETE /tunnels/:tunnel/team/:name", remove_from_team)
}

fn member_id(tx: Tx, name: Str) -> Text {
  tx.members.by_name(name)?.id else fail error.new(404, "nobody has that name", code: "no_member")
}

data NewTunnel is Json { name: Name, engineer: Text }
data TunnelReply is Json { id: Text, name: Text }

// Anyone may sign up, so asking for an admin here is what keeps strangers from storing data.
fn create(admin: Staff<Text>, request: Request, new: NewTunnel) -> Response {
  database.write(request, admin, (state, tx) => {
    id = tx.new_id()
    state.tunnels.insert(id, Private(id, Tunnel { name: new.name }))
    state.roles.insert((id, member_id(tx, new.engineer)), :engineer)
    Created(TunnelReply { id, name: new.name }).respond()
  })
}

fn list(caller: SignedIn<Text>, request: Request, wanted: Wanted) -> Listing<TunnelReply> {
  database.read(request, state => {
    rows = state.roles.all_with_key(it => it.member, caller.id)
    listing(rows.page<TunnelReply>(wanted.cursor, wanted.limit, ((id, _), _) => {
      stored = state.tunnels.get(id) else panic("a team has a tunnel")
      TunnelReply { id, name: access.viewer(state, caller, id).open(stored).name }
    }))
  })
}

data Teammate is Json { id: Text, name: Text, role: Role }

fn list_team(
  caller: SignedIn<Text>,
  request: Request,
  tunnel: Str,
  wanted: Wanted,
) -> Listing<Teammate> {
  page = database.read(request, state => {
    rows = state.roles.all().under(access.viewer(state, caller, tunnel).tunnel())
    rows.page(wanted.cursor, wanted.limit, ((_, id), role) => some((id, role)))
  })

  accounts = database.members()
  items = page.items.map(((id, role)) => {
    Teammate { id, name: accounts.get(id)?.name else panic("accounts are never removed"), role }
  })

  Listing { items, next: page.next }
}

data NewRole is Json { role: Role }

fn set_role(
  caller: SignedIn<Text>,
  request: Request,
  tunnel: Str,
  name: Str,
  new: NewRole,
) -> Response {
  database.write(request, caller, (state, tx) => {
    _ = access.writer(state, tx, tunnel, :manage_team)
    state.roles.put((tunnel, member_id(tx, name)), new.role)
    http.empty(204)
  })
}

fn remove_from_team(caller: SignedIn<Text>, request: Request, tunnel: Str, name: Str) -> Response {
  database.write(request, caller, (state, tx) => {
    _ = access.writer(state, tx, tunnel, :manage_team)
    id = member_id(tx, name)
    _ = error.found(state.role(tunnel, id))
    state.roles.remove((tunnel, id))
    tx.withhold_stored_responses(id)
    http.empty(204)
  })
}
