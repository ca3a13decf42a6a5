// Tunnels and their teams.
import json { Json }
import server/http { Created, Reply, Request, Response, Staff }
import server/private_rows { Private }
import server/verbs { Verbs }
import ./state { database, Name, Tunnel }

pub fn add_routes(edit router: http.Router<Text>) { router.write("POST /tunnels", create) }

data NewTunnel is Json { name: Name }
data TunnelReply is Json { id: Text, name: Text }

// Anyone may sign up, so this is what keeps strangers from storing data.
fn create(admin: Staff<Text>, request: Request, new: NewTunnel) -> Response {
  database.write(request, admin, (state, tx) => {
    id = tx.new_id()
    state.tunnels.insert(id, Private(id, Tunnel { name: new.name }))
    Created(TunnelReply { id, name: new.name }).respond()
  })
}
