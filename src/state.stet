// The stored data, and the rules that every change to it has to follow.
import json { Json }
import server/private_rows { Private }
import server/saved_state { Tx }
import server/store

pub type Name = Text
  where not it.is_blank() and it.char_count() <= 80, "must have 1 to 80 characters"

// The account role of the operator's admin, who creates tunnels.
pub const admin_role = 1

pub data Tunnel { name: Name }

// A member's job in one tunnel. An observer only reads.
pub type Role = engineer | crew | observer
pub Role is Json

pub data RoleIndexes { member: store.Index<Text>, engineers: store.Index<Text> }

pub RoleIndexes is store.Indexes<(Text, Text), Role> {
  fn add_keys(edit self, key: (Text, Text), role: Role) {
    (tunnel, member) = key
    @member.add(member)
    if role is :engineer { @engineers.add(tunnel) }
  }
}

// Each key begins with a tunnel's id, which is also the owner of each Private row.
pub type State {
  pub tunnels: store.Table<Text, Private<Tunnel>> = store.Table(),
  pub roles: store.Table<(Text, Text), Role, store.InMemory, RoleIndexes> = store.Table(),
}

pub State is store.Tables

pub const database = saved_state.Database<State>.new()

pub fn State.role(self, tunnel: Str, member: Str) -> Role? { @roles.get((tunnel, member)) }

pub State is saved_state.Stored {
  keeps_members = true

  fn rules(before: State, after: State, edit tx: Tx) {
    // A new table won't compile until it's listed here.
    State { tunnels: _, roles: _ } = after

    team_rules(before, after, edit tx)
  }
}

fn team_rules(before: State, after: State, edit tx: Tx) {
  by_admin = after.tunnels.all_changes(before.tunnels, (_, earlier, _) => {
    earlier is none and tx.role >= admin_role
  })

  tx.guard_rule("only an admin creates a tunnel, and it then stays", by_admin)

  by_engineer = after.roles.all_changes(before.roles, ((tunnel, _), _, _) => {
    is_new = after.tunnels.has(tunnel) and not before.tunnels.has(tunnel)
    is_new or before.role(tunnel, tx.user_id) == :engineer
  })

  tx.guard_rule("only its engineers change a tunnel's team", by_engineer)

  has_engineer = after.roles.all_changes(before.roles, ((tunnel, _), _, _) => {
    after.roles.count_by(it => it.engineers, tunnel) > 0
  })

  tx.guard_rule("a tunnel has an engineer", has_engineer, message: "A tunnel needs an engineer.")
}
