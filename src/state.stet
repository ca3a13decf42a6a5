// The stored data, and the rules that every change to it has to follow.
import server/private_rows { Private }
import server/saved_state { Tx }
import server/store

pub type Name = Text
  where not it.is_blank() and it.char_count() <= 80, "must have 1 to 80 characters"

// The account role of the operator's admin, who creates tunnels.
pub const admin_role = 1

pub data Tunnel { name: Name }

// The owner of each Private row is its tunnel's id.
pub type State { pub tunnels: store.Table<Text, Private<Tunnel>> = store.Table() }
pub State is store.Tables

pub const database = saved_state.Database<State>.new()

pub State is saved_state.Stored {
  keeps_members = true

  fn rules(before: State, after: State, edit tx: Tx) {
    // A new table won't compile until it's listed here.
    State { tunnels } = after

    by_admin = tunnels.all_changes(before.tunnels, (_, earlier, _) => {
      earlier is none and tx.role >= admin_role
    })

    tx.guard_rule("only an admin creates a tunnel, and it then stays", by_admin)
  }
}
