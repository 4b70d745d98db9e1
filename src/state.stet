// The stored data, and the rules that every change to it follows.
import server/private_rows { Private }
import server/saved_state { Tx }
import server/store

pub type Name = Text where 1 <= it.size <= 200

// The person whose days are counted.
pub data Client { name: Name }

// Each private row is owned by the id of the client whose file it's in.
pub type State { pub clients: store.Table<Text, Private<Client>> = store.Table() }
pub State is store.Tables

pub const database = saved_state.Database<State>.new()

pub State is saved_state.Stored {
  keeps_members = true

  fn rules(before: State, after: State, edit tx: Tx) {
    State { clients } = after

    is_filed = clients.all_changes(before.clients, (id, _, row) => row is none or row?.owner == id)
    tx.guard_rule("a row belongs to the file that it's in", is_filed)
  }
}
