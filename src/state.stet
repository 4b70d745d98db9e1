// The stored data, and the rules that every change to it follows.
import server/private_rows { Private }
import server/saved_state { Tx }
import server/store
import ./limits { Rule }
import ./places { Country }

pub type Name = Text where 1 <= it.size <= 200

// The person whose days are counted.
pub data Client { name: Name, home: Country }

// What a member is to a client. The adviser is whoever opened the file.
pub type Role = adviser | client | spouse | assistant

pub data PeopleIndexes { member: store.Index<Text>, adviser: store.Index<Text> }

pub PeopleIndexes is store.Indexes<(Text, Text), Role> {
  fn add_keys(edit self, key: (Text, Text), role: Role) {
    (_, member) = key
    @member.add(member)
    if role is :adviser { @adviser.add(member) }
  }
}

// Every key begins with the id of a client, which also owns the private rows in that client's file.
pub type State {
  pub clients: store.Table<Text, Private<Client>> = store.Table(),
  pub people: store.Table<(Text, Text), Role, store.InMemory, PeopleIndexes> = store.Table(),
  pub limits: store.Table<(Text, Text), Private<Rule>> = store.Table(),
}

pub State is store.Tables

pub const database = saved_state.Database<State>.new()

pub fn State.role(self, client: Str, member: Str) -> Role? { @people.get((client, member)) }

pub fn State.remove_client(edit self, client: Str) {
  State { clients: _, people: _, limits: _ } = self  // A new table has to be listed here.
  @clients.remove(client)
  _ = @people.remove_range(:under(client))
  _ = @limits.remove_range(:under(client))
}

pub State is saved_state.Stored {
  keeps_members = true

  fn rules(before: State, after: State, edit tx: Tx) {
    State { clients, people, limits } = after

    is_filed = clients.all_changes(before.clients, (id, _, row) => row is none or row?.owner == id)
      and limits.all_changes(before.limits, ((id, _), _, row) => row is none or row?.owner == id)
    tx.guard_rule("a row belongs to the file that it's in", is_filed)

    by_adviser = clients.all_changes(before.clients, (id, was, _) => {
      was is none or before.role(id, tx.user_id) == :adviser
    })

    tx.guard_rule("only the adviser changes a file", by_adviser)

    set_by_adviser = limits.all_changes(before.limits, ((client, _), _, _) => {
      before.role(client, tx.user_id) == :adviser
    })

    tx.guard_rule("only the adviser sets limits", set_by_adviser)

    is_admitted = people.all_changes(before.people, ((client, member), _, role) => {
      is_opening_or_leaving =
        member == tx.user_id and (role is none or not before.clients.has(client))
      is_opening_or_leaving or before.role(client, tx.user_id) == :adviser
    })

    tx.guard_rule("only the adviser chooses who is on a file", is_admitted)
  }
}
