// The stored data, and the rules that every change to it follows.
import server/saved_state { Tx }
import server/store
import ./access { Role }
import ./election { Election }

// A server counts one election. It's a row and not a field, since every change copies the fields.
const election_key = 0

pub type State { pub readonly elections: store.Table<Int, Election> = store.Table() }
pub State is store.Tables

pub const database = saved_state.Database<State>.new()

pub fn State.election(self) -> Election? { @elections.get(election_key) }

pub fn State.set_election(edit self, take election: Election) {
  @elections.put(election_key, election)
}

pub State is saved_state.Stored {
  keeps_members = true

  // This runs after every change, whichever route made it. If a rule is broken, nothing is saved.
  fn rules(before: State, after: State, edit tx: Tx) {
    State { elections } = after

    is_same_election = elections.all_changes(before.elections, (_, _, _) => false)
    tx.guard_rule(
      "only an administrator sets up the election",
      is_same_election or tx.role == Role.administrator.rank,
    )
  }
}
