// The stored data, and the rules that every change to it follows.
import error
import server/saved_state { Tx }
import server/store
import ./access { Role }
import ./election { Code, Election }
import ./ledger { Ledger }
import ./station { Registered, Station }

// A server counts one election. It's a row and not a field, since every change copies the fields.
const election_key = 0

pub type State {
  elections: store.Table<Int, Election> = store.Table(),
  pub readonly ledger: Ledger = Ledger(),
}

pub State is store.Tables

pub proof fn new_state_is_exact() { claim State {}.ledger.is_exact() }

pub const database = saved_state.Database<State>.new()

pub fn State.election(self) -> Election? { @elections.get(election_key) }

// ## Setting up

pub fn State.set_election(edit self, take election: Election) {
  if @election() is some(earlier) {
    for region in earlier.regions {
      if @ledger.has(:region(region)) and not election.regions.has(region) {
        fail error.conflict("A region that has stations can't be left out.", code: "region_in_use")
      }
    }
  }

  @elections.put(election_key, election)
}

// Replaces all of a district's stations. With none, the district no longer exists.
pub fn State.set_district(edit self, region: Code, district: Code, stations: [(Code, Registered)]) {
  claim if (old @ledger).is_exact() { @ledger.is_exact() }

  if not error.found(@election()).regions.has(region) { fail error.not_found() }
  for code in @ledger.stations.all_with_key(it => it.district, (region, district)).keys() {
    invariant if (old @ledger).is_exact() { @ledger.is_exact() }

    @ledger.remove(code)
  }

  for at, (code, registered) in stations {
    invariant if (old @ledger).is_exact() { @ledger.is_exact() }

    if @ledger.stations.has(code) {
      fail error.conflict("The code of stations[{at}] is already in use.", code: "station_exists")
    }

    @ledger.insert(code, Station(region, district, registered))
  }
}

// ## The rules

pub State is saved_state.Stored {
  keeps_members = true

  // This runs after every change, whichever route made it. If a rule is broken, nothing is saved.
  fn rules(before: State, after: State, edit tx: Tx) {
    State { elections, ledger } = after

    is_same_setup = elections.all_changes(before.elections, (_, _, _) => false)
      and ledger.stations.all_changes(
        before.ledger.stations,
        (_, was, now) => is_same_place(was, now),
      )
    tx.guard_rule(
      "only an administrator sets up the election",
      is_same_setup or tx.role == Role.administrator.rank,
    )

    // A new Ledger is exact, so this proves that every saved one is.
    if not tx.skips_proof {
      proved require if before.ledger.is_exact() { ledger.is_exact() }
    }
  }
}

// Whether a change leaves a station on the register just as it was.
fn is_same_place(was: Station?, now: Station?) -> Bool {
  was is some(a)
    and now is some(b)
    and a.region == b.region
    and a.district == b.district
    and a.registered == b.registered
}
