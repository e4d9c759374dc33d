// Ties each accepted sheet to the record of who entered it, without looking at `Station.after`.
part of state

pub proof fn new_state_has_recorded_entries() { claim State {}.has_recorded_entries() }

// A sheet only counts if two different accounts have entered it since the station's last recount.
// `State.rules` proves that every saved State meets the first `require`.
pub proof fn two_clerks_entered_each_counted_sheet(state: State, code: Text, station: Station) {
  require state.has_recorded_entries(), state.ledger.stations.row(code) == station
  claim if station.stage is :accepted(counted, _) {
    any one: Text, other: Text {
      one != other
        and state.has_entered(one, code, station.round, counted.sheet)
        and state.has_entered(other, code, station.round, counted.sheet)
    }
  }
}

// ## Terms for the claims

spec fn State.has_entered(self, clerk: Text, code: Text, round: Int, sheet: Sheet) -> Bool {
  any position: Int {
    @facts.row((code, position)) is some(fact)
      and fact.by == clerk
      and fact.round == round
      and fact.act == :entry(sheet)
  }
}

// Whether each entry that a station keeps is one of its facts, from its current round.
pub spec fn State.has_recorded_entries(self) -> Bool {
  every code: Text {
    if @ledger.stations.row(code) is some(station) {
      match station.stage {
        :entered_once(first) => @has_entered(first.clerk, code, station.round, first.sheet)
        :disputed(first, second) | :accepted(first, second) => @has_entered(
          first.clerk, code, station.round, first.sheet,
        ) and @has_entered(second.clerk, code, station.round, second.sheet)
        :awaiting | :held(_) | :annulled => true
      }
    }
  }
}
