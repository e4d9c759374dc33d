// Ties each accepted sheet, and each entry that's set aside, to the record of who posted what,
// without looking at `Station.after`.
part of state

pub proof fn new_state_has_recorded_entries() { claim State {}.has_recorded_entries() }

// A sheet only counts if two different accounts have entered it since the station's last recount.
// `State.rules` proves that every saved State meets the first `require`.
pub proof fn two_clerks_entered_each_counted_sheet(state: State, code: Text, station: Station) {
  require state.has_recorded_entries(), state.ledger.stations.row(code) == station
  claim if station.stage is :accepted(counted, _) {
    any one: Text, other: Text {
      one != other
        and state.has_entered(one, code, station.round, counted.sheet)
        and state.has_entered(other, code, station.round, counted.sheet)
    }
  }
}

// ## Terms for the claims

spec fn State.has_entered(self, clerk: Text, code: Text, round: Int, sheet: Sheet) -> Bool {
  any position: Int {
    @facts.row((code, position)) is some(fact)
      and fact.by == clerk
      and fact.round == round
      and fact.act == :entry(sheet)
  }
}

// Whether this clerk's entry at this station is waiting for a second or a third.
spec fn State.waits_on(self, code: Text, clerk: Str) -> Bool {
  @ledger.stations.row(code) is some(station) and station.stage.has_waiting_clerk(clerk)
}

// Whether the station has lost just this clerk's entry, and gained just the fact of that.
spec fn State.has_set_aside(
  self,
  before: State,
  code: Text,
  clerk: Str,
  by: Str,
  now: Moment,
) -> Bool {
  next = before.facts.count_in(:under(code)) + 1
  1 <= next <= Int.max_value()
    and before.ledger.stations.row(code) is some(was)
    and @ledger.stations.row(code) is some(station)
    and station.stage.is_without(clerk, was.stage)
    and station.round == was.round
    and is_same_place(was, station)
    and before.facts.row((code, next)) is none
    and @facts.row((code, next)) is some(fact)
    and fact.act is :set_aside_of(whose)
    and whose == clerk
    and fact.by == by
    and fact.at == now
    and fact.round == was.round
    and every position: Int {
      position == next or @facts.row((code, position)) == before.facts.row((code, position))
    }
}

spec fn State.has_left_alone(self, before: State, code: Text) -> Bool {
  @ledger.stations.row(code) == before.ledger.stations.row(code)
    and @facts.count_in(:under(code)) == before.facts.count_in(:under(code))
    and every position: Int {
      @facts.row((code, position)) == before.facts.row((code, position))
    }
}

spec fn State.publishes_the_same(self, before: State) -> Bool {
  identical(@elections, before.elections)
    and identical(@ledger.totals, before.ledger.totals)
    and identical(@publications, before.publications)
    and identical(@superseded, before.superseded)
}

// Whether each entry that a station keeps is one of its facts, from its current round.
pub spec fn State.has_recorded_entries(self) -> Bool {
  every code: Text {
    if @ledger.stations.row(code) is some(station) {
      match station.stage {
        :entered_once(first) => @has_entered(first.clerk, code, station.round, first.sheet)
        :disputed(first, second) | :accepted(first, second) => @has_entered(
          first.clerk, code, station.round, first.sheet,
        ) and @has_entered(second.clerk, code, station.round, second.sheet)
        :awaiting | :held(_) | :annulled => true
      }
    }
  }
}
