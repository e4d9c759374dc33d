// Setting a disabled clerk's waiting entries aside, so that they get no sheet counted.
part of state

// Sets aside as many of a clerk's waiting entries as one change may, in `by`'s name. Returns true
// if that leaves none.
pub fn State.set_aside_some_entries(edit self, clerk: Str, by: Str, now: Moment) -> Bool {
  claim succeeds and @publishes_the_same(old self)
  claim if (old @ledger).is_exact() { @ledger.is_exact() }
  claim succeeds and every code: Text {
    if @is_open() and (old self).waits_on(code, clerk) {
      @has_set_aside(old self, code, clerk, by, now)
        or (not result and @has_left_alone(old self, code))
    } else {
      @has_left_alone(old self, code)
    }
  }

  // A call that leaves some has done its full share, so the job comes to an end.
  claim @facts.size() <= (old @facts).size() + max_facts_in_a_change
  claim succeeds and (result or @facts.size() == (old @facts).size() + max_facts_in_a_change)

  if not @is_open() { return true }
  codes = @ledger.stations.all_with_key(it => it.waiting, clerk).limit(max_facts_in_a_change).keys()
  for done, code in codes {
    invariant @publishes_the_same(old self)
    invariant @facts.size() == (old @facts).size() + done
    invariant every other: Text {
      if codes[..done].has(other) {
        @has_set_aside(old self, other, clerk, by, now)
      } else {
        @has_left_alone(old self, other)
      }
    }

    @set_aside(code, clerk, by, now)
  }

  codes.size < max_facts_in_a_change
}

// The station's voters stay outstanding, so there's nothing to publish.
fn State.set_aside(edit self, code: Text, clerk: Str, by: Str, now: Moment) {
  proved require @waits_on(code, clerk)
  claim succeeds
    and @publishes_the_same(old self)
    and @has_set_aside(old self, code, clerk, by, now)
  claim if (old @ledger).is_exact() { @ledger.is_exact() }
  claim every other: Text { other == code or @has_left_alone(old self, other) }
  claim @facts.size() == (old @facts).size() + 1

  round = @ledger.stations.get(code)?.round else panic("only a registered station has an entry")
  station = @record(code, Fact { by, at: now, round, act: :set_aside_of(clerk) })
  _ = @ledger.replace(code, station)
  prove every other: Text {
    other == code or @facts.count_in(:under(other)) == (old @facts).count_in(:under(other))
  }
}

// ## Terms for the claims

// Whether this clerk's entry at this station is waiting for a second or a third.
spec fn State.waits_on(self, code: Text, clerk: Str) -> Bool {
  @ledger.stations.row(code) is some(station) and station.stage.has_waiting_clerk(clerk)
}

// Whether the station has lost just this clerk's entry, and gained just the fact of that.
spec fn State.has_set_aside(
  self,
  before: State,
  code: Text,
  clerk: Str,
  by: Str,
  now: Moment,
) -> Bool {
  next = before.facts.count_in(:under(code)) + 1
  1 <= next <= Int.max_value()
    and before.ledger.stations.row(code) is some(was)
    and @ledger.stations.row(code) is some(station)
    and station.stage.is_without(clerk, was.stage)
    and station.round == was.round
    and is_same_place(was, station)
    and before.facts.row((code, next)) is none
    and @facts.row((code, next)) is some(fact)
    and fact.act is :set_aside_of(whose)
    and whose == clerk
    and fact.by == by
    and fact.at == now
    and fact.round == was.round
    and every position: Int {
      position == next or @facts.row((code, position)) == before.facts.row((code, position))
    }
}

spec fn State.has_left_alone(self, before: State, code: Text) -> Bool {
  @ledger.stations.row(code) == before.ledger.stations.row(code)
    and @facts.count_in(:under(code)) == before.facts.count_in(:under(code))
    and every position: Int {
      @facts.row((code, position)) == before.facts.row((code, position))
    }
}

spec fn State.publishes_the_same(self, before: State) -> Bool {
  identical(@elections, before.elections)
    and identical(@ledger.totals, before.ledger.totals)
    and identical(@publications, before.publications)
    and identical(@superseded, before.superseded)
}
