// Finding an earlier total, and the proof that an earlier publication always reads as it did.
part of state

// Returns an area's total as it stood in the publication with this number.
pub fn State.total_at(self, area: Area, number: Int) -> Tally {
  claim @had_total(ledger.key_of(area), number, result)

  (region, district) = ledger.key_of(area)
  spec key = (region, district)
  now: store.Prefix<(Text, Text, Int)> = (region, district, number)
  later = @superseded.all().under((region, district)).after(now)
  prove every next: Int {
    later.plan.rows.get((key.0, key.1, next))
      == if next > number { @replaced(key, next) } else { none }
  } by {
    keys_go_by_number(key, number, next)
  }

  for row in later {
    spec next = row.key()
    prove next.0 == key.0 and next.1 == key.1
    prove @is_next_replaced(key, number, next.2)
    return row.value()
  }

  @ledger.total(area)
}

pub proof fn new_state_has_sound_history() { claim State {}.has_sound_history() }

// The latest publication has the current totals, which are exact.
pub proof fn the_latest_totals_are_current(state: State, area: Area) {
  require state.has_sound_history()
  claim state.total_at(area, state.latest()) == state.ledger.total(area)
}

// `State.rules` proves that every change to an open count meets this `require`.
pub proof fn an_earlier_publication_reads_the_same(
  before: State,
  after: State,
  area: Area,
  number: Int,
) {
  require before.has_sound_history(), after.has_sound_history(), after.extends(before)
  require number <= before.latest()
  claim after.total_at(area, number) == before.total_at(area, number)
  claim after.publications.get(number) == before.publications.get(number)
  claim after.election() == before.election()
}

// ## Terms for the claims

// The area's total that the publication with this number replaced, if it did.
spec fn State.replaced(self, key: AreaKey, number: Int) -> Tally? {
  @superseded.row((key.0, key.1, number))
}

// Whether `next` is the first publication after `number` that replaced the area's total.
spec fn State.is_next_replaced(self, key: AreaKey, number: Int, next: Int) -> Bool {
  number < next and @replaced(key, next) is not none and every between: Int {
    if number < between < next { @replaced(key, between) is none }
  }
}

// Whether this is the total that was next replaced after `number`, or the current one if none was.
spec fn State.had_total(self, key: AreaKey, number: Int, total: Tally) -> Bool {
  (any next: Int {
    @is_next_replaced(key, number, next) and @replaced(key, next) == total
  })
    or (total == @ledger.current(key) and every next: Int {
      if number < next { @replaced(key, next) is none }
    })
}

// Publications are numbered from 1 with no gaps, and no total is kept for one that's still to come.
pub spec fn State.has_sound_history(self) -> Bool {
  (every number: Int {
    (@publications.row(number) is not none) == (1 <= number <= @latest())
  })
    and every key: AreaKey, number: Int {
      if number > @latest() { @replaced(key, number) is none }
    }
}

// Whether the election and what has been published are as they were, with at most one publication
// more, which has kept each total that it replaced.
pub spec fn State.extends(self, before: State) -> Bool {
  identical(@elections.row(election_key), before.elections.row(election_key))
    and before.latest() <= @latest() <= before.latest() + 1
    and (every number: Int {
      if number <= before.latest() { @publications.row(number) == before.publications.row(number) }
    })
    and (every key: AreaKey, number: Int {
      if number <= before.latest() { @replaced(key, number) == before.replaced(key, number) }
    })
    and every key: AreaKey {
      (@replaced(key, before.latest() + 1) else @ledger.current(key)) == before.ledger.current(key)
    }
}

// ## Lemmas

spec fn start_at(key: AreaKey, number: Int) -> store.Prefix<(Text, Text, Int)> {
  (key.0, key.1, number)
}

proof fn keys_go_by_number(key: AreaKey, number: Int, other: Int) {
  claim start_at(key, number).follows((key.0, key.1, other)) == (other < number)
  claim start_at(key, number).covers((key.0, key.1, other)) == (other == number)
}
