// Joins what race.stet proves about allocations to the sheets that clerks really enter.
part of state

pub proof fn new_state_has_current_verdict() { claim State {}.has_current_verdict() }

// The published verdict is the one for the regional totals that are shown beside it.
pub proof fn the_verdict_is_for_the_totals_shown(state: State, election: Election) {
  require state.is_counting(election)
  claim state.latest_verdict() == state.race_at(election, state.latest()).verdict()

  latest_race_is_current(state, election)
  race.has_one_verdict(
    current_race(state.ledger, election),
    state.latest_verdict(),
    state.race_at(election, state.latest()).verdict(),
  )
}

// `State.rules` proves that every change with no recount or annulment meets this `require`.
pub proof fn a_further_sheet_changes_no_verdict(before: State, after: State, election: Election) {
  require before.is_counting(election), after.is_counting(election)
  require after.ledger.continues(before.ledger)
  claim before.latest_verdict() is :undecided or after.latest_verdict() == before.latest_verdict()

  race.verdict_stands(
    current_race(before.ledger, election),
    current_race(after.ledger, election),
    before.latest_verdict(),
    after.latest_verdict(),
  )
}

pub proof fn a_further_sheet_widens_no_range(
  before: State,
  after: State,
  election: Election,
  candidate: Int,
) {
  require before.is_counting(election), after.is_counting(election)
  require after.ledger.continues(before.ledger), 0 <= candidate < election.candidates.size
  claim after.race_at(election, after.latest())
    .prospects()[candidate]
    .is_within(before.race_at(election, before.latest()).prospects()[candidate])

  // Both publications show the current totals of their own State.
  latest_race_is_current(before, election)
  latest_race_is_current(after, election)
  race.no_range_widens(
    current_race(before.ledger, election),
    current_race(after.ledger, election),
    candidate,
  )
}

proof fn latest_race_is_current(state: State, election: Election) {
  require state.has_sound_history()
  claim state.race_at(election, state.latest()) == current_race(state.ledger, election)
}

// ## Terms for the claims

// This is true of every saved State from the opening of the count on.
pub spec fn State.is_counting(self, election: Election) -> Bool {
  @is_open() and @election() == election and @has_sound_history() and @has_current_verdict()
}

spec fn State.latest_verdict(self) -> Verdict {
  @publications.row(@latest())?.verdict else :undecided
}

spec fn current_race(ledger: Ledger, election: Election) -> Race {
  Race {
    candidates: election.candidates.size,
    rule: election.rule,
    regions: election.regions.map(region => ledger.current((region, ""))),
  }
}

// Whether the latest verdict, if there is one, is right for the current regional totals.
pub spec fn State.has_current_verdict(self) -> Bool {
  not @is_open()
    or (@election() is some(election)
      and @publications.row(@latest()) is some(latest)
      and current_race(@ledger, election).has_verdict(latest.verdict))
}

// Whether no recount or annulment has been posted since `before`.
pub spec fn State.adds_no_orders(self, before: State) -> Bool {
  every key: (Text, Int) {
    if @facts.row(key) is some(fact) and before.facts.row(key) is none {
      fact.act is not :recount(_) | :annulment(_)
    }
  }
}
