// Why it's enough for race.stet to look at each candidate's two extremes.
part of race

spec fn Race.are_national(self, votes: [Int]) -> Bool {
  votes.size == @candidates
    and every candidate in 0..@candidates { votes[candidate] == @counted(candidate) }
}

spec fn Race.counted(self, candidate: Int) -> Int {
  @regions.sum(region => region.figure(:votes(candidate)))
}

spec fn Race.uncounted(self) -> Int { @regions.sum(region => region.outstanding_voters) }

spec fn is_enough_at_best(rule: WinningRule, region: Tally, candidate: Int) -> Bool {
  is_enough(
    rule,
    region.figure(:votes(candidate)) + region.outstanding_voters,
    region.votes.sum() + region.outstanding_voters,
  )
}

spec fn is_enough_at_worst(rule: WinningRule, region: Tally, candidate: Int) -> Bool {
  is_enough(rule, region.figure(:votes(candidate)), region.votes.sum() + region.outstanding_voters)
}

spec fn Race.regions_at_best(self, candidate: Int) -> Int {
  @regions.count(region => is_enough_at_best(@rule, region, candidate))
}

spec fn Race.regions_at_worst(self, candidate: Int) -> Int {
  @regions.count(region => is_enough_at_worst(@rule, region, candidate))
}

spec fn Race.wins_at_best(self, candidate: Int) -> Bool {
  @regions_at_best(candidate) >= @rule.min_regions and every rival in 0..@candidates {
    rival == candidate or @counted(rival) < @counted(candidate) + @uncounted()
  }
}

spec fn Race.wins_at_worst(self, candidate: Int) -> Bool {
  @regions_at_worst(candidate) >= @rule.min_regions and every rival in 0..@candidates {
    rival == candidate or @counted(rival) + @uncounted() < @counted(candidate)
  }
}

// Any allocation leaves a candidate between their extremes, over the first `n` regions.
proof fn between_extremes(race: Race, allocation: [List<Int>], candidate: Int, n: Int) {
  require race.allows(allocation), 0 <= candidate < race.candidates, 0 <= n <= race.regions.size
  decreases n

  spec first = race.regions[..n]
  spec counted = first.sum(region => region.figure(:votes(candidate)))
  claim counted
    <= range_list(0, n).sum(at => race.final_votes_in(allocation, at, candidate))
    <= counted + first.sum(region => region.outstanding_voters)
  claim first.count(region => is_enough_at_worst(race.rule, region, candidate))
    <= range_list(0, n).count(at => race.carries(allocation, at, candidate))
    <= first.count(region => is_enough_at_best(race.rule, region, candidate))

  if n > 0 {
    between_extremes(race, allocation, candidate, n - 1)
    region_between_extremes(race, allocation, candidate, n - 1)
    prove identical(first, race.regions[..n - 1] + [race.regions[n - 1]])
  }
}

proof fn region_between_extremes(race: Race, allocation: [List<Int>], candidate: Int, at: Int) {
  require race.allows(allocation), 0 <= candidate < race.candidates, 0 <= at < race.regions.size

  spec region = race.regions[at]
  claim 0 <= allocation[at][candidate] <= region.outstanding_voters
  claim if is_enough_at_worst(race.rule, region, candidate) {
    race.carries(allocation, at, candidate)
  }

  claim if race.carries(allocation, at, candidate) {
    is_enough_at_best(race.rule, region, candidate)
  }

  prove allocation[at][candidate] <= allocation[at].sum()
  prove region.figure(:votes(candidate)) <= region.votes.sum()
}

proof fn all_between_extremes(race: Race, allocation: [List<Int>]) {
  require race.allows(allocation)
  claim every candidate in 0..race.candidates {
    race.counted(candidate)
        <= race.final_votes(allocation, candidate)
        <= race.counted(candidate) + race.uncounted()
      and race.regions_at_worst(candidate)
        <= race.final_regions(allocation, candidate)
        <= race.regions_at_best(candidate)
  } by {
    between_extremes(race, allocation, candidate, race.regions.size)
  }
}
