// Why it's enough for race.stet to look at each candidate's two extremes.
part of race

spec fn Race.are_national(self, votes: [Int]) -> Bool {
  votes.size == @candidates
    and every candidate in 0..@candidates { votes[candidate] == @counted(candidate) }
}

spec fn Race.counted(self, candidate: Int) -> Int {
  @regions.sum(region => region.figure(:votes(candidate)))
}

spec fn Race.uncounted(self) -> Int { @regions.sum(region => region.outstanding_voters) }

spec fn is_enough_at_best(rule: WinningRule, region: Tally, candidate: Int) -> Bool {
  is_enough(
    rule,
    region.figure(:votes(candidate)) + region.outstanding_voters,
    region.votes.sum() + region.outstanding_voters,
  )
}

spec fn is_enough_at_worst(rule: WinningRule, region: Tally, candidate: Int) -> Bool {
  is_enough(rule, region.figure(:votes(candidate)), region.votes.sum() + region.outstanding_voters)
}

spec fn Race.regions_at_best(self, candidate: Int) -> Int {
  @regions.count(region => is_enough_at_best(@rule, region, candidate))
}

spec fn Race.regions_at_worst(self, candidate: Int) -> Int {
  @regions.count(region => is_enough_at_worst(@rule, region, candidate))
}

spec fn Race.wins_at_best(self, candidate: Int) -> Bool {
  @regions_at_best(candidate) >= @rule.min_regions and every rival in 0..@candidates {
    rival == candidate or @counted(rival) < @counted(candidate) + @uncounted()
  }
}

spec fn Race.wins_at_worst(self, candidate: Int) -> Bool {
  @regions_at_worst(candidate) >= @rule.min_regions and every rival in 0..@candidates {
    rival == candidate or @counted(rival) + @uncounted() < @counted(candidate)
  }
}

pub spec fn Race.has_verdict(self, verdict: Verdict) -> Bool {
  opaque
  match verdict {
    :winner(candidate) => candidate < @candidates and @wins_at_worst(candidate)
    :no_winner => every candidate in 0..@candidates { not @wins_at_best(candidate) }
    :undecided => any candidate in 0..@candidates {
      @wins_at_best(candidate) and not @wins_at_worst(candidate)
    }
  }
}

// Any allocation leaves a candidate between their extremes, over the first `n` regions.
proof fn between_extremes(race: Race, allocation: [List<Int>], candidate: Int, n: Int) {
  require race.allows(allocation), 0 <= candidate < race.candidates, 0 <= n <= race.regions.size
  decreases n

  spec first = race.regions[..n]
  spec counted = first.sum(region => region.figure(:votes(candidate)))
  claim counted
    <= range_list(0, n).sum(at => race.final_votes_in(allocation, at, candidate))
    <= counted + first.sum(region => region.outstanding_voters)
  claim first.count(region => is_enough_at_worst(race.rule, region, candidate))
    <= range_list(0, n).count(at => race.carries(allocation, at, candidate))
    <= first.count(region => is_enough_at_best(race.rule, region, candidate))

  if n > 0 {
    between_extremes(race, allocation, candidate, n - 1)
    region_between_extremes(race, allocation, candidate, n - 1)
  }
}

proof fn region_between_extremes(race: Race, allocation: [List<Int>], candidate: Int, at: Int) {
  require race.allows(allocation), 0 <= candidate < race.candidates, 0 <= at < race.regions.size

  spec region = race.regions[at]
  claim 0 <= allocation[at][candidate] <= region.outstanding_voters
  claim if is_enough_at_worst(race.rule, region, candidate) {
    race.carries(allocation, at, candidate)
  }

  claim if race.carries(allocation, at, candidate) {
    is_enough_at_best(race.rule, region, candidate)
  }
}

proof fn all_between_extremes(race: Race, allocation: [List<Int>]) {
  require race.allows(allocation)
  claim every candidate in 0..race.candidates {
    race.counted(candidate)
        <= race.final_votes(allocation, candidate)
        <= race.counted(candidate) + race.uncounted()
      and race.regions_at_worst(candidate)
        <= race.final_regions(allocation, candidate)
        <= race.regions_at_best(candidate)
  } by {
    between_extremes(race, allocation, candidate, race.regions.size)
  }
}

// ## Places

spec fn Race.has_prospect(self, candidate: Int, prospect: Prospect) -> Bool {
  prospect.best.votes == @counted(candidate) + @uncounted()
    and prospect.best.regions == @regions_at_best(candidate)
    and prospect.best.place == 1 + @out_of_reach(candidate)
    and prospect.worst.votes == @counted(candidate)
    and prospect.worst.regions == @regions_at_worst(candidate)
    and affords_at_most(@costs_to_pass(candidate), @uncounted(), prospect.worst.place - 1)
    and affords_at_least(@costs_to_pass(candidate), @uncounted(), prospect.worst.place - 1)
    and prospect.can_win == @wins_at_best(candidate)
}

spec fn Race.out_of_reach(self, candidate: Int) -> Int {
  range_list(0, @candidates).count(rival => @counted(rival) > @counted(candidate) + @uncounted())
}

spec fn Race.cost_to_pass(self, candidate: Int, rival: Int) -> Int {
  if rival == candidate {
    @uncounted() + 1
  } else {
    max(@counted(candidate) + 1 - @counted(rival), 0)
  }
}

spec fn Race.costs_to_pass(self, candidate: Int) -> [Int] {
  range_list(0, @candidates).map(rival => @cost_to_pass(candidate, rival))
}

// A reason why the budget can't cover more than `count` of the costs: it wouldn't even if each cost
// `price`, and all that's saved on the cheaper ones were added to it.
spec fn is_limit(costs: [Int], budget: Int, count: Int, price: Int) -> Bool {
  price > 0 and budget + costs.sum(cost => max(price - cost, 0)) < (count + 1) * price
}

spec fn affords_at_most(costs: [Int], budget: Int, count: Int) -> Bool {
  count == costs.size or any price: Int { is_limit(costs, budget, count, price) }
}

// The first cost that can't be paid is such a price.
proof fn stopping_is_a_limit(costs: [Int], sorted: [Int], budget: Int, paid: Int) {
  require is_permutation(costs, sorted), sorted.is_sorted(), 0 <= paid < sorted.size
  require 0 <= budget - sorted[..paid].sum() < sorted[paid]
  claim is_limit(costs, budget, paid, sorted[paid])

  spec price = sorted[paid]
  savings_of_cheaper(sorted[..paid], price)
  sum_bounds(sorted[paid..], cost => max(price - cost, 0), 0, 0)
}

proof fn savings_of_cheaper(costs: [Int], price: Int) {
  require every cost in costs { cost <= price }
  claim costs.sum(cost => max(price - cost, 0)) == costs.size * price - costs.sum()

  if costs.size > 0 { savings_of_cheaper(costs[..costs.size - 1], price) }
}

// What's saved by paying this cost instead of `price`, if the budget covers it at all.
spec fn saving(cost: Int, budget: Int, price: Int) -> Int {
  if cost <= budget { max(price - cost, 0) } else { 0 }
}

// The other direction: no price is a reason why the budget can't cover `count` of the costs.
spec fn affords_at_least(costs: [Int], budget: Int, count: Int) -> Bool {
  count <= costs.size and every price: Int {
    count * price <= budget + costs.sum(cost => saving(cost, budget, price))
  }
}

proof fn paying_is_enough(costs: [Int], sorted: [Int], budget: Int, paid: Int) {
  require is_permutation(costs, sorted), every cost in costs { cost >= 0 }
  require 0 <= paid <= sorted.size, sorted[..paid].sum() <= budget
  claim affords_at_least(costs, budget, paid)

  prove every price: Int {
    paid * price <= budget + costs.sum(cost => saving(cost, budget, price))
  } by {
    savings_of_paid(sorted[..paid], budget, price)
  }
}

proof fn savings_of_paid(costs: [Int], budget: Int, price: Int) {
  require costs.sum() <= budget, every cost in costs { cost >= 0 }
  claim costs.size * price <= costs.sum() + costs.sum(cost => saving(cost, budget, price))

  if costs.size > 0 { savings_of_paid(costs[..costs.size - 1], budget, price) }
}

proof fn place_at_worst(race: Race, allocation: [List<Int>], candidate: Int, count: Int) {
  require race.allows(allocation), 0 <= candidate < race.candidates
  require affords_at_most(race.costs_to_pass(candidate), race.uncounted(), count)
  claim race.final_place(allocation, candidate) <= 1 + count

  gains_are_limited(race, allocation, race.regions.size)
  prove every price: Int {
    if is_limit(race.costs_to_pass(candidate), race.uncounted(), count, price) {
      race.final_place(allocation, candidate) <= 1 + count
    }
  } by {
    passing_has_a_price(race, allocation, candidate, price, race.candidates)
  }
}

// What a candidate gains in the first `n` regions.
spec fn Race.gain(self, allocation: [List<Int>], candidate: Int, n: Int) -> Int {
  allocation.first_items(max(n, 0)).sum(further => further.get(candidate) else 0)
}

proof fn gains_are_limited(race: Race, allocation: [List<Int>], n: Int) {
  require race.allows(allocation), 0 <= n <= race.regions.size
  decreases n
  claim range_list(0, race.candidates).sum(rival => race.gain(allocation, rival, n))
    <= race.regions[..n].sum(region => region.outstanding_voters)

  if n > 0 { gains_are_limited(race, allocation, n - 1) }
}

proof fn gain_adds_up(race: Race, allocation: [List<Int>], candidate: Int, n: Int) {
  require race.allows(allocation), 0 <= candidate < race.candidates, 0 <= n <= race.regions.size
  decreases n
  claim range_list(0, n).sum(at => race.final_votes_in(allocation, at, candidate))
    == race.regions[..n].sum(region => region.figure(:votes(candidate)))
      + race.gain(allocation, candidate, n)

  if n > 0 { gain_adds_up(race, allocation, candidate, n - 1) }
}

// Each of the first `n` candidates who ends up ahead of this one uses up `price`, less their
// saving.
proof fn passing_has_a_price(
  race: Race,
  allocation: [List<Int>],
  candidate: Int,
  price: Int,
  n: Int,
) {
  require race.allows(allocation), 0 <= candidate < race.candidates, 0 <= n <= race.candidates
  decreases n
  claim range_list(0, n).count(
    rival => race.final_votes(allocation, rival) > race.final_votes(allocation, candidate)
  ) * price
    <= range_list(0, n).sum(rival => race.gain(allocation, rival, race.regions.size))
      + race.costs_to_pass(candidate)[..n].sum(cost => max(price - cost, 0))

  if n > 0 {
    passing_has_a_price(race, allocation, candidate, price, n - 1)
    gain_adds_up(race, allocation, n - 1, race.regions.size)
    all_between_extremes(race, allocation)
  }
}
