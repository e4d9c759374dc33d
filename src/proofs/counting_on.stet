// Why counting further only ever moves a candidate's two extremes toward each other.
part of race

// Over the first `n` candidates, the votes that are added are at most all of those that are added.
proof fn added_votes(earlier: Tally, later: Tally, n: Int) {
  require later.continues(earlier), n >= 0
  claim range_list(0, n).sum(at => later.figure(:votes(at)) - earlier.figure(:votes(at)))
    <= later.votes.sum() - earlier.votes.sum()

  spec all = max(n, max(earlier.votes.size, later.votes.size))
  earlier.columns_add_up(all)
  later.columns_add_up(all)
  sum_bounds(
    range_list(n, all),
    at => later.figure(:votes(at)) - earlier.figure(:votes(at)),
    0,
    1 << 56,
  )
}

proof fn region_narrows(rule: WinningRule, earlier: Tally, later: Tally, candidate: Size) {
  require later.continues(earlier)

  spec added = later.figure(:votes(candidate)) - earlier.figure(:votes(candidate))
  claim 0 <= added <= earlier.outstanding_voters - later.outstanding_voters
  claim if is_enough_at_worst(rule, earlier, candidate) {
    is_enough_at_worst(rule, later, candidate)
  }

  claim if is_enough_at_best(rule, later, candidate) { is_enough_at_best(rule, earlier, candidate) }

  added_votes(earlier, later, candidate + 1)
}

// The same, over the first `n` regions.
proof fn extremes_narrow(earlier: Race, later: Race, candidate: Size, n: Int) {
  require later.continues(earlier), 0 <= n <= earlier.regions.size
  decreases n

  spec was = earlier.regions[..n]
  spec now = later.regions[..n]
  claim 0
    <= now.sum(region => region.figure(:votes(candidate)))
      - was.sum(region => region.figure(:votes(candidate)))
    <= was.sum(region => region.outstanding_voters) - now.sum(region => region.outstanding_voters)
  claim was.count(region => is_enough_at_worst(earlier.rule, region, candidate))
    <= now.count(region => is_enough_at_worst(later.rule, region, candidate))
  claim now.count(region => is_enough_at_best(later.rule, region, candidate))
    <= was.count(region => is_enough_at_best(earlier.rule, region, candidate))

  if n > 0 {
    extremes_narrow(earlier, later, candidate, n - 1)
    region_narrows(earlier.rule, earlier.regions[n - 1], later.regions[n - 1], candidate)
  }
}

proof fn all_extremes_narrow(earlier: Race, later: Race) {
  require later.continues(earlier)
  claim every candidate in 0..earlier.candidates {
    0
        <= later.counted(candidate) - earlier.counted(candidate)
        <= earlier.uncounted() - later.uncounted()
      and earlier.regions_at_worst(candidate) <= later.regions_at_worst(candidate)
      and later.regions_at_best(candidate) <= earlier.regions_at_best(candidate)
  } by {
    extremes_narrow(earlier, later, candidate, earlier.regions.size)
  }
}

pub proof fn verdict_stands(earlier: Race, later: Race, was: Verdict, now: Verdict) {
  require later.continues(earlier), earlier.has_verdict(was), later.has_verdict(now)
  claim was is :undecided or now == was

  all_extremes_narrow(earlier, later)
  if was is :winner(winner) {
    prove later.wins_at_worst(winner)
    worst_is_no_better(later, winner, later.regions.size)
  }

  if now is :winner(winner) { worst_is_no_better(later, winner, later.regions.size) }
}

pub proof fn has_one_verdict(race: Race, a: Verdict, b: Verdict) {
  require race.has_verdict(a), race.has_verdict(b)
  claim a == b

  // A race continues itself, so if either verdict is declared, the other is the same.
  verdict_stands(race, race, a, b)
  verdict_stands(race, race, b, a)
}

proof fn worst_is_no_better(race: Race, candidate: Int, n: Int) {
  require 0 <= n <= race.regions.size
  decreases n
  claim race.regions[..n].count(region => is_enough_at_worst(race.rule, region, candidate))
    <= race.regions[..n].count(region => is_enough_at_best(race.rule, region, candidate))

  if n > 0 { worst_is_no_better(race, candidate, n - 1) }
}

// ## The worst place

// In the first `n` regions, the candidates' new votes together use up as many outstanding voters.
proof fn new_votes_are_limited(earlier: Race, later: Race, n: Int) {
  require later.continues(earlier), 0 <= n <= earlier.regions.size
  decreases n
  claim range_list(0, earlier.candidates).sum(rival => new_votes(earlier, later, rival, n))
    <= earlier.regions[..n].sum(region => region.outstanding_voters)
      - later.regions[..n].sum(region => region.outstanding_voters)

  if n > 0 {
    new_votes_are_limited(earlier, later, n - 1)
    added_votes(earlier.regions[n - 1], later.regions[n - 1], earlier.candidates)
  }
}

spec fn new_votes(earlier: Race, later: Race, candidate: Int, n: Int) -> Int {
  later.regions.first_items(max(n, 0)).sum(region => region.figure(:votes(candidate)))
    - earlier.regions.first_items(max(n, 0)).sum(region => region.figure(:votes(candidate)))
}

// Each of the first `n` rivals has become cheaper to lift by no more than their new votes.
proof fn savings_grow_by_new_votes(earlier: Race, later: Race, candidate: Int, price: Int, n: Int) {
  require later.continues(earlier),
    0 <= candidate < earlier.candidates,
    0 <= n <= earlier.candidates
  decreases n
  claim later.costs_to_pass(candidate)[..n].sum(cost => saving(cost, later.uncounted(), price))
    <= earlier.costs_to_pass(candidate)[..n].sum(cost => max(price - cost, 0))
      + range_list(0, n).sum(rival => new_votes(earlier, later, rival, earlier.regions.size))

  if n > 0 {
    savings_grow_by_new_votes(earlier, later, candidate, price, n - 1)
    all_extremes_narrow(earlier, later)
  }
}

proof fn worst_place_narrows(earlier: Race, later: Race, candidate: Int, was: Int, now: Int) {
  require later.continues(earlier), 0 <= candidate < earlier.candidates
  require affords_at_most(earlier.costs_to_pass(candidate), earlier.uncounted(), was)
  require affords_at_least(later.costs_to_pass(candidate), later.uncounted(), now)
  claim now <= was

  new_votes_are_limited(earlier, later, earlier.regions.size)
  prove every price: Int {
    if is_limit(earlier.costs_to_pass(candidate), earlier.uncounted(), was, price) { now <= was }
  } by {
    savings_grow_by_new_votes(earlier, later, candidate, price, earlier.candidates)
  }
}

proof fn range_narrows(earlier: Race, later: Race, candidate: Int, was: Prospect, now: Prospect) {
  require later.continues(earlier), 0 <= candidate < earlier.candidates
  require earlier.has_prospect(candidate, was), later.has_prospect(candidate, now)
  claim now.is_within(was)

  all_extremes_narrow(earlier, later)
  worst_place_narrows(earlier, later, candidate, was.worst.place - 1, now.worst.place - 1)
}
