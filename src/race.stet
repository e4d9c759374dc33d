// What the outstanding voters can and can't still change. Each of them may vote for any candidate,
// spoil their ballot or stay at home.
part proofs/race, proofs/counting_on

import json { Json }
import ./election { WinningRule }
import ./tally { Tally }

// The count at one moment. A candidate is a number below `candidates`.
pub data Race { candidates: Size, rule: WinningRule, regions: List<Tally> } where candidates >= 2

// `no_winner` means that nobody can meet the winning rule any more.
pub type Verdict = undecided | winner(Size) | no_winner

pub fn Race.verdict(self) -> Verdict {
  claim @has_verdict(result)

  votes = @national_votes()
  for candidate in 0..@candidates {
    if @can_win(votes, candidate) {
      // If this one could still lose, then nobody else is sure to win either.
      return if @has_won(votes, candidate) { :winner(candidate) } else { :undecided }
    }
  }

  :no_winner
}

// `place` is by national votes, and candidates who tie share the better place. `regions` is how
// many give the candidate the minimum share.
pub data Finish is Json { place: Int, votes: Int, regions: Int }

pub data Prospect { best: Finish, worst: Finish, can_win: Bool }

// Returns a Prospect for each candidate.
pub fn Race.prospects(self) -> List<Prospect> {
  claim result.size == @candidates
  claim every candidate in 0..@candidates { @has_prospect(candidate, result[candidate]) }

  votes = @national_votes()
  List.filled_by(@candidates, candidate => @prospect(votes, candidate))
}

fn Race.prospect(self, votes: [Int], candidate: Size) -> Prospect {
  proved require @are_national(votes) and candidate < @candidates
  claim @has_prospect(candidate, result)

  own = votes[candidate]
  outstanding = @outstanding()

  // The outstanding voters push the most rivals past a candidate by starting with the closest.
  // Nobody can pass themselves.
  costs = List.filled_by(@candidates, rival => if rival == candidate {
    outstanding + 1
  } else {
    max(own + 1 - votes[rival], 0)
  })

  Prospect {
    best: Finish {
      place: 1 + votes.count(theirs => theirs > own + outstanding),
      votes: own + outstanding,
      regions: @most_regions(candidate),
    },
    worst: Finish {
      place: 1 + most_affordable(costs, outstanding),
      votes: own,
      regions: @fewest_regions(candidate),
    },
    can_win: @can_win(votes, candidate),
  }
}

// Returns the largest number of these costs that the budget covers together.
fn most_affordable(costs: [Int], budget: Int) -> Int {
  proved require budget >= 0 and every cost in costs { cost >= 0 }
  claim affords_at_most(costs, budget, result) and affords_at_least(costs, budget, result)

  cheapest_first = costs.sorted()
  var left = budget
  for paid, cost in cheapest_first {
    if cost > left {
      proof stopping_is_a_limit(costs, cheapest_first, budget, paid)
      proof paying_is_enough(costs, cheapest_first, budget, paid)
      return paid
    }

    left -= cost
  }

  costs.size
}

fn Race.national_votes(self) -> List<Int> {
  claim @are_national(result)

  List.filled_by(@candidates, candidate => @regions.sum(region => Int(region.votes_for(candidate))))
}

fn Race.outstanding(self) -> Int { @regions.sum(region => Int(region.outstanding_voters)) }

// The best that can happen to a candidate is that every outstanding voter chooses them.
fn Race.can_win(self, votes: [Int], candidate: Size) -> Bool {
  proved require @are_national(votes) and candidate < @candidates
  claim result == @wins_at_best(candidate)

  leads(votes, candidate, votes[candidate] + @outstanding())
    and @most_regions(candidate) >= @rule.min_regions
}

// The worst is that they all choose the closest rival.
fn Race.has_won(self, votes: [Int], candidate: Size) -> Bool {
  proved require @are_national(votes) and candidate < @candidates
  claim result == @wins_at_worst(candidate)

  leads(votes, candidate, votes[candidate] - @outstanding())
    and @fewest_regions(candidate) >= @rule.min_regions
}

// Whether `own` is more than the votes of each of this candidate's rivals.
fn leads(votes: [Int], candidate: Size, own: Int) -> Bool {
  claim result == every rival in 0..votes.size { rival == candidate or votes[rival] < own }

  for rival, theirs in votes {
    if rival != candidate and theirs >= own { return false }
  }

  true
}

fn Race.most_regions(self, candidate: Size) -> Int {
  claim result == @regions_at_best(candidate)

  @regions.count(
    region => has_share(@rule, region, region.votes_for(candidate) + region.outstanding_voters)
  )
}

fn Race.fewest_regions(self, candidate: Size) -> Int {
  claim result == @regions_at_worst(candidate)

  @regions.count(region => has_share(@rule, region, region.votes_for(candidate)))
}

// Whether these votes are enough in this region, if every outstanding voter casts a valid vote.
fn has_share(rule: WinningRule, region: Tally, votes: Int) -> Bool {
  valid = region.votes.sum(each => Int(each)) + region.outstanding_voters
  votes > 0 and votes * 10_000 >= rule.min_share_basis_points * valid
}

// ## The winning rule, for claims
// An allocation is one way for the count to end. `allocation[region][candidate]` is how many more
// votes that candidate gets there.

pub spec fn Race.allows(self, allocation: [List<Int>]) -> Bool {
  allocation.size == @regions.size and every at in 0..@regions.size {
    allocation[at].size == @candidates
      and allocation[at].all(votes => votes >= 0)
      and allocation[at].sum() <= @regions[at].outstanding_voters
  }
}

pub spec fn Race.is_won_by(self, allocation: [List<Int>], candidate: Int) -> Bool {
  @final_regions(allocation, candidate) >= @rule.min_regions and every rival in 0..@candidates {
    rival == candidate or @final_votes(allocation, rival) < @final_votes(allocation, candidate)
  }
}

spec fn Race.final_place(self, allocation: [List<Int>], candidate: Int) -> Int {
  1 + range_list(0, @candidates)
    .count(rival => @final_votes(allocation, rival) > @final_votes(allocation, candidate))
}

spec fn Race.final_votes(self, allocation: [List<Int>], candidate: Int) -> Int {
  range_list(0, @regions.size).sum(at => @final_votes_in(allocation, at, candidate))
}

spec fn Race.final_regions(self, allocation: [List<Int>], candidate: Int) -> Int {
  range_list(0, @regions.size).count(at => @carries(allocation, at, candidate))
}

spec fn Race.final_votes_in(self, allocation: [List<Int>], at: Int, candidate: Int) -> Int {
  region = @regions.get(at) else return 0
  further = allocation.get(at) else return 0
  region.figure(:votes(candidate)) + (further.get(candidate) else 0)
}

spec fn Race.carries(self, allocation: [List<Int>], at: Int, candidate: Int) -> Bool {
  region = @regions.get(at) else return false
  further = allocation.get(at) else return false
  is_enough(@rule, @final_votes_in(allocation, at, candidate), region.votes.sum() + further.sum())
}

// Nobody has a share of a region that has no valid votes.
spec fn is_enough(rule: WinningRule, votes: Int, valid: Int) -> Bool {
  valid > 0 and votes * 10_000 >= rule.min_share_basis_points * valid
}

// However the count ends, a declared winner wins, and after `no_winner` nobody does.
pub proof fn no_allocation_changes_a_verdict(race: Race, allocation: [List<Int>]) {
  require race.allows(allocation)
  claim if race.verdict() is :winner(candidate) { race.is_won_by(allocation, candidate) }
  claim if race.verdict() is :no_winner {
    every candidate in 0..race.candidates { not race.is_won_by(allocation, candidate) }
  }

  all_between_extremes(race, allocation)
}

// However the count ends, each candidate finishes between their best and their worst.
pub proof fn every_finish_was_foreseen(race: Race, allocation: [List<Int>], candidate: Int) {
  require race.allows(allocation), 0 <= candidate < race.candidates

  spec prospect = race.prospects()[candidate]
  claim prospect.worst.votes <= race.final_votes(allocation, candidate) <= prospect.best.votes
  claim prospect.worst.regions <= race.final_regions(allocation, candidate) <= prospect.best.regions
  claim prospect.best.place <= race.final_place(allocation, candidate) <= prospect.worst.place
  claim prospect.can_win or not race.is_won_by(allocation, candidate)

  all_between_extremes(race, allocation)
  place_at_worst(race, allocation, candidate, prospect.worst.place - 1)
}

// ## Counting further

pub spec fn Race.continues(self, earlier: Race) -> Bool {
  @candidates == earlier.candidates
    and @rule == earlier.rule
    and @regions.size == earlier.regions.size
    and every at in 0..@regions.size { @regions[at].continues(earlier.regions[at]) }
}

// Counting further never changes a verdict that has been declared.
pub proof fn a_declared_verdict_stands(earlier: Race, later: Race) {
  require later.continues(earlier)
  claim earlier.verdict() is :undecided or later.verdict() == earlier.verdict()

  verdict_stands(earlier, later, earlier.verdict(), later.verdict())
}

// Nor does it widen a candidate's range, or bring back one who couldn't win.
pub proof fn no_range_widens(earlier: Race, later: Race, candidate: Int) {
  require later.continues(earlier), 0 <= candidate < earlier.candidates
  claim later.prospects()[candidate].is_within(earlier.prospects()[candidate])

  prove every was: Prospect, now: Prospect {
    if earlier.has_prospect(candidate, was) and later.has_prospect(candidate, now) {
      now.is_within(was)
    }
  } by {
    range_narrows(earlier, later, candidate, was, now)
  }
}

pub spec fn Prospect.is_within(self, earlier: Prospect) -> Bool {
  earlier.worst.votes <= @worst.votes
    and @best.votes <= earlier.best.votes
    and earlier.worst.regions <= @worst.regions
    and @best.regions <= earlier.best.regions
    and earlier.best.place <= @best.place
    and @worst.place <= earlier.worst.place
    and (earlier.can_win or not @can_win)
}

// The count can't end without a verdict.
pub proof fn a_finished_count_is_decided(race: Race) {
  require every region in race.regions { region.outstanding_voters == 0 }
  claim race.verdict() is not :undecided
}
