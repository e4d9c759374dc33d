import ./election { BasisPoints, RegionCount }

// `regions` has each region's votes and its outstanding voters.
fn race_of(share: BasisPoints, min_regions: RegionCount, regions: [(List<Size>, Size)]) -> Race {
  Race {
    candidates: regions[0].0.size,
    rule: WinningRule { min_share_basis_points: share, min_regions },
    regions: regions.map(((votes, outstanding_voters)) => Tally { votes, outstanding_voters }),
  }
}

test "a lead has to be larger than the outstanding voters, since a tie isn't a win" {
  expect race_of(2500, 1, [([60, 40], 19)]).verdict() == :winner(0)
  expect race_of(2500, 1, [([60, 40], 20)]).verdict() == :undecided
  expect race_of(2500, 1, [([50, 50], 0)]).verdict() == :no_winner
}

test "a share has to survive the region's outstanding voters, and exactly the minimum is enough" {
  expect race_of(2500, 2, [([900, 0], 0), ([25, 50], 25)]).verdict() == :winner(0)
  expect race_of(2500, 2, [([900, 0], 0), ([25, 50], 26)]).verdict() == :undecided
}

test "nobody wins if the sure leader can't reach enough regions" {
  expect race_of(2500, 2, [([900, 0], 0), ([10, 75], 15)]).verdict() == :undecided
  expect race_of(2500, 2, [([900, 0], 0), ([10, 75], 14)]).verdict() == :no_winner
}

test "a region with no valid votes counts for nobody" {
  expect race_of(2500, 2, [([900, 0], 0), ([0, 0], 0)]).verdict() == :no_winner
}

test "a count with no sheets yet is undecided" {
  expect Race {
    ..race_of(2500, 1, [([0, 0], 0)]),
    regions: [Tally { outstanding_voters: 1 }],
  }.verdict() == :undecided
}

// ## Against trying every allocation

type Few = Int where 0 <= it <= 6
type Outstanding = Int where 0 <= it <= 2
data SmallRegion { votes: [Few; 4], outstanding: Outstanding }
type SmallRegions = List<SmallRegion> where 1 <= it.size <= 3
type Shape { candidates: CandidateCount, share: ShareChoice, min_regions: FewRegions }
type CandidateCount = Int where 2 <= it <= 4
type ShareChoice = Int where 0 <= it <= 4
type FewRegions = Int where 1 <= it <= 3

fn small_race(shape: Shape, regions: SmallRegions) -> Race {
  race_of(
    [1, 2500, 3334, 5000, 10_000][shape.share],
    min(shape.min_regions, regions.size),
    regions.map(
      region => (
        region.votes[..shape.candidates].map(votes => Size(votes)),
        Size(region.outstanding),
      )
    ),
  )
}

// The final votes of each candidate in each region.
type Ending = List<List<Size>>

// Lets each outstanding voter in turn choose any candidate, or none.
fn endings(race: Race) -> List<Ending> {
  var found = Set<Ending>()
  found.add(race.regions.map(region => region.votes))
  for at, region in race.regions {
    for _ in 0..region.outstanding_voters {
      for ending in found.keys() {
        for candidate in 0..race.candidates {
          var next = copy ending
          next[at][candidate] += 1
          found.add(next)
        }
      }
    }
  }

  found.keys()
}

fn votes_in(ending: Ending, candidate: Size) -> Int { ending.sum(votes => Int(votes[candidate])) }

fn regions_in(race: Race, ending: Ending, candidate: Size) -> Int {
  ending.count(votes => {
    votes.sum() > 0 and votes[candidate] * 10_000 / votes.sum() >= race.rule.min_share_basis_points
  })
}

fn winner_in(race: Race, ending: Ending) -> Size? {
  totals = List.filled_by(race.candidates, candidate => votes_in(ending, candidate))
  leader = try totals.find_max_by(total => total)
  if totals.count(total => total == totals[leader]) > 1 { return none }
  if regions_in(race, ending, leader) >= race.rule.min_regions { leader } else { none }
}

test "there's a verdict exactly when every ending has the same result" (
  shape: Shape,
  regions: SmallRegions,
) {
  race = small_race(shape, regions)
  winners = endings(race).map(ending => winner_in(race, ending))
  expect race.verdict()
    == if winners.any(winner => winner != winners[0]) {
      :undecided
    } else if winners[0] is some(winner) {
      :winner(winner)
    } else {
      :no_winner
    }
}

test "the outstanding voters can't lift every close rival at once" {
  for (outstanding, place) in [(5, 1), (6, 2), (12, 2), (13, 3)] {
    expect race_of(2500, 1, [([50, 45, 44], outstanding)]).prospects()[0].worst.place == place
  }
}

fn finish_in(race: Race, ending: Ending, candidate: Size) -> Finish {
  votes = votes_in(ending, candidate)
  var place = 1
  for rival in 0..race.candidates {
    if votes_in(ending, rival) > votes { place += 1 }
  }

  Finish { place, votes, regions: regions_in(race, ending, candidate) }
}

test "the best and the worst finish each happen in some ending, and none is beyond them" (
  shape: Shape,
  regions: SmallRegions,
) {
  race = small_race(shape, regions)
  all_endings = endings(race)
  for candidate, prospect in race.prospects() {
    finishes = all_endings.map(ending => finish_in(race, ending, candidate))
    expect finishes.has(prospect.best) and finishes.has(prospect.worst)
    expect finishes.all(finish => {
      prospect.best.place <= finish.place <= prospect.worst.place
        and prospect.worst.votes <= finish.votes <= prospect.best.votes
        and prospect.worst.regions <= finish.regions <= prospect.best.regions
    })

    expect prospect.can_win == all_endings.any(ending => winner_in(race, ending) == candidate)
  }
}
