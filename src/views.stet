// How figures and verdicts are written in replies. These name candidates by code, where the stored
// types go by position.
import json { Json }
import ./election { Election }
import ./race { Verdict }
import ./station { Sheet }
import ./tally { Group, Tally }

fn by_candidate(election: Election, votes: [Int]) -> Map<Text, Int> {
  require votes.size == election.candidates.size
  claim result.size == election.candidates.size
  claim every at, candidate in election.candidates { result.get(candidate.code) == votes[at] }

  proof election.codes_differ()
  var named = Map<Text, Int>()
  for at, candidate in election.candidates {
    invariant every i, other in election.candidates {
      named.get(other.code) == if i < at { some(votes[i]) } else { none }
    }

    named[candidate.code] = votes[at]
  }

  named
}

pub data SheetView is Json { votes: Map<Text, Int>, invalid: Int, cast: Int }

pub spec fn SheetView.shows(self, election: Election, sheet: Sheet) -> Bool {
  @invalid == sheet.invalid
    and @cast == sheet.cast
    and @votes.size == sheet.votes.size
    and every at, candidate in election.candidates {
      @votes.get(candidate.code) == sheet.votes.get(at)
    }
}

pub fn SheetView.of(election: Election, sheet: Sheet) -> SheetView {
  claim result.shows(election, sheet)

  SheetView {
    votes: by_candidate(election, sheet.votes.map(votes => Int(votes))),
    invalid: sheet.invalid,
    cast: sheet.cast,
  }
}

pub data Breakdown is Json { accepted: Int, outstanding: Int, annulled: Int }

pub data TotalView is Json {
  votes: Map<Text, Int>,
  invalid: Int,
  stations: Breakdown,
  registered: Breakdown,
}

spec fn Breakdown.of_group(self, group: Group) -> Int {
  match group {
    :accepted => @accepted
    :outstanding => @outstanding
    :annulled => @annulled
  }
}

// Whether each figure is sent under the name of its column.
pub spec fn TotalView.shows(self, election: Election, tally: Tally) -> Bool {
  @invalid == tally.figure(:invalid)
    and @votes.size == election.candidates.size
    and (every at, candidate in election.candidates {
      @votes.get(candidate.code) == tally.figure(:votes(at))
    })
    and every group: Group {
      @stations.of_group(group) == tally.figure(:stations(group))
        and @registered.of_group(group) == tally.figure(:voters(group))
    }
}

pub fn TotalView.of(election: Election, tally: Tally) -> TotalView {
  claim result.shows(election, tally)

  TotalView {
    votes: by_candidate(
      election,
      List.filled_by(election.candidates.size, at => Int(tally.votes_for(at))),
    ),
    invalid: tally.invalid,
    stations: Breakdown {
      accepted: tally.accepted_stations,
      outstanding: tally.outstanding_stations,
      annulled: tally.annulled_stations,
    },
    registered: Breakdown {
      accepted: tally.accepted_voters,
      outstanding: tally.outstanding_voters,
      annulled: tally.annulled_voters,
    },
  }
}

pub type Outcome = undecided | won | no_winner
pub data VerdictView is Json { status: Outcome, winner: Text? = none }

pub spec fn VerdictView.shows(self, election: Election, verdict: Verdict) -> Bool {
  (@status is :undecided) == (verdict is :undecided)
    and (@status is :no_winner) == (verdict is :no_winner)
    and (@status is :won) == (@winner is not none)
    and every at, candidate in election.candidates {
      (@winner == candidate.code) == (verdict is :winner(winner) and winner == at)
    }
}

pub fn VerdictView.of(election: Election, verdict: Verdict) -> VerdictView {
  claim result.shows(election, verdict)

  match verdict {
    :undecided => VerdictView { status: :undecided }
    :winner(at) => VerdictView { status: :won, winner: election.candidates[at].code }
    :no_winner => VerdictView { status: :no_winner }
  }
}
