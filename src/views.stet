// How figures and verdicts are written in replies. These name candidates by code, where the stored
// types go by position.
import json { Json }
import ./election { Election }
import ./race { Verdict }
import ./station { Sheet }
import ./tally { Tally }

fn by_candidate(election: Election, votes_of: fn(Size) -> Int) -> Map<Text, Int> {
  var votes = Map<Text, Int>()
  for at, candidate in election.candidates { votes[candidate.code] = votes_of(at) }
  votes
}

pub data SheetView is Json { votes: Map<Text, Int>, invalid: Int, cast: Int }

pub fn SheetView.of(election: Election, sheet: Sheet) -> SheetView {
  SheetView {
    votes: by_candidate(election, at => sheet.votes[at]),
    invalid: sheet.invalid,
    cast: sheet.cast,
  }
}

pub data Breakdown is Json { accepted: Int, outstanding: Int, annulled: Int }

pub data TotalView is Json {
  votes: Map<Text, Int>,
  invalid: Int,
  stations: Breakdown,
  registered: Breakdown,
}

pub fn TotalView.of(election: Election, tally: Tally) -> TotalView {
  TotalView {
    votes: by_candidate(election, at => tally.votes_for(at)),
    invalid: tally.invalid,
    stations: Breakdown {
      accepted: tally.accepted_stations,
      outstanding: tally.outstanding_stations,
      annulled: tally.annulled_stations,
    },
    registered: Breakdown {
      accepted: tally.accepted_voters,
      outstanding: tally.outstanding_voters,
      annulled: tally.annulled_voters,
    },
  }
}

pub type Outcome = undecided | won | no_winner
pub data VerdictView is Json { status: Outcome, winner: Text? = none }

pub fn VerdictView.of(election: Election, verdict: Verdict) -> VerdictView {
  match verdict {
    :undecided => VerdictView { status: :undecided }
    :winner(at) => VerdictView { status: :won, winner: election.candidates[at].code }
    :no_winner => VerdictView { status: :no_winner }
  }
}
