// The routes by which the results center's workers post facts about a station.
import error
import json { Json }
import server/http { Created, Reply, Request, Response }
import server/saved_state { Tx }
import server/verbs { Verbs }
import ./access { Clerk }
import ./election { Code, Election }
import ./state { database, State }
import ./station { Act, Fact, Figure, Sheet }
import ./stations { StationView }

pub fn add_routes(edit router: http.Router<Text>) {
  router.write("POST /stations/:code/entries", enter_sheet)
}

data NewEntry is Json { round: Size, votes: Map<Text, Figure>, invalid: Figure, cast: Figure }

// A sheet with bad arithmetic isn't refused here. The clerk may have copied it faithfully, and it's
// held once the second entry is in.
fn enter_sheet(clerk: Clerk, request: Request, code: Code, new: NewEntry) -> Response {
  database.write(request, clerk.caller, (state, tx) => {
    sheet = new.sheet(state.open_election())
    post(edit state, tx, code, new.round, :entry(sheet))
  })
}

// A candidate who was left out doesn't get 0, since that's more likely to be a slip.
fn NewEntry.sheet(self, election: Election) -> Sheet {
  votes = election.candidates.filter_map(candidate => @votes.get(candidate.code))
  error.check(
    votes.size == election.candidates.size and votes.size == @votes.size,
    "The votes must name every candidate, and nobody else.",
    code: "wrong_candidates",
  )

  Sheet { votes, invalid: @invalid, cast: @cast }
}

fn post(edit state: State, tx: Tx, code: Code, round: Size, take act: Act) -> Response {
  station = state.post(code, Fact { by: tx.user_id, at: tx.now, round, act })
  Created(StationView.of(state.open_election(), code, station)).respond()
}
