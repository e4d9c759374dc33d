// What anyone may read about the election.
import error
import server/http { Anyone, Request }
import server/verbs { Verbs }
import ./election { Election }
import ./state { database }

pub fn add_routes(edit router: http.Router<Text>) { router.read("GET /election", show_election) }

fn show_election(_: Anyone, request: Request) -> Election {
  database.read(request, state => error.found(state.election()))
}
