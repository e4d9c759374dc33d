// The routes by which an administrator prepares the count.
import server/http { Request, Response }
import server/verbs { Verbs }
import ./access { Administrator }
import ./election { Election }
import ./state { database }

pub fn add_routes(edit router: http.Router<Text>) {
  router.with(http.Options { max_body: 1 << 20 }, group => {
    // allow(mass-assignment): The administrator is meant to set all of an Election.
    group.write("PUT /election", set_election)
  })
}

fn set_election(caller: Administrator, request: Request, election: Election) -> Response {
  database.write(request, caller, (state, _) => {
    state.set_election(election)
    http.json_of(200, election)
  })
}
