// The routes by which an administrator prepares the count.
import json { Json }
import server/http { Request, Response }
import server/verbs { Verbs }
import ./access { Administrator }
import ./election { Code, Election }
import ./state { database }
import ./station { Registered }

pub fn add_routes(edit router: http.Router<Text>) {
  router.with(http.Options { max_body: 1 << 20 }, group => {
    // allow(mass-assignment): The administrator is meant to set all of an Election.
    group.write("PUT /election", set_election)
    group.write("PUT /regions/:region/districts/:district", set_district)
  })

  router.write("DELETE /regions/:region/districts/:district", remove_district)
  router.write("POST /election/open", open_count)
}

fn set_election(caller: Administrator, request: Request, election: Election) -> Response {
  database.write(request, caller, (state, _) => {
    state.set_election(election)
    http.json_of(200, election)
  })
}

data NewStation is Json { code: Code, registered: Registered }
type NewStations = List<NewStation> where 1 <= it.size <= 5_000, "must be 1 to 5,000 stations"
data NewDistrict is Json { stations: NewStations }

fn set_district(
  caller: Administrator,
  request: Request,
  region: Code,
  district: Code,
  new: NewDistrict,
) -> Response {
  stations = new.stations.map(station => (station.code, station.registered))
  database.write(request, caller, (state, _) => {
    state.set_district(region, district, stations)
    http.empty(204)
  })
}

fn remove_district(
  caller: Administrator,
  request: Request,
  region: Code,
  district: Code,
) -> Response {
  database.write(request, caller, (state, _) => {
    state.set_district(region, district, [])
    http.empty(204)
  })
}

fn open_count(caller: Administrator, request: Request) -> Response {
  database.write(request, caller, (state, tx) => {
    state.open_count(tx.now)
    http.empty(204)
  })
}
