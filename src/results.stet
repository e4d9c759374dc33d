// What anyone may read about the election.
import error
import json { Json }
import server/http { Anyone, Request }
import server/verbs { Verbs }
import ./election { Code, Election }
import ./ledger
import ./race { Finish }
import ./state { database, State }
import ./stations { Paging }
import ./tally { Area }
import ./views { TotalView, VerdictView }

pub fn add_routes(edit router: http.Router<Text>) {
  router.read("GET /election", show_election)
  router.read("GET /results", show_results)
  router.read("GET /regions/:region", show_region)
  router.read("GET /regions/:region/districts/:district", show_district)
}

fn show_election(_: Anyone, request: Request) -> Election {
  database.read(request, state => error.found(state.election()))
}

// Returns the number of the latest publication. There are no totals to show before the first.
fn published(state: State) -> Int {
  if not state.is_open() { fail error.not_found("Nothing has been published yet.") }
  state.latest()
}

data CandidateView is Json { code: Text, name: Text, can_win: Bool, best: Finish, worst: Finish }
data AreaView is Json { code: Text, total: TotalView }

data Results is Json {
  publication: Int,
  published_at: Moment,
  verdict: VerdictView,
  total: TotalView,
  candidates: List<CandidateView>,
  regions: List<AreaView>,
}

fn show_results(_: Anyone, request: Request) -> Results {
  database.read(request, state => {
    number = published(state)
    publication = error.found(state.publications.get(number))
    election = error.found(state.election())
    race = state.race(election)

    var candidates = List<CandidateView>(), regions = List<AreaView>()
    for at, prospect in race.prospects() {
      candidate = election.candidates[at]
      candidates.push(CandidateView {
        code: candidate.code,
        name: candidate.name,
        can_win: prospect.can_win,
        best: prospect.best,
        worst: prospect.worst,
      })
    }

    for at, total in race.regions {
      regions.push(AreaView { code: election.regions[at], total: TotalView.of(election, total) })
    }

    Results {
      publication: number,
      published_at: publication.at,
      verdict: VerdictView.of(election, publication.verdict),
      total: TotalView.of(election, state.ledger.total(:nation)),
      candidates,
      regions,
    }
  })
}

fn total_of(state: State, election: Election, area: Area) -> TotalView {
  if not state.ledger.has(area) { fail error.not_found() }
  TotalView.of(election, state.ledger.total(area))
}

data RegionResults is Json {
  publication: Int,
  total: TotalView,
  districts: List<AreaView>,
  next: Text?,
}

fn show_region(_: Anyone, request: Request, region: Code, paging: Paging) -> RegionResults {
  database.read(request, state => {
    number = published(state)
    election = error.found(state.election())
    total = total_of(state, election, :region(region))
    districts = state.ledger.totals.all().under(region).after(ledger.key_of(:region(region)))
    page = districts.page(paging.from, paging.limit, ((_, code), _) => {
      district = Code.of(code) else panic("a district's key has its code")
      AreaView { code, total: total_of(state, election, :district(region, district)) }
    })

    RegionResults { publication: number, total, districts: page.items, next: page.next }
  })
}

data DistrictResults is Json { publication: Int, total: TotalView }

fn show_district(_: Anyone, request: Request, region: Code, district: Code) -> DistrictResults {
  database.read(request, state => {
    number = published(state)
    total = total_of(state, error.found(state.election()), :district(region, district))
    DistrictResults { publication: number, total }
  })
}
