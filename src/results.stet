// What anyone may read about the election.
import error
import json { Json }
import server/http { Anyone, Request }
import server/verbs { Verbs }
import ./election { Code, Election }
import ./ledger
import ./race { Finish }
import ./state { database, Publication, State }
import ./stations { PageSize, Paging }
import ./tally { Area, Tally }
import ./views { SheetView, TotalView, VerdictView }

pub fn add_routes(edit router: http.Router<Text>) {
  router.read("GET /election", show_election)
  router.read("GET /results", show_results)
  router.read("GET /publications", list_publications)
  router.read("GET /regions/:region", show_region)
  router.read("GET /regions/:region/districts/:district", show_district)
}

fn show_election(_: Anyone, request: Request) -> Election {
  database.read(request, state => error.found(state.election()))
}

// `at` is a publication's number. It's the latest if it's left out.
data When is http.Query { at: Int? }

fn When.publication(self, state: State) -> (Int, Publication) {
  number = @at else state.latest()
  (
    number,
    state.publications.get(number) else fail error.not_found("There's no such publication yet."),
  )
}

data CandidateView is Json { code: Text, name: Text, can_win: Bool, best: Finish, worst: Finish }
data AreaView is Json { code: Text, total: TotalView }

data Results is Json {
  publication: Int,
  published_at: Moment,
  verdict: VerdictView,
  total: TotalView,
  candidates: List<CandidateView>,
  regions: List<AreaView>,
}

fn show_results(_: Anyone, request: Request, when: When) -> Results {
  database.read(request, state => {
    (number, publication) = when.publication(state)
    election = error.found(state.election())
    race = state.race_at(election, number)

    var candidates = List<CandidateView>(), regions = List<AreaView>()
    for at, prospect in race.prospects() {
      candidate = election.candidates[at]
      candidates.push(CandidateView {
        code: candidate.code,
        name: candidate.name,
        can_win: prospect.can_win,
        best: prospect.best,
        worst: prospect.worst,
      })
    }

    for at, total in race.regions {
      regions.push(AreaView { code: election.regions[at], total: TotalView.of(election, total) })
    }

    Results {
      publication: number,
      published_at: publication.at,
      verdict: VerdictView.of(election, publication.verdict),
      total: TotalView.of(election, state.total_at(:nation, number)),
      candidates,
      regions,
    }
  })
}

fn total_of(state: State, election: Election, area: Area, number: Int) -> TotalView {
  if not state.ledger.has(area) { fail error.not_found() }
  TotalView.of(election, state.total_at(area, number))
}

data RegionResults is Json {
  publication: Int,
  total: TotalView,
  districts: List<AreaView>,
  next: Text?,
}

fn show_region(
  _: Anyone,
  request: Request,
  region: Code,
  when: When,
  paging: Paging,
) -> RegionResults {
  database.read(request, state => {
    (number, _) = when.publication(state)
    election = error.found(state.election())
    total = total_of(state, election, :region(region), number)
    districts = state.ledger.totals.all().under(region).after(ledger.key_of(:region(region)))
    page = districts.page(paging.from, paging.limit, ((_, code), _) => {
      district = Code.of(code) else panic("a district's key has its code")
      AreaView { code, total: total_of(state, election, :district(region, district), number) }
    })

    RegionResults { publication: number, total, districts: page.items, next: page.next }
  })
}

data DistrictResults is Json { publication: Int, total: TotalView }

fn show_district(
  _: Anyone,
  request: Request,
  region: Code,
  district: Code,
  when: When,
) -> DistrictResults {
  database.read(request, state => {
    (number, _) = when.publication(state)
    total = total_of(state, error.found(state.election()), :district(region, district), number)
    DistrictResults { publication: number, total }
  })
}

type Event = opened | accepted | recount | annulment

// It has enough for an observer to add up any earlier total for themselves.
data PublicationView is Json {
  publication: Int,
  published_at: Moment,
  event: Event,
  station: Text? = none,
  sheet: SheetView? = none,
  reason: Text? = none,
  verdict: VerdictView,
  total: TotalView,
}

fn PublicationView.of(
  election: Election,
  number: Int,
  publication: Publication,
  total: Tally,
) -> PublicationView {
  view = PublicationView {
    publication: number,
    published_at: publication.at,
    event: :opened,
    verdict: VerdictView.of(election, publication.verdict),
    total: TotalView.of(election, total),
  }

  :fact(station, act) = publication.cause else return view
  match act {
    :entry(sheet) => PublicationView {
      ..view,
      event: :accepted,
      station,
      sheet: SheetView.of(election, sheet),
    }
    :recount(reason) => PublicationView { ..view, event: :recount, station, reason }
    :annulment(reason) => PublicationView { ..view, event: :annulment, station, reason }
  }
}

// An observer follows the count by passing the last number that they've seen as `after`.
data Since is http.Query { after: Size = 0, limit: PageSize = 100 }
data PublicationPage is Json { publications: List<PublicationView>, latest: Int }

fn list_publications(_: Anyone, request: Request, since: Since) -> PublicationPage {
  database.read(request, state => {
    election = error.found(state.election())
    rows = state.publications.all().after(Int(since.after)).limit(since.limit)
    publications = rows.map(
      row => PublicationView.of(
        election,
        row.key(),
        row.value(),
        state.total_at(:nation, row.key()),
      )
    )
    PublicationPage { publications, latest: state.latest() }
  })
}
