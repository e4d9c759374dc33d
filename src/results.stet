// What anyone may read about the election.
import error
import json { Json }
import server/http { Anyone, Request }
import server/verbs { Verbs }
import ./election { Code, Election }
import ./ledger
import ./race { Finish, Prospect, Race }
import ./state { database, Publication, State }
import ./stations { PageSize, Paging }
import ./tally { Area, Tally }
import ./views { SheetView, TotalView, VerdictView }

pub fn add_routes(edit router: http.Router<Text>) {
  router.read("GET /election", show_election)
  router.read("GET /results", show_results)
  router.read("GET /publications", list_publications)
  router.read("GET /regions/:region", show_region)
  router.read("GET /regions/:region/districts/:district", show_district)
}

fn show_election(_: Anyone, request: Request) -> Election {
  database.read(request, state => error.found(state.election()))
}

// `at` is a publication's number. It's the latest if it's left out.
data When is http.Query { at: Int? }

fn When.publication(self, state: State) -> (Int, Publication) {
  number = @at else state.latest()
  (
    number,
    state.publications.get(number) else fail error.not_found("There's no such publication yet."),
  )
}

data CandidateView is Json { code: Text, name: Text, can_win: Bool, best: Finish, worst: Finish }
data AreaView is Json { code: Text, total: TotalView }

data Results is Json {
  publication: Int,
  published_at: Moment,
  verdict: VerdictView,
  total: TotalView,
  candidates: List<CandidateView>,
  regions: List<AreaView>,
}

fn show_results(_: Anyone, request: Request, when: When) -> Results {
  database.read(request, state => Results.of(state, when))
}

fn Results.of(state: State, when: When) -> Results {
  spec asked = when.at else state.latest()
  claim succeeds == (state.publications.has(asked) and state.election() is not none)
  claim if succeeds
      and state.election() is some(election)
      and state.publications.get(asked) is some(row) {
    result.publication == asked
      and result.published_at == row.at
      and result.verdict.shows(election, row.verdict)
      and result.total.shows(election, state.total_at(:nation, asked))
      and result.shows_race(election, state.race_at(election, asked))
      and result.shows_prospects(election, state.race_at(election, asked).prospects())
  }

  (number, publication) = when.publication(state)
  election = error.found(state.election())
  race = state.race_at(election, number)
  prospects = race.prospects()
  Results {
    publication: number,
    published_at: publication.at,
    verdict: VerdictView.of(election, publication.verdict),
    total: TotalView.of(election, state.total_at(:nation, number)),
    candidates: List.filled_by(prospects.size, at => CandidateView {
      code: election.candidates[at].code,
      name: election.candidates[at].name,
      can_win: prospects[at].can_win,
      best: prospects[at].best,
      worst: prospects[at].worst,
    }),
    regions: List.filled_by(race.regions.size, at => AreaView {
      code: election.regions[at],
      total: TotalView.of(election, race.regions[at]),
    }),
  }
}

spec fn Results.shows_race(self, election: Election, race: Race) -> Bool {
  @regions.size == election.regions.size == race.regions.size and every at, view in @regions {
    view.code == election.regions[at] and view.total.shows(election, race.regions[at])
  }
}

spec fn Results.shows_prospects(self, election: Election, prospects: [Prospect]) -> Bool {
  @candidates.size == election.candidates.size == prospects.size and every at, view in @candidates {
    view.code == election.candidates[at].code
      and view.name == election.candidates[at].name
      and prospects[at] == Prospect { best: view.best, worst: view.worst, can_win: view.can_win }
  }
}

fn total_of(state: State, election: Election, area: Area, number: Int) -> TotalView {
  claim succeeds == state.ledger.has(area)
  claim if succeeds { result.shows(election, state.total_at(area, number)) }

  if not state.ledger.has(area) { fail error.not_found() }
  TotalView.of(election, state.total_at(area, number))
}

data RegionResults is Json {
  publication: Int,
  total: TotalView,
  districts: List<AreaView>,
  next: Text?,
}

fn show_region(
  _: Anyone,
  request: Request,
  region: Code,
  when: When,
  paging: Paging,
) -> RegionResults {
  database.read(request, state => {
    (number, _) = when.publication(state)
    election = error.found(state.election())
    total = total_of(state, election, :region(region), number)
    districts = state.ledger.totals.all().under(region).after(ledger.key_of(:region(region)))
    page = districts.page(paging.from, paging.limit, ((_, code), _) => {
      district = Code.of(code) else panic("a district's key has its code")
      AreaView { code, total: total_of(state, election, :district(region, district), number) }
    })

    RegionResults { publication: number, total, districts: page.items, next: page.next }
  })
}

data DistrictResults is Json { publication: Int, total: TotalView }

fn show_district(
  _: Anyone,
  request: Request,
  region: Code,
  district: Code,
  when: When,
) -> DistrictResults {
  database.read(request, state => {
    (number, _) = when.publication(state)
    total = total_of(state, error.found(state.election()), :district(region, district), number)
    DistrictResults { publication: number, total }
  })
}

type Event = opened | accepted | recount | annulment

// It has enough for an observer to add up any earlier total for themselves.
data PublicationView is Json {
  publication: Int,
  published_at: Moment,
  event: Event,
  station: Text? = none,
  sheet: SheetView? = none,
  reason: Text? = none,
  verdict: VerdictView,
  total: TotalView,
}

fn PublicationView.of(
  election: Election,
  number: Int,
  publication: Publication,
  total: Tally,
) -> PublicationView {
  claim result.publication == number and result.published_at == publication.at
  claim result.verdict.shows(election, publication.verdict) and result.total.shows(election, total)
  claim match result.event {
    :opened => publication.cause is :opening and result.station is none
    :accepted => publication.cause is :fact(code, :entry(sheet))
      and result.station == code
      and result.sheet is some(shown)
      and shown.shows(election, sheet)
    :recount => publication.cause is :fact(code, :recount(reason))
      and result.station == code
      and result.reason == reason
    :annulment => publication.cause is :fact(code, :annulment(reason))
      and result.station == code
      and result.reason == reason
  }

  view = PublicationView {
    publication: number,
    published_at: publication.at,
    event: :opened,
    verdict: VerdictView.of(election, publication.verdict),
    total: TotalView.of(election, total),
  }

  :fact(station, act) = publication.cause else return view
  match act {
    :entry(sheet) => PublicationView {
      ..view,
      event: :accepted,
      station,
      sheet: SheetView.of(election, sheet),
    }
    :recount(reason) => PublicationView { ..view, event: :recount, station, reason }
    :annulment(reason) => PublicationView { ..view, event: :annulment, station, reason }
    :set_aside_of(_) | :set_aside =>
      panic("setting an entry aside changes no total, so it isn't published")
  }
}

// An observer follows the count by passing the last number that they've seen as `after`.
data Since is http.Query { after: Size = 0, limit: PageSize = 100 }
data PublicationPage is Json { publications: List<PublicationView>, latest: Int }

fn list_publications(_: Anyone, request: Request, since: Since) -> PublicationPage {
  database.read(request, state => {
    election = error.found(state.election())
    rows = state.publications.all().after(Int(since.after)).limit(since.limit)
    publications = rows.map(
      row => PublicationView.of(
        election,
        row.key(),
        row.value(),
        state.total_at(:nation, row.key()),
      )
    )
    PublicationPage { publications, latest: state.latest() }
  })
}
