// The routes that show polling stations to anyone.
import error
import json { Json }
import server/http { Anyone, Request }
import server/verbs { Verbs }
import ./election { Code, Election }
import ./state { database }
import ./station { Doubt, Station, Status }
import ./views { SheetView }

pub fn add_routes(edit router: http.Router<Text>) {
  router.read("GET /stations", list)
  router.read("GET /stations/:code", show)
  router.read("GET /regions/:region/districts/:district/stations", list_in_district)
}

// It only has the figures of an accepted sheet, so that no clerk can copy another's entry.
pub data StationView is Json {
  code: Text,
  region: Text,
  district: Text,
  registered: Int,
  round: Int,
  status: Status,
  doubt: Doubt?,
  sheet: SheetView?,
}

pub fn StationView.of(election: Election, code: Str, station: Station) -> StationView {
  claim result.code == code
    and result.region == station.region
    and result.district == station.district
    and result.registered == station.registered
    and result.round == station.round
  claim match station.stage {
    :awaiting => result.status is :awaiting and result.doubt is none
    :entered_once(_) => result.status is :entered_once and result.doubt is none
    :disputed(_, _) => result.status is :disputed and result.doubt is none
    :held(doubt) => result.status is :held and result.doubt == doubt
    :accepted(_, _) => result.status is :accepted and result.doubt is none
    :annulled => result.status is :annulled and result.doubt is none
  }

  claim if station.stage is :accepted(entry, _) {
    result.sheet is some(shown) and shown.shows(election, entry.sheet)
  } else {
    result.sheet is none
  }

  StationView {
    code,
    region: station.region,
    district: station.district,
    registered: station.registered,
    round: station.round,
    status: station.status(),
    doubt: if station.stage is :held(doubt) { doubt } else { none },
    sheet: if station.stage is :accepted(entry, _) {
      SheetView.of(election, entry.sheet)
    } else {
      none
    },
  }
}

fn show(_: Anyone, request: Request, code: Str) -> StationView {
  database.read(request, state => {
    station = error.found(state.ledger.stations.get(code))
    StationView.of(error.found(state.election()), code, station)
  })
}

pub type PageSize = Int where 1 <= it <= 500

// `from` is the `next` of the page before.
pub data Paging is http.Query { from: Text = "", limit: PageSize = 100 }

data Filter is http.Query { status: Status? }
pub data StationPage is Json { stations: List<StationView>, next: Text? }

fn list(_: Anyone, request: Request, filter: Filter, paging: Paging) -> StationPage {
  database.read(request, state => {
    election = error.found(state.election())
    stations = state.ledger.stations
    page = match filter.status {
      some(status) => stations
        .all_with_key(it => it.status, status.name)
        .page(paging.from, paging.limit, (code, station) => StationView.of(election, code, station))
      none => stations.all()
        .page(paging.from, paging.limit, (code, station) => StationView.of(election, code, station))
    }

    StationPage { stations: page.items, next: page.next }
  })
}

fn list_in_district(
  _: Anyone,
  request: Request,
  region: Code,
  district: Code,
  paging: Paging,
) -> StationPage {
  database.read(request, state => {
    if not state.ledger.has(:district(region, district)) { fail error.not_found() }
    election = error.found(state.election())
    rows = state.ledger.stations.all_with_key(it => it.district, (region, district))
    page = rows.page(
      paging.from,
      paging.limit,
      (code, station) => StationView.of(election, code, station),
    )
    StationPage { stations: page.items, next: page.next }
  })
}
