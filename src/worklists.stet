// The routes that show each worker what's waiting for them. They put the stations with the most
// voters first, since those can bring a verdict soonest.
import error
import server/http { Request }
import server/verbs { Verbs }
import ./access { Clerk }
import ./state { database }
import ./stations { Paging, StationPage, StationView }

pub fn add_routes(edit router: http.Router<Text>) {
  // A page steps over the caller's own entries, and they may have entered every station.
  router.with(http.Options { cpu: 1s }, group => group.read("GET /queue", list_queue))
}

type QueueStatus = entered_once | disputed

data QueueFilter { status: QueueStatus? }
QueueFilter is http.Query { null_is_none = false }

// None of the caller's entries has been set aside, or they'd be disabled.
fn list_queue(clerk: Clerk, request: Request, filter: QueueFilter, paging: Paging) -> StationPage {
  id = clerk.caller.id
  database.read(request, state => {
    election = error.found(state.election())
    rows = state.ledger.stations.all_by(it => it.worklist).under(filter.status?.name else "queue")
    page = rows.page(paging.from, paging.limit, (code, station) => {
      if station.has_waiting_entry(id) { none } else { StationView.of(election, code, station) }
    })

    StationPage { stations: page.items, next: page.next }
  })
}
