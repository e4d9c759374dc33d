// The routes that show each worker what's waiting for them. They put the stations with the most
// voters first, since those can bring a verdict soonest.
import error
import format
import json { Json }
import system
import server/http { Request }
import server/verbs { Verbs }
import ./access { Clerk, Supervisor }
import ./accounts
import ./election { Election }
import ./ledger { Worklist }
import ./state { database }
import ./station { Entry, Figure, Sheet, Station }
import ./stations { Paging, StationPage, StationView }
import ./views { SheetView }

pub fn add_routes(edit router: http.Router<Text>) {
  router.read("GET /holds", list_holds)

  // A page steps over the stations that the caller has entered or seen, which may be all of them.
  router.with(http.Options { cpu: 1s }, group => group.read("GET /queue", list_queue))
}

table QueueStatus | list: Worklist {
  entered_once    | :entered_once
  disputed        | :disputed
}

data QueueFilter { status: QueueStatus? }
QueueFilter is http.Query { null_is_none = false }

// None of the caller's entries has been set aside, or they'd be disabled.
fn list_queue(clerk: Clerk, request: Request, filter: QueueFilter, paging: Paging) -> StationPage {
  id = clerk.caller.id
  database.read(request, state => {
    election = error.found(state.election())
    rows = state.ledger.worklist(filter.status?.list else :queue)
    page = rows.page(paging.from, paging.limit, (code, station) => {
      is_barred = state.bar_on(id, code, station, station.round) is not none
      if is_barred { none } else { StationView.of(election, code, station) }
    })

    StationPage { stations: page.items, next: page.next }
  })
}

data EntryView is Json { by: Text, sheet: SheetView }

data HoldView is Json {
  station: format.Flat<StationView>,
  entries: List<EntryView>,
  differences: List<Text>,
}

data HoldPage is Json { stations: List<HoldView>, next: Text? }

fn list_holds(_: Supervisor, request: Request, paging: Paging) -> HoldPage {
  (election, page) = database.read(request, state => {
    rows = state.ledger.worklist(:held)
    holds = rows.page(
      paging.from,
      paging.limit,
      (code, station) => (code, station, state.standing_entries(code, station.round)),
      max_bytes: system.no_limit,  // A hold has three sheets at most.
    )

    (error.found(state.election()), holds)
  })

  HoldPage {
    stations: page.items.map(
      ((code, station, entries)) => HoldView.of(election, code, station, entries)
    ),
    next: page.next,
  }
}

fn HoldView.of(election: Election, code: Str, station: Station, entries: [Entry]) -> HoldView {
  HoldView {
    station: format.Flat(StationView.of(election, code, station)),
    entries: entries.map(entry => EntryView {
      by: accounts.name_of(entry.clerk),
      sheet: SheetView.of(election, entry.sheet),
    }),
    differences: differences(election, entries),
  }
}

// Names the figures that aren't the same in all of these entries.
fn differences(election: Election, entries: [Entry]) -> List<Text> {
  var names = List<Text>()
  for at, candidate in election.candidates {
    if varies(entries, sheet => sheet.votes[at]) { names.push("votes.{candidate.code}") }
  }

  if varies(entries, sheet => sheet.invalid) { names.push("invalid") }
  if varies(entries, sheet => sheet.cast) { names.push("cast") }
  names
}

fn varies(entries: [Entry], figure: fn(Sheet) -> Figure) -> Bool {
  entries.any(entry => figure(entry.sheet) != figure(entries[0].sheet))
}
