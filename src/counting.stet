// The routes by which the results center's workers post facts about a station.
import error
import json { Json }
import server/http { Created, Reply, Request, Response }
import server/saved_state { Tx }
import server/verbs { Verbs }
import ./access { Clerk, Supervisor }
import ./accounts
import ./election { Code, Election }
import ./state { database, State }
import ./station { Act, Fact, Figure, Reason, Sheet, Station }
import ./stations { Paging, StationView }
import ./views { SheetView }

pub fn add_routes(edit router: http.Router<Text>) {
  router.write("POST /stations/:code/entries", enter_sheet)
  router.write("POST /stations/:code/recounts", order_recount)
  router.write("POST /stations/:code/annulments", annul)
  router.write("GET /stations/:code/facts", list_facts)  // It records who saw an entry.
}

data NewEntry is Json { round: Size, votes: Map<Text, Figure>, invalid: Figure, cast: Figure }

// A sheet with bad arithmetic isn't refused here. The clerk may have copied it faithfully, and it's
// held once another entry agrees with it.
fn enter_sheet(clerk: Clerk, request: Request, code: Code, new: NewEntry) -> Response {
  database.write(request, clerk.caller, (state, tx) => {
    access.check_is_still_clerk(tx)
    sheet = new.sheet(state.election_being_counted())
    station = error.found(state.ledger.stations.get(code))
    check_earlier_clerks(station, new.round, tx)
    check_is_blind(state, code, station, new.round, tx)
    post(edit state, tx, code, new.round, :entry(sheet))
  })
}

// An entry may still be waiting though its clerk is disabled, if the disabling is under way, was
// cut short, or was from before set-asides (older_data.stet). Only an administrator can set it
// aside, since that's a fact in their name.
fn check_earlier_clerks(station: Station, round: Size, tx: Tx) {
  is_blocked = station.any_waiting_clerk(clerk => access.is_disabled(tx, clerk))
  if round == station.round and is_blocked {
    fail error.conflict(
      "The first entry's clerk is disabled. An administrator has to disable them again.",
      code: "first_clerk_disabled",
    )
  }
}

// The clerk may have read this station's facts as a supervisor. The other bars are left to
// `Station.after`, which has a refusal for each.
fn check_is_blind(state: State, code: Code, station: Station, round: Size, tx: Tx) {
  if state.bar_on(tx.user_id, code, station, round) == :figures_seen {
    fail error.conflict(
      "You may have seen this sheet's entries as a supervisor, so another clerk has to enter it.",
      code: "figures_seen",
    )
  }
}

// A candidate who was left out doesn't get 0, since that's more likely to be a slip.
fn NewEntry.sheet(self, election: Election) -> Sheet {
  claim succeeds
    == (@votes.size == election.candidates.size
      and every candidate in election.candidates { @votes.has(candidate.code) })
  claim if succeeds {
    result.invalid == @invalid
      and result.cast == @cast
      and result.votes.size == election.candidates.size
      and every at, candidate in election.candidates {
        @votes.get(candidate.code) == result.votes[at]
      }
  }

  votes = election.candidates.filter_map(candidate => @votes.get(candidate.code))
  error.check(
    votes.size == election.candidates.size and votes.size == @votes.size,
    "The votes must name every candidate, and nobody else.",
    code: "wrong_candidates",
  )

  Sheet { votes, invalid: @invalid, cast: @cast }
}

data Order is Json { round: Size, reason: Reason }

fn order_recount(supervisor: Supervisor, request: Request, code: Code, order: Order) -> Response {
  database.write(request, supervisor.caller, (state, tx) => {
    post(edit state, tx, code, order.round, :recount(order.reason))
  })
}

fn annul(supervisor: Supervisor, request: Request, code: Code, order: Order) -> Response {
  database.write(request, supervisor.caller, (state, tx) => {
    post(edit state, tx, code, order.round, :annulment(order.reason))
  })
}

fn post(edit state: State, tx: Tx, code: Code, round: Size, take act: Act) -> Response {
  station = state.post(code, Fact { by: tx.user_id, at: tx.now, round, act })
  Created(StationView.of(state.election_being_counted(), code, station)).respond()
}

type FactKind = entry | recount | annulment | set_aside

data FactView is Json {
  kind: FactKind,
  by: Text,
  at: Moment,
  round: Int,
  sheet: SheetView? = none,
  reason: Text? = none,
  clerk: Text? = none,
}

data FactPage is Json { facts: List<FactView>, next: Text? }

// Only this route and a supervisor's holds show figures that haven't been accepted. A held station
// takes no more entries in its round, so only this one can show an entry that could be copied.
fn list_facts(supervisor: Supervisor, request: Request, code: Code, paging: Paging) -> FactPage {
  (election, page, looks) = database.read(request, state => {
    if not state.ledger.stations.has(code) { fail error.not_found() }
    facts = state.facts.all().under(code).page(paging.from, paging.limit, ((_, position), fact) => {
      state.upgraded_fact(code, position, fact)
    })

    looks = state.new_looks(supervisor.caller.id, code, facts.items)
    (error.found(state.election()), facts, looks)
  })

  // This fails if the caller has been moved to clerk meanwhile, and then they're shown nothing.
  if not looks.is_empty() {
    database.change(supervisor.caller, (state, tx) => {
      tx.allow_when_full()
      state.record_looks(looks)
    })
  }

  FactPage { facts: page.items.map(fact => FactView.of(election, fact)), next: page.next }
}

fn FactView.of(election: Election, fact: Fact) -> FactView {
  claim result.at == fact.at and result.round == fact.round
  claim match result.kind {
    :entry =>
      fact.act is :entry(sheet) and result.sheet is some(shown) and shown.shows(election, sheet)
    :recount => fact.act is :recount(reason) and result.reason == reason
    :annulment => fact.act is :annulment(reason) and result.reason == reason
    :set_aside => fact.act is :set_aside_of(_) and result.sheet is none and result.reason is none
  }

  view = FactView { kind: :entry, by: accounts.name_of(fact.by), at: fact.at, round: fact.round }
  match fact.act {
    :entry(sheet) => FactView { ..view, sheet: SheetView.of(election, sheet) }
    :recount(reason) => FactView { ..view, kind: :recount, reason }
    :annulment(reason) => FactView { ..view, kind: :annulment, reason }
    :set_aside_of(clerk) => FactView { ..view, kind: :set_aside, clerk: accounts.name_of(clerk) }
    :set_aside => panic("`State.upgraded_fact` has given it a clerk")
  }
}
