// The rules that every change to the stored data follows.
part of state

pub State is saved_state.Stored {
  keeps_members = true

  // This runs after every change, whichever route made it. If a rule is broken, nothing is saved.
  // A `keeps_rule` is also proved for every route, and a `guard_rule` is only checked.
  fn rules(before: State, after: State, edit tx: Tx) {
    setup_rules(before, after, edit tx)
    fact_rules(before, after, edit tx)
    clerk_rules(before, after, edit tx)
    look_rules(before, after, edit tx)
    publication_rules(before, after, edit tx)
    move_rules(before, after, edit tx)

    // A new State has each of these four properties, so every saved one does.
    if not tx.skips_proof {
      proved require if before.ledger.is_exact() { after.ledger.is_exact() }
      proved require if before.has_recorded_entries() { after.has_recorded_entries() }
      proved require if before.has_sound_history() { after.has_sound_history() }
      proved require if before.has_current_verdict() { after.has_current_verdict() }

      // history.stet and verdicts.stet prove what these mean for observers.
      proved require if before.has_sound_history() and before.is_open() { after.extends(before) }
      proved require if before.is_open() and after.adds_no_orders(before) {
        after.ledger.continues(before.ledger)
      }
    }
  }
}

// ## The setup

inline fn setup_rules(before: State, after: State, edit tx: Tx) {
  stations = after.ledger.stations
  is_same_setup = after.elections.all_changes(before.elections, (_, _, _) => false)
    and stations.all_changes(before.ledger.stations, (_, was, now) => is_same_place(was, now))
  is_opening = after.is_open() and not before.is_open()
  tx.guard_rule(
    "only an administrator sets up the election",
    (is_same_setup and not is_opening) or tx.role == Role.administrator.rank,
  )

  kept_setup_fixed = tx.keeps_rule(
    "the setup is fixed once the count is open",
    is_same_setup or not before.is_open(),
  )
  proved require kept_setup_fixed

  starts_blank = stations.all_changes(before.ledger.stations, (_, _, now) => {
    now is none or (now is some(station) and station.round == 1 and station.stage is :awaiting)
  })

  kept_starts_blank =
    tx.keeps_rule("a station is registered without a sheet", starts_blank or before.is_open())
  proved require kept_starts_blank
}

// Whether a change leaves a station on the register just as it was.
fn is_same_place(was: Station?, now: Station?) -> Bool {
  was is some(a)
    and now is some(b)
    and a.region == b.region
    and a.district == b.district
    and a.registered == b.registered
}

// ## Facts

// Every other writer waits for a change, and the store gives up on one that takes too long.
pub const max_facts_in_a_change = 500

inline fn fact_rules(before: State, after: State, edit tx: Tx) {
  facts = after.facts
  kept_small = tx.keeps_rule(
    "one change only posts a few facts",
    facts.size() - before.facts.size() <= max_facts_in_a_change,
  )
  proved require kept_small

  kept_facts_fixed =
    tx.keeps_rule("a fact never changes", facts.all_old_rows(before.facts, _ => false))
  proved require kept_facts_fixed

  is_by_author = facts.all_new_values(
    before.facts,
    fact => fact,
    fact => fact.by == tx.user_id and access.may_post(tx.role, fact.act),
  )
  tx.guard_rule("a fact is posted in its author's name, and suits their role", is_by_author)

  // A figure that belonged to nobody would be shown nowhere, but would lower everyone's share.
  fits_candidates =
    facts.all_new_values(before.facts, fact => fact.act, act => fits(act, after.election()))
  kept_fits_candidates = tx.keeps_rule("a sheet has one figure for each candidate", fits_candidates)
  proved require kept_fits_candidates

  follows_facts = after.ledger.stations.all_changes(before.ledger.stations, (code, was, now) => {
    facts.get((code, before.facts.count_under(code) + 1)) is some(fact) and leads_to(was, fact, now)
  })

  kept_follows_facts =
    tx.keeps_rule("a station only changes by a new fact", follows_facts or not before.is_open())
  proved require kept_follows_facts

  takes_effect = facts.all_changes(before.facts, ((code, position), _, now) => {
    before.is_open()
      and position == before.facts.count_under(code) + 1
      and now is some(fact)
      and leads_to(before.ledger.stations.get(code), fact, after.ledger.stations.get(code))
  })

  kept_takes_effect =
    tx.keeps_rule("a fact is added after its station's last, and takes effect", takes_effect)
  proved require kept_takes_effect
}

fn fits(act: Act, election: Election?) -> Bool {
  :entry(sheet) = act else return true
  election is some(contest) and sheet.votes.size == contest.candidates.size
}

fn leads_to(was: Station?, fact: Fact, now: Station?) -> Bool {
  station = was else return false
  (station.after(fact) catch _ { return false }) == now
}

// ## Disabled clerks

// This is about waiting entries. server/members refuses any change that a disabled account makes.
inline fn clerk_rules(before: State, after: State, edit tx: Tx) {
  needs_working_clerk = after.ledger.stations.all_changes(before.ledger.stations, (_, was, now) => {
    not (was is some(station)
      and now?.stage is some(:accepted(_, _) | :disputed(_, _) | :held(_))
      and has_disabled_clerk(station, tx))
  })

  kept_needs_working_clerk = tx.keeps_rule(
    "a disabled clerk's entry gets no sheet counted, disputed or held",
    needs_working_clerk,
  )
  proved require kept_needs_working_clerk
}

fn has_disabled_clerk(station: Station, tx: Tx) -> Bool {
  (station.stage is :entered_once(first) | :disputed(first, _)
      and access.is_disabled(tx, first.clerk))
    or (station.stage is :disputed(_, second) and access.is_disabled(tx, second.clerk))
}

// ## Blind entry

inline fn look_rules(before: State, after: State, edit tx: Tx) {
  kept_looks = tx.keeps_rule(
    "a look is never forgotten",
    after.looks.all_changes(before.looks, (_, _, now) => now is not none)
      and after.earlier_supervisors.all_changes(
        before.earlier_supervisors,
        (_, _, now) => now is not none,
      ),
  )
  proved require kept_looks

  is_blind = after.facts.all_changes(before.facts, ((code, _), _, now) => {
    not (now is some(fact)
      and fact.act is :entry(_)
      and before.ledger.stations.get(code) is some(station)
      and before.has_shown_entry(fact.by, code, station))
  })

  kept_blind =
    tx.keeps_rule("nobody enters a station in a round whose entry they were shown", is_blind)
  proved require kept_blind
}

// ## Publications

inline fn publication_rules(before: State, after: State, edit tx: Tx) {
  State { ledger, publications, superseded, .. } = after

  is_published = ledger.totals.all_changes(before.ledger.totals, ((region, district), was, _) => {
    after.latest() == before.latest() + 1
      and superseded.get((region, district, after.latest())) == was
  })

  tx.guard_rule(
    "every change to a total is published, and the old one is kept",
    is_published or not before.is_open(),
  )

  is_history_fixed = publications.all_old_rows(before.publications, _ => false)
    and superseded.all_changes(
      before.superseded,
      ((_, _, number), _, _) => number > before.latest(),
    )
  kept_history_fixed = tx.keeps_rule("a publication never changes", is_history_fixed)
  proved require kept_history_fixed

  // Any other row would show up in the earlier publications of its area.
  was_replaced = superseded.all_changes(before.superseded, ((region, district, number), _, now) => {
    number == after.latest() and now == (before.ledger.totals.get((region, district)) else Tally {})
  })

  kept_was_replaced = tx.keeps_rule(
    "only the total that a publication replaces is kept as an earlier one",
    was_replaced,
  )
  proved require kept_was_replaced

  is_next =
    publications.all_changes(before.publications, (number, _, _) => number == before.latest() + 1)
  kept_is_next = tx.keeps_rule("publications are numbered in order", is_next)
  proved require kept_is_next

  tx.guard_rule(
    "a verdict follows from all of the stations",
    publications.all_new_values(
      before.publications,
      row => row.verdict,
      verdict => after.supports(verdict),
    ),
  )

  has_cause = publications.all_new_values(
    before.publications,
    row => row.cause,
    cause => is_cause(cause, before, after),
  )
  kept_has_cause = tx.keeps_rule(
    "a publication names its cause, and shows no sheet that wasn't accepted",
    has_cause,
  )
  proved require kept_has_cause
}

fn is_cause(cause: Cause, before: State, after: State) -> Bool {
  :fact(code, act) = cause else return not before.is_open()
  fact = after.facts.get((code, before.facts.count_under(code) + 1)) else return false
  station = after.ledger.stations.get(code) else return false
  fact.act == act and match act {
    :entry(sheet) => station.stage is :accepted(first, _) and first.sheet == sheet
    :recount(_) | :annulment(_) => true
    :set_aside_of(_) | :set_aside => false
  }
}

// This works the verdict out a second time, from the stored rows. It mustn't call `State.race` or
// race.stet, or a slip there would pass the rule.
fn State.supports(self, verdict: Verdict) -> Bool {
  election = @election() else return false
  nation = @ledger.totals.get(("", "")) else return false
  regions = election.regions.filter_map(region => @ledger.totals.get((region, "")))
  covered =
    regions.sum(it => Int(it.accepted_stations) + it.outstanding_stations + it.annulled_stations)
  if covered != @ledger.stations.size() { return false }

  hurdles = regions.map(region => votes_needed(election, region))
  chances = List.filled_by(election.candidates.size, candidate => {
    chance_of(election, nation, regions, hurdles, candidate)
  })

  match verdict {
    :winner(candidate) => chances.get(candidate) == :certain
    :no_winner => chances.all(chance => chance is :impossible)
    :undecided => chances.has(:possible)
  }
}

// The fewest votes that make the minimum share, if all of the region's outstanding voters vote.
fn votes_needed(election: Election, region: Tally) -> Int {
  valid = region.votes.sum(votes => Int(votes)) + region.outstanding_voters
  max((valid * election.rule.min_share_basis_points).ceil_div(10_000), 1)
}

type Chance = certain | possible | impossible

// `hurdles` has each region's `votes_needed`.
fn chance_of(
  election: Election,
  nation: Tally,
  regions: [Tally],
  hurdles: [Int],
  candidate: Size,
) -> Chance {
  var best_rival = 0
  for rival, votes in nation.votes {
    if rival != candidate { best_rival = max(best_rival, votes) }
  }

  lead = (nation.votes.get(candidate) else 0) - best_rival
  if lead + nation.outstanding_voters <= 0 { return :impossible }

  var safe = 0, in_reach = 0
  for at, region in regions {
    shortfall = hurdles[at] - (region.votes.get(candidate) else 0)
    if shortfall <= 0 { safe += 1 }
    if shortfall <= region.outstanding_voters { in_reach += 1 }
  }

  if in_reach < election.rule.min_regions { return :impossible }
  if lead > nation.outstanding_voters and safe >= election.rule.min_regions {
    :certain
  } else {
    :possible
  }
}

// ## Moves

fn move_rules(before: State, after: State, edit tx: Tx) {
  if tx.members.new_roles().is_empty() { return }
  is_same_count = after.ledger.stations.all_changes(before.ledger.stations, (_, _, _) => false)
    and after.ledger.totals.all_changes(before.ledger.totals, (_, _, _) => false)
    and after.facts.all_changes(before.facts, (_, _, _) => false)
    and after.publications.all_changes(before.publications, (_, _, _) => false)
  tx.guard_rule("a move changes no station, fact, total or publication", is_same_count)

  is_for_workers = tx.members.new_roles().all(new => new.role != Role.administrator.rank)
  tx.guard_rule("no move makes an administrator", is_for_workers)
}
