// The stored data, and the changes that routes make to it. rules.stet says which may be saved.
part entries, history, looks, older_data, rules, setting_aside, verdicts

import error
import system
import server/rules
import server/saved_state { Tx }
import server/store
import ./access { Role }
import ./election { Code, Election }
import ./ledger { AreaKey, Ledger }
import ./race { Race, Verdict }
import ./station { Act, Entry, Fact, Refusal, Registered, Sheet, Station }
import ./tally { Area, Tally }

// A server counts one election. It's a row and not a field, since every change copies the fields.
const election_key = 0

// What was announced at one moment. Publications are numbered from 1, which opens the count.
pub data Publication { at: Moment, cause: Cause, verdict: Verdict }

// An entry only causes a publication if its sheet is accepted, so anyone may see this Act.
pub type Cause = opening | fact(Code, Act)

pub type State {
  elections: store.Table<Int, Election> = store.Table(),
  pub readonly ledger: Ledger = Ledger(),
  pub readonly facts: store.Table<(Text, Int), Fact> = store.Table(),  // by station, and in order
  pub readonly publications: store.Table<Int, Publication> = store.Table(),

  // Each area's earlier totals, by its key and the number of the publication that replaced them.
  superseded: store.Table<(Text, Text, Int), Tally> = store.Table(),

  looks: store.Table<Look, ()> = store.Table(),

  // These two are for data from before looks were recorded. See older_data.stet.
  records_looks: Bool = false,
  earlier_supervisors: store.Table<Text, ()> = store.Table(),
}

pub State is store.Tables

pub proof fn new_state_is_exact() { claim State {}.ledger.is_exact() }

pub const database = saved_state.Database<State>.new()

pub fn State.election(self) -> Election? { @elections.get(election_key) }

// The number of the latest publication, or 0 before the count opens.
pub fn State.latest(self) -> Size { @publications.size() }
pub fn State.is_open(self) -> Bool { @latest() > 0 }

pub fn State.race_at(self, election: Election, number: Int) -> Race {
  claim result.candidates == election.candidates.size and result.rule == election.rule
  claim result.regions.size == election.regions.size and every at, region in election.regions {
    @had_total((region, ""), number, result.regions[at])
  }

  race_of(election, election.regions.map(region => @total_at(:region(region), number)))
}

fn State.race(self, election: Election) -> Race {
  claim identical(result, current_race(@ledger, election))

  race_of(election, election.regions.map(region => @ledger.total(:region(region))))
}

fn race_of(election: Election, take regions: List<Tally>) -> Race {
  Race { candidates: election.candidates.size, rule: election.rule, regions }
}

fn State.publish(edit self, election: Election, now: Moment, take cause: Cause) {
  @publications.insert(@latest() + 1, Publication {
    at: now,
    cause,
    verdict: @race(election).verdict(),
  })
}

// ## Setting up

fn State.check_not_open(self) {
  if @is_open() {
    fail error.conflict("The count is already open.", code: "already_open")
  }
}

pub fn State.set_election(edit self, take election: Election) {
  claim if succeeds { @election() == old election }

  @check_not_open()
  if @election() is some(earlier) {
    for region in earlier.regions {
      if @ledger.has(:region(region)) and not election.regions.has(region) {
        fail error.conflict("A region that has stations can't be left out.", code: "region_in_use")
      }
    }
  }

  @elections.put(election_key, election)
}

// Replaces all of a district's stations. With none, the district no longer exists.
pub fn State.set_district(edit self, region: Code, district: Code, stations: [(Code, Registered)]) {
  claim if (old @ledger).is_exact() { @ledger.is_exact() }

  // Each station is registered with the voters that were given for it.
  claim if succeeds {
    every listed in stations {
      @ledger.stations.row(listed.0) == Station(region, district, listed.1)
    }
  }

  // The rest of the register is just what the other districts had.
  claim if succeeds {
    every code: Text {
      stations.any(listed => listed.0 == code)
        or @ledger.stations.row(code) == (old @ledger).outside(:district(region, district), code)
    }
  }

  // So a code that another district has is refused.
  claim every listed in stations {
    (old @ledger).outside(:district(region, district), listed.0) is none or fails
  }

  @check_not_open()
  if not error.found(@election()).regions.has(region) { fail error.not_found() }
  @ledger.remove_district(region, district)
  for at, (code, registered) in stations {
    invariant every i in 0..at {
      @ledger.stations.row(stations[i].0) == Station(region, district, stations[i].1)
    }

    invariant every other: Text {
      stations[..at].any(listed => listed.0 == other)
        or @ledger.stations.row(other) == (old @ledger).outside(:district(region, district), other)
    }

    if @ledger.stations.has(code) {
      fail error.conflict("The code of stations[{at}] is already in use.", code: "station_exists")
    }

    @ledger.insert(code, Station(region, district, registered))
  }
}

// Fixes the election and the register for good. A station that was added later would bring voters
// whom no earlier verdict had allowed for.
pub fn State.open_count(edit self, now: Moment) {
  @check_not_open()
  election = error.found(@election())
  if not election.regions.all(region => @ledger.has(:region(region))) {
    fail error.conflict("Every region needs at least one station.", code: "empty_region")
  }

  @publish(election, now, :opening)
}

// ## Counting

// Fails if the count isn't open yet.
pub fn State.election_being_counted(self) -> Election {
  if not @is_open() {
    fail error.conflict("The count isn't open yet.", code: "not_open")
  }

  @election() else panic("the count only opens once there's an election")
}

// Records a fact about a station, and publishes the totals if it changes them. Returns the station
// as it now is.
pub fn State.post(edit self, code: Code, fact: Fact) -> Station {
  claim if (old @ledger).is_exact() { @ledger.is_exact() }
  claim if succeeds and (old self).has_sound_history() {
    @has_sound_history() and @extends(old self)
  }

  // Nothing is published of an entry whose sheet isn't accepted.
  claim if succeeds and fact.act is :entry(_) and result.stage is not :accepted(_, _) {
    identical(@ledger.totals, old @ledger.totals)
      and identical(@publications, old @publications)
      and identical(@superseded, old @superseded)
  }

  claim if succeeds and fact.act is :entry(_) { @ledger.continues(old @ledger) }
  claim if succeeds and (old self).has_current_verdict() { @has_current_verdict() }

  // The only totals that it keeps are those that were current.
  claim if succeeds {
    every key: AreaKey, number: Int {
      @replaced(key, number) == (old self).replaced(key, number)
        or (number == @latest() and @replaced(key, number) == (old @ledger).current(key))
    }
  }

  election = @election_being_counted()
  station = @record(code, fact)
  (region, district) =
    (Area.region(station.region), Area.district(station.region, station.district))
  (in_nation, in_region, in_district) =
    (@ledger.total(:nation), @ledger.total(region), @ledger.total(district))
  if @ledger.replace(code, station) {
    @publish(election, fact.at, :fact(code, fact.act))
    @supersede(:nation, in_nation)
    @supersede(region, in_region)
    @supersede(district, in_district)
  }

  station
}

// Adds a fact after the station's last. Returns the station as the caller has to save it.
fn State.record(edit self, code: Str, fact: Fact) -> Station {
  station = error.found(@ledger.stations.get(code)).after(fact) catch Refusal(refusal) {
    fail refusal.to_error()
  }

  @facts.insert((code, @facts.count_under(code) + 1), fact)
  station
}

// The entries of a station's current round that weren't set aside, oldest first. They come from its
// facts, since a held station keeps no figures.
pub fn State.standing_entries(self, code: Str, round: Size) -> List<Entry> {
  var entries = List<Entry>(), set_aside = Set<Text>()
  for row in @facts.all().under(code).reversed() {
    fact = @upgraded_fact(code, row.key().1, row.value())
    if fact.round != round { break }
    match fact.act {
      :set_aside_of(clerk) => set_aside.add(clerk)
      :entry(sheet) if not set_aside.has(fact.by) => entries.push(Entry { clerk: fact.by, sheet })
      else => {}
    }
  }

  entries.reversed()
}

// Keeps the total that the latest publication replaced.
fn State.supersede(edit self, area: Area, take total: Tally) {
  (region, district) = ledger.key_of(area)
  @superseded.insert((region, district, @latest()), total)
}
