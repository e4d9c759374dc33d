// The stations and their totals. Only this module edits either, so that they can't drift apart.
import server/store
import ./election { Code }
import ./station { Station }
import ./tally { Area, Column, Tally, contribution }

// The lists of stations that are waiting for a worker. `queue` has those of the next two together.
// A page's cursor has its list's name in it, so renaming one changes a reply.
pub type Worklist = queue | entered_once | disputed | held

// `waiting` has the clerks whose entries are waiting for a second or a third. `worklist` has
// each Worklist that a station is on, with the most voters first.
pub data StationIndexes {
  district: store.Index<(Text, Text)>,
  status: store.Index<Text>,
  waiting: store.Index<Text>,
  worklist: store.Index<(Text, Int)>,
}

pub StationIndexes is store.Indexes<Text, Station> {
  fn add_keys(edit self, _code: Text, station: Station) {
    @district.add((station.region, station.district))
    @status.add(station.status().name)
    station.for_each_waiting_clerk(clerk => @waiting.add(clerk))
    match station.stage {
      :entered_once(_) => {
        @add_to(:queue, station)
        @add_to(:entered_once, station)
      }
      :disputed(_, _) => {
        @add_to(:queue, station)
        @add_to(:disputed, station)
      }
      :held(_) => @add_to(:held, station)
      :awaiting | :accepted(_, _) | :annulled => {}
    }
  }
}

fn StationIndexes.add_to(edit self, list: Worklist, station: Station) {
  @worklist.add((list.name, -station.registered))
}

// An area that has no stations has no row in `totals`.
pub type Ledger {
  pub readonly stations: store.Table<Text, Station, store.InMemory, StationIndexes> = store.Table(),
  pub readonly totals: store.Table<AreaKey, Tally> = store.Table(),
}

pub Ledger is store.Tables

// A region and a district, with "" for all of them. No Code is empty.
pub type AreaKey = (Text, Text)

pub fn key_of(area: Area) -> AreaKey {
  match area {
    :nation => ("", "")
    :region(region) => (region, "")
    :district(region, district) => (region, district)
  }
}

// Whether every figure of every area is the sum of what its stations contribute.
pub spec fn Ledger.is_exact(self) -> Bool {
  every area: Area, column: Column {
    (@totals.row(key_of(area)) else Tally {}).figure(column)
      == @stations.sum(station => if area.contains(station) {
        contribution(station, column)
      } else {
        0
      })
  }
}

// Whether every total could come of counting some of its earlier outstanding voters.
pub spec fn Ledger.continues(self, earlier: Ledger) -> Bool {
  every key: AreaKey { @current(key).continues(earlier.current(key)) }
}

pub spec fn Ledger.current(self, key: AreaKey) -> Tally { @totals.row(key) else Tally {} }

// The station with this code, unless it's in the area.
pub spec fn Ledger.outside(self, area: Area, code: Str) -> Station? {
  station = try @stations.row(code)
  if area.contains(station) { none } else { station }
}

pub fn Ledger.new() -> Ledger { Ledger {} }

pub fn Ledger.has(self, area: Area) -> Bool { @totals.has(key_of(area)) }
pub fn Ledger.total(self, area: Area) -> Tally { @totals.get(key_of(area)) else Tally {} }

pub fn Ledger.worklist(
  self,
  list: Worklist,
) -> store.Iter<Text, Station, store.InMemory, store.ByIndex<(Text, Int)>> {
  claim not result.has_started

  @stations.all_by(it => it.worklist).under(list.name)
}

pub fn Ledger.insert(edit self, code: Str, take station: Station) {
  claim if (old self).is_exact() { @is_exact() }

  @adjust_totals(station, Tally {}, Tally.of(station))
  @stations.insert(code, station)
}

pub fn Ledger.remove(edit self, code: Str) {
  claim if (old self).is_exact() { @is_exact() }

  station = @stations.get(code) else return
  @adjust_totals(station, Tally.of(station), Tally {})
  @stations.remove(code)
}

pub fn Ledger.remove_district(edit self, region: Code, district: Code) {
  claim if (old self).is_exact() { @is_exact() }
  claim every code: Text {
    @stations.row(code) == (old self).outside(:district(region, district), code)
  }

  codes = @stations.all_with_key(it => it.district, (region, district)).keys()
  for done, code in codes {
    invariant every other: Text {
      @stations.row(other)
        == if codes[..done].has(other) { none } else { (old @stations).row(other) }
    }

    @remove(code)
  }
}

// Moves a station to another stage. Returns whether that changed the totals.
pub fn Ledger.replace(edit self, code: Str, take station: Station) -> Bool {
  claim if (old self).is_exact() { @is_exact() }
  claim result or identical(@totals, old @totals)
  claim if (old self).stations.row(code) is some(was)
      and was.stage is :awaiting | :entered_once(_) | :disputed(_, _)
      and (old station).registered == was.registered {
    @continues(old self)
  }

  earlier = @stations.get(code) else panic("only a registered station is replaced")
  if earlier.region != station.region or earlier.district != station.district {
    panic("a station stays in its district")
  }

  (old_part, new_part) = (Tally.of(earlier), Tally.of(station))
  prove if earlier.stage is :awaiting | :entered_once(_) | :disputed(_, _)
      and station.registered == earlier.registered {
    new_part.continues(old_part)
  }

  if old_part != new_part { @adjust_totals(station, old_part, new_part) }
  @stations.put(code, station)
  old_part != new_part
}

fn Ledger.adjust_totals(edit self, station: Station, old_part: Tally, new_part: Tally) {
  claim if new_part.continues(old_part) { @continues(old self) }

  @adjust(:nation, old_part, new_part)
  @adjust(:region(station.region), old_part, new_part)
  @adjust(:district(station.region, station.district), old_part, new_part)
}

fn Ledger.adjust(edit self, area: Area, old_part: Tally, new_part: Tally) {
  claim if new_part.continues(old_part) {
    @current(key_of(area)).continues((old self).current(key_of(area)))
  }

  total = @total(area).replacing(old_part, new_part)
  proof if new_part.continues(old_part) {
    tally.continues_with_its_part(@total(area), total, old_part, new_part)
  }

  if total == Tally {} { @totals.remove(key_of(area)) } else { @totals.put(key_of(area), total) }
}
