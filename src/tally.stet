// The figures that are added up the hierarchy, for one station or for all of those in an area.
import ./election { Code }
import ./station { Station }

pub type Area = nation | region(Code) | district(Code, Code)

// Every station is in exactly one of the groups accepted, outstanding and annulled, with all of its
// registered voters. `votes` is empty until a sheet is accepted, so read it with `votes_for`.
pub data Tally {
  votes: List<Size> = [],
  invalid: Size = 0,
  accepted_stations: Size = 0,
  accepted_voters: Size = 0,
  outstanding_stations: Size = 0,
  outstanding_voters: Size = 0,
  annulled_stations: Size = 0,
  annulled_voters: Size = 0,
}

pub fn Tally.votes_for(self, candidate: Int) -> Size { @votes.get(candidate) else 0 }

pub fn Tally.of(station: Station) -> Tally {
  claim every column: Column { result.figure(column) == contribution(station, column) }
  claim result.votes.sum() + result.outstanding_voters <= station.registered
  claim if group_of(station) is :outstanding { result.votes.size == 0 }

  match station.stage {
    :accepted(entry, _) => Tally {
      votes: entry.sheet.votes.map(votes => Size(votes)),
      invalid: entry.sheet.invalid,
      accepted_stations: 1,
      accepted_voters: station.registered,
    }
    :annulled => Tally { annulled_stations: 1, annulled_voters: station.registered }
    :awaiting | :entered_once(_) | :disputed(_, _) | :held(_) => Tally {
      outstanding_stations: 1,
      outstanding_voters: station.registered,
    }
  }
}

// Returns this total with one of its parts exchanged for another.
pub fn Tally.replacing(self, old_part: Tally, new_part: Tally) -> Tally {
  claim every column: Column {
    result.figure(column) == @figure(column) - old_part.figure(column) + new_part.figure(column)
  }

  candidates = max(@votes.size, max(old_part.votes.size, new_part.votes.size))
  Tally {
    votes: List.filled_by(
      candidates,
      at => Size(@votes_for(at) - old_part.votes_for(at) + new_part.votes_for(at)),
    ),
    invalid: @invalid - old_part.invalid + new_part.invalid,
    accepted_stations: @accepted_stations - old_part.accepted_stations + new_part.accepted_stations,
    accepted_voters: @accepted_voters - old_part.accepted_voters + new_part.accepted_voters,
    outstanding_stations: @outstanding_stations
      - old_part.outstanding_stations
      + new_part.outstanding_stations,
    outstanding_voters: @outstanding_voters
      - old_part.outstanding_voters
      + new_part.outstanding_voters,
    annulled_stations: @annulled_stations - old_part.annulled_stations + new_part.annulled_stations,
    annulled_voters: @annulled_voters - old_part.annulled_voters + new_part.annulled_voters,
  }
}

// ## What a total has to be, for claims

// One of a Tally's numbers.
pub type Column = votes(Int) | invalid | stations(Group) | voters(Group)
pub type Group = accepted | outstanding | annulled

pub spec fn Tally.figure(self, column: Column) -> Int {
  match column {
    :votes(candidate) => @votes.get(candidate) else 0
    :invalid => @invalid
    :stations(:accepted) => @accepted_stations
    :stations(:outstanding) => @outstanding_stations
    :stations(:annulled) => @annulled_stations
    :voters(:accepted) => @accepted_voters
    :voters(:outstanding) => @outstanding_voters
    :voters(:annulled) => @annulled_voters
  }
}

// What a station adds to this column in each area that it's in.
pub spec fn contribution(station: Station, column: Column) -> Int {
  match (column, station.stage) {
    (:votes(candidate), :accepted(entry, _)) => entry.sheet.votes.get(candidate) else 0
    (:invalid, :accepted(entry, _)) => entry.sheet.invalid
    (:votes(_) | :invalid, _) => 0
    (:stations(group), _) => if group == group_of(station) { 1 } else { 0 }
    (:voters(group), _) => if group == group_of(station) { station.registered } else { 0 }
  }
}

spec fn group_of(station: Station) -> Group {
  match station.stage {
    :accepted(_, _) => :accepted
    :annulled => :annulled
    else => :outstanding
  }
}

pub spec fn Area.contains(self, station: Station) -> Bool {
  match self {
    :nation => true
    :region(region) => station.region == region
    :district(region, district) => station.region == region and station.district == district
  }
}

// Whether this total could come of counting some of the earlier one's outstanding voters. No vote
// is taken away, and each new one uses up an outstanding voter.
pub spec fn Tally.continues(self, earlier: Tally) -> Bool {
  opaque

  claim if self == earlier { result }

  @votes.sum() + @outstanding_voters <= earlier.votes.sum() + earlier.outstanding_voters
    and every candidate: Int {
      @figure(:votes(candidate)) >= earlier.figure(:votes(candidate))
    }
}

// The first `n` candidates' columns have all of the votes that are listed for them.
pub proof fn Tally.columns_add_up(self, n: Int) {
  require n >= 0
  decreases n
  claim range_list(0, n).sum(at => @figure(:votes(at))) == @votes[..min(n, @votes.size)].sum()

  if n > 0 { @columns_add_up(n - 1) }
}

// A total continues the earlier one if its one new part continues the old part.
pub proof fn continues_with_its_part(
  earlier: Tally,
  later: Tally,
  old_part: Tally,
  new_part: Tally,
) {
  require new_part.continues(old_part)
  require every column: Column {
    later.figure(column)
      == earlier.figure(column) - old_part.figure(column) + new_part.figure(column)
  }

  claim later.continues(earlier)

  spec all = earlier.votes.size + later.votes.size + old_part.votes.size + new_part.votes.size
  earlier.columns_add_up(all)
  later.columns_add_up(all)
  old_part.columns_add_up(all)
  new_part.columns_add_up(all)
  prove later.figure(:voters(:outstanding))
    == earlier.figure(:voters(:outstanding))
      - old_part.figure(:voters(:outstanding))
      + new_part.figure(:voters(:outstanding))
  prove range_list(0, all).sum(at => later.figure(:votes(at)))
    == range_list(0, all).sum(at => earlier.figure(:votes(at)))
      - range_list(0, all).sum(at => old_part.figure(:votes(at)))
      + range_list(0, all).sum(at => new_part.figure(:votes(at)))
}
