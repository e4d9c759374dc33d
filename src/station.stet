// A polling station, and the decision whether its tally sheet counts.
import error
import json { Json }
import server/store
import ./election { Code }

pub type Registered = Int where 0 <= it <= 1_000_000

// A number on a sheet. It may be far above the register, since clerks enter what's written.
pub type Figure = Int where 0 <= it <= 1_000_000_000

// `cast` is the sheet's own total of the ballots, valid or not.
pub data Sheet { votes: List<Figure>, invalid: Figure, cast: Figure }

// `clerk` is an account's id.
pub data Entry { clerk: Text, sheet: Sheet }

pub type Doubt = entries_differ | does_not_add_up | exceeds_register
pub Doubt is Json

// A station keeps the two entries that agree on its accepted sheet, so that its claim can speak of
// them.
pub type Stage =
  | awaiting
  | entered_once(Entry)
  | disputed(Entry, Entry)
  | held(Doubt)
  | accepted(Entry, Entry)
  | annulled

// `round` is 1 for the original sheet, and goes up with each recount.
pub type Station {
  pub readonly region: Code,
  pub readonly district: Code,
  pub readonly registered: Registered,
  pub readonly round: Size = 1,
  pub readonly stage: Stage = :awaiting,
}
  claim if @stage is :accepted(first, second) {
    first.clerk != second.clerk
      and first.sheet == second.sheet
      and first.sheet.votes.sum() + first.sheet.invalid == first.sheet.cast
      and first.sheet.cast <= @registered
  }

  claim if @stage is :disputed(first, second) {
    first.clerk != second.clerk and first.sheet != second.sheet
  }

pub Station is store.Row
pub Station is Equal

pub fn Station.new(take region: Code, take district: Code, registered: Registered) -> Station {
  Station { region, district, registered }
}

// A Stage without its figures.
pub type Status = awaiting | entered_once | disputed | held | accepted | annulled
pub Status is Json

pub fn Station.status(self) -> Status {
  match @stage {
    :awaiting => :awaiting
    :entered_once(_) => :entered_once
    :disputed(_, _) => :disputed
    :held(_) => :held
    :accepted(_, _) => :accepted
    :annulled => :annulled
  }
}

pub fn Station.takes_entries_in(self, round: Size) -> Bool {
  round == @round and @stage is :awaiting | :entered_once(_) | :disputed(_, _)
}

// Visits each clerk whose entry here is waiting for a second or a third. It doesn't return a list,
// since a start and a clerk's queue may ask this of every station.
pub inline fn Station.for_each_waiting_clerk(self, visit: fn(Str)) {
  match @stage {
    :entered_once(first) => visit(first.clerk)
    :disputed(first, second) => {
      visit(first.clerk)
      visit(second.clerk)
    }
    :awaiting | :held(_) | :accepted(_, _) | :annulled => {}
  }
}

pub inline fn Station.any_waiting_clerk(self, matches: fn(Str) -> Bool) -> Bool {
  var found = false
  @for_each_waiting_clerk(clerk => found = found or matches(clerk))
  found
}

pub fn Station.has_waiting_entry(self, clerk: Str) -> Bool {
  claim result == @stage.has_waiting_clerk(clerk)

  @any_waiting_clerk(waiting => waiting == clerk)
}

// What a worker does to a station. A recount and an annulment each have a reason. An administrator
// sets an entry aside by disabling its clerk.
pub type Act =
  | entry(Sheet)
  | recount(Reason)
  | annulment(Reason)
  | set_aside_of(clerk: Text)
  | set_aside  // This is never posted now. See older_data.stet.

pub type Reason = Text
  where not it.is_blank() and it.char_count() <= 500, "must be 1 to 500 characters"

// `round` is the one that its author was looking at. Without it, an entry that was on its way as a
// recount was ordered would be taken for the recounted sheet.
pub data Fact { by: Text, at: Moment, round: Size, act: Act }

pub type Refusal = wrong_round | same_clerk | entries_complete | annulled | nothing_waiting

pub fn Refusal.to_error(self) -> error.Error {
  message: error.Sentence = match self {
    :wrong_round => "The station is in another round."
    :same_clerk => "A different clerk has to make the next entry."
    :entries_complete => "This round already has all of its entries."
    :annulled => "The station has been annulled."
    :nothing_waiting => "That clerk has no entry waiting."
  }

  error.conflict(message, code: "{self}")
}

// Returns the station as it is once this fact has been posted. Fails with a Refusal if it can't be.
pub fn Station.after(self, fact: Fact) -> Station {
  claim if succeeds {
    result.region == @region and result.district == @district and result.registered == @registered
  }

  claim if fact.round != @round { fails }

  // A recount keeps nothing of the sheet that it sets aside, and only it begins a new round.
  claim if succeeds {
    match fact.act {
      :entry(_) => result.round == @round and result.stage is not :awaiting | :annulled
      :recount(_) => result.round == @round + 1 and result.stage is :awaiting
      :annulment(_) => result.round == @round and result.stage is :annulled
      :set_aside_of(clerk) => result.round == @round and result.stage.is_without(clerk, @stage)
      :set_aside => false
    }
  }

  // No clerk can undo a hold, an acceptance or an annulment, and a supervisor always can.
  claim if fact.act is :entry(_) and @stage.is_closed() { fails }
  claim if fact.act is :recount(_) and fact.round == @round { succeeds }

  // A round that's closed to entries stays closed.
  claim if succeeds and @stage.is_closed() and result.round == @round { result.stage.is_closed() }

  // Only an entry that's still waiting can be set aside.
  claim if fact.act is :set_aside_of(clerk) and fact.round == @round {
    succeeds == @stage.has_waiting_clerk(clerk)
  }

  // A first entry is always taken, and is kept just as it was made.
  claim if @stage is :awaiting and fact.act is :entry(sheet) and fact.round == @round {
    succeeds and result.stage == :entered_once(Entry { clerk: fact.by, sheet })
  }

  // A second or a third entry is taken from any clerk who hasn't made one, and from no other.
  claim if @stage is :entered_once(_) | :disputed(_, _)
      and fact.act is :entry(_)
      and fact.round == @round {
    succeeds == not @stage.has_waiting_clerk(fact.by)
  }

  // A second entry that differs makes a dispute. A third that's like neither gets the station held.
  claim if succeeds and fact.act is :entry(sheet) and not @stage.has_waiting_sheet(sheet) {
    match @stage {
      :entered_once(first) => result.stage == :disputed(first, Entry { clerk: fact.by, sheet })
      :disputed(_, _) => result.stage == :held(:entries_differ)
      else => true
    }
  }

  // An agreed sheet is accepted if it's sound, and otherwise held for its first fault.
  claim if succeeds and fact.act is :entry(sheet) and @stage.has_waiting_sheet(sheet) {
    if sheet.votes.sum() + sheet.invalid != sheet.cast {
      result.stage == :held(:does_not_add_up)
    } else if sheet.cast > @registered {
      result.stage == :held(:exceeds_register)
    } else {
      result.stage is :accepted(_, _)
    }
  }

  // A sheet is only ever accepted by an entry that agrees with one that was waiting.
  claim if succeeds and result.stage is :accepted(earlier, last) {
    (@stage == :entered_once(earlier)
        or (@stage is :disputed(first, second) and (earlier == first or earlier == second)))
      and last.clerk == fact.by
      and fact.act == :entry(last.sheet)
  }

  if fact.round != @round { fail Refusal.wrong_round }
  match fact.act {
    :entry(sheet) => Station { ..self, stage: @stage_after(Entry { clerk: fact.by, sheet }) }
    :recount(_) => Station { ..self, round: @round + 1, stage: :awaiting }
    :annulment(_) if @stage is :annulled => fail Refusal.annulled
    :annulment(_) => Station { ..self, stage: :annulled }
    :set_aside_of(clerk) => Station { ..self, stage: @stage_without(clerk) }
    :set_aside => fail Refusal.nothing_waiting
  }
}

fn Station.stage_after(self, entry: Entry) -> Stage {
  if @has_waiting_entry(entry.clerk) { fail Refusal.same_clerk }
  match @stage {
    :awaiting => :entered_once(entry)
    :entered_once(first) if first.sheet == entry.sheet => @judge(first, entry)
    :entered_once(first) => :disputed(first, entry)
    :disputed(first, _) if first.sheet == entry.sheet => @judge(first, entry)
    :disputed(_, second) if second.sheet == entry.sheet => @judge(second, entry)
    :disputed(_, _) => :held(:entries_differ)
    :held(_) | :accepted(_, _) => fail Refusal.entries_complete
    :annulled => fail Refusal.annulled
  }
}

fn Station.stage_without(self, clerk: Str) -> Stage {
  match @stage {
    :entered_once(first) if clerk == first.clerk => :awaiting
    :disputed(first, second) if clerk == first.clerk => :entered_once(second)
    :disputed(first, second) if clerk == second.clerk => :entered_once(first)
    else => fail Refusal.nothing_waiting
  }
}

// Accepts or holds the sheet that these two entries agree on.
fn Station.judge(self, earlier: Entry, last: Entry) -> Stage {
  Sheet { votes, invalid, cast } = last.sheet
  if votes.sum(figure => Int(figure)) + invalid != cast { return :held(:does_not_add_up) }
  if cast > @registered { return :held(:exceeds_register) }
  :accepted(earlier, last)
}

// Whatever is posted to a station with no entries, and in whatever order, its round never has more
// than three besides those that were set aside. Nothing calls this.
pub fn a_round_has_three_entries_at_most(blank: Station, facts: [Fact]) -> ProofOnly<Bool>
    fails nothing {
  require blank.stage is :awaiting
  claim result

  var station = copy blank, entries = 0
  for fact in facts {
    invariant match station.stage {
      :awaiting => entries == 0
      :entered_once(_) => entries == 1
      :disputed(_, _) => entries == 2
      :held(_) | :accepted(_, _) | :annulled => 0 <= entries <= 3
    }

    next = station.after(fact) catch _ { continue }
    if next.round != station.round { entries = 0 }
    if fact.act is :entry(_) { entries += 1 }
    if fact.act is :set_aside_of(_) { entries -= 1 }
    station = next
  }

  proof_only(entries <= 3)
}

// ## Terms for the claims

pub spec fn Stage.is_closed(self) -> Bool { self is :held(_) | :accepted(_, _) | :annulled }

spec fn Stage.has_waiting_sheet(self, sheet: Sheet) -> Bool {
  (self is :entered_once(only) and only.sheet == sheet)
    or (self is :disputed(first, second) and (first.sheet == sheet or second.sheet == sheet))
}

pub spec fn Stage.has_waiting_clerk(self, clerk: Str) -> Bool {
  (self is :entered_once(only) and only.clerk == clerk)
    or (self is :disputed(first, second) and (first.clerk == clerk or second.clerk == clerk))
}

// Whether this is what's left of the earlier stage, once that clerk's entry is taken out.
pub spec fn Stage.is_without(self, clerk: Str, earlier: Stage) -> Bool {
  earlier.has_waiting_clerk(clerk) and match earlier {
    :disputed(first, second) =>
      self is :entered_once(left) and left.clerk != clerk and (left == first or left == second)
    else => self is :awaiting
  }
}
