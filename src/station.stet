// A polling station, and the decision whether its tally sheet counts.
import error
import json { Json }
import server/store
import ./election { Code }

pub type Registered = Int where 0 <= it <= 1_000_000

// A number on a sheet. It may be far above the register, since clerks enter what's written.
pub type Figure = Int where 0 <= it <= 1_000_000_000

// `cast` is the sheet's own total of the ballots, valid or not.
pub data Sheet { votes: List<Figure>, invalid: Figure, cast: Figure }

// `clerk` is an account's id.
pub data Entry { clerk: Text, sheet: Sheet }

pub type Doubt = entries_differ | does_not_add_up | exceeds_register
pub Doubt is Json

// A station keeps both entries of its accepted sheet, so that its claim can speak of them.
pub type Stage = awaiting | entered_once(Entry) | held(Doubt) | accepted(Entry, Entry) | annulled

// `round` is 1 for the original sheet, and goes up with each recount.
pub type Station {
  pub readonly region: Code,
  pub readonly district: Code,
  pub readonly registered: Registered,
  pub readonly round: Size = 1,
  pub readonly stage: Stage = :awaiting,
}
  claim if @stage is :accepted(first, second) {
    first.clerk != second.clerk
      and first.sheet == second.sheet
      and first.sheet.votes.sum() + first.sheet.invalid == first.sheet.cast
      and first.sheet.cast <= @registered
  }

pub Station is store.Row
pub Station is Equal

pub fn Station.new(take region: Code, take district: Code, registered: Registered) -> Station {
  Station { region, district, registered }
}

// A Stage without its figures.
pub type Status = awaiting | entered_once | held | accepted | annulled
pub Status is Json

pub fn Station.status(self) -> Status {
  match @stage {
    :awaiting => :awaiting
    :entered_once(_) => :entered_once
    :held(_) => :held
    :accepted(_, _) => :accepted
    :annulled => :annulled
  }
}

// What a worker does to a station. A recount and an annulment each have a reason. An administrator
// sets an entry aside by disabling its clerk.
pub type Act =
  | entry(Sheet)
  | recount(Reason)
  | annulment(Reason)
  | set_aside_of(clerk: Text)
  | set_aside  // from an earlier release, which didn't save the clerk

pub type Reason = Text
  where not it.is_blank() and it.char_count() <= 500, "must be 1 to 500 characters"

// `round` is the one that its author was looking at. Without it, an entry that was on its way as a
// recount was ordered would be taken for the recounted sheet.
pub data Fact { by: Text, at: Moment, round: Size, act: Act }

pub type Refusal = wrong_round | same_clerk | entries_complete | annulled | nothing_waiting

pub fn Refusal.to_error(self) -> error.Error {
  message: error.Sentence = match self {
    :wrong_round => "The station is in another round."
    :same_clerk => "A different clerk has to make the second entry."
    :entries_complete => "This round already has its two entries."
    :annulled => "The station has been annulled."
    :nothing_waiting => "That clerk has no entry waiting."
  }

  error.conflict(message, code: "{self}")
}

// Returns the station as it is once this fact has been posted. Fails with a Refusal if it can't be.
pub fn Station.after(self, fact: Fact) -> Station {
  claim if succeeds {
    result.region == @region and result.district == @district and result.registered == @registered
  }

  claim if fact.round != @round { fails }

  // A recount keeps nothing of the sheet that it sets aside, and only it begins a new round.
  claim if succeeds {
    match fact.act {
      :entry(_) => result.round == @round and result.stage is not :awaiting | :annulled
      :recount(_) => result.round == @round + 1 and result.stage is :awaiting
      :annulment(_) => result.round == @round and result.stage is :annulled
      :set_aside_of(_) => result.round == @round and result.stage is :awaiting
      :set_aside => false
    }
  }

  // No clerk can undo a hold, an acceptance or an annulment, and a supervisor always can.
  claim if fact.act is :entry(_) and @stage is :held(_) | :accepted(_, _) | :annulled { fails }
  claim if fact.act is :recount(_) and fact.round == @round { succeeds }

  // Only an entry that's still waiting for a second can be set aside.
  claim if fact.act is :set_aside_of(clerk) and fact.round == @round {
    succeeds == (@stage is :entered_once(first) and clerk == first.clerk)
  }

  // A first entry is always taken, and is kept just as it was made.
  claim if @stage is :awaiting and fact.act is :entry(sheet) and fact.round == @round {
    succeeds and result.stage == :entered_once(Entry { clerk: fact.by, sheet })
  }

  // A sheet is only ever accepted by a second entry. A sound one always is, and any other is held.
  claim if succeeds and @stage is :entered_once(_) and fact.act is :entry(_) {
    result.stage is :accepted(_, _) | :held(_)
  }

  claim if succeeds and result.stage is :accepted(first, second) {
    @stage == :entered_once(first) and second.clerk == fact.by and fact.act == :entry(second.sheet)
  }

  claim if @stage is :entered_once(first)
      and fact.act == :entry(first.sheet)
      and fact.round == @round
      and fact.by != first.clerk
      and first.sheet.votes.sum() + first.sheet.invalid == first.sheet.cast <= @registered {
    succeeds and result.stage is :accepted(_, _)
  }

  if fact.round != @round { fail Refusal.wrong_round }
  match fact.act {
    :entry(sheet) => Station { ..self, stage: @stage_after(Entry { clerk: fact.by, sheet }) }
    :recount(_) => Station { ..self, round: @round + 1, stage: :awaiting }
    :annulment(_) if @stage is :annulled => fail Refusal.annulled
    :annulment(_) => Station { ..self, stage: :annulled }
    :set_aside_of(clerk) => Station { ..self, stage: @stage_without(clerk) }
    :set_aside => fail Refusal.nothing_waiting
  }
}

fn Station.stage_after(self, entry: Entry) -> Stage {
  match @stage {
    :awaiting => :entered_once(entry)
    :entered_once(first) => {
      if first.clerk == entry.clerk { fail Refusal.same_clerk }
      match doubt_about(first.sheet, entry.sheet, @registered) {
        some(doubt) => :held(doubt)
        none => :accepted(first, entry)
      }
    }
    :held(_) | :accepted(_, _) => fail Refusal.entries_complete
    :annulled => fail Refusal.annulled
  }
}

fn Station.stage_without(self, clerk: Str) -> Stage {
  match @stage {
    :entered_once(first) if clerk == first.clerk => :awaiting
    else => fail Refusal.nothing_waiting
  }
}

fn doubt_about(first: Sheet, second: Sheet, registered: Registered) -> Doubt? {
  if first != second { return :entries_differ }
  if first.votes.sum(votes => Int(votes)) + first.invalid != first.cast { return :does_not_add_up }
  if first.cast > registered { return :exceeds_register }
  none
}
