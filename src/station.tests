const sound = Sheet { votes: [50, 30, 15], invalid: 5, cast: 100 }

fn fact(by: Str, round: Size, take act: Act) -> Fact { Fact { by, at: Moment.epoch(), round, act } }

// Returns a station of 100 voters, once Ann and Bob have entered these sheets.
fn entered(first: Sheet, second: Sheet) -> Station {
  Station("north", "hills", 100)
    .after(fact("ann", 1, :entry(first)))
    .after(fact("bob", 1, :entry(second)))
}

test "a sheet that two clerks agree on is accepted, even if everyone or nobody voted" {
  sheet = each(sound, Sheet { votes: [0, 0, 0], invalid: 0, cast: 0 })
  expect entered(sheet, sheet).stage is :accepted(_, _)
}

test "entries that differ in any figure are disputed" {
  other = each(
    Sheet { ..sound, votes: [30, 50, 15] },
    Sheet { ..sound, invalid: 4 },
    Sheet { ..sound, cast: 99 },
  )
  expect entered(sound, other).status() == :disputed
}

const slip = Sheet { ..sound, votes: [51, 30, 15] }

// Returns that station once Cat has entered this sheet too.
fn settled(first: Sheet, second: Sheet, third: Sheet) -> Station {
  entered(first, second).after(fact("cat", 1, :entry(third)))
}

test "a third entry that equals either earlier one gets that sheet judged" {
  (first, second, clerk) = each((sound, slip, "ann"), (slip, sound, "bob"))
  expect settled(first, second, sound).stage
    == :accepted(Entry { clerk, sheet: sound }, Entry { clerk: "cat", sheet: sound })
  expect settled(first, second, slip).stage == :held(:does_not_add_up)

  stuffed = Sheet { ..sound, invalid: 6, cast: 101 }
  expect settled(first, stuffed, stuffed).stage == :held(:exceeds_register)
}

test "three different entries are held, even if each figure has two clerks behind it" {
  expect settled(slip, Sheet { ..sound, invalid: 4 }, Sheet { ..sound, cast: 99 }).stage
    == :held(:entries_differ)
}

test "neither clerk in a dispute can settle it, and nobody makes a fourth entry" {
  sheet = each(sound, slip, Sheet { ..sound, cast: 99 })
  expect entered(sound, slip).after(fact(each("ann", "bob"), 1, :entry(sheet))) fails :same_clerk
  expect settled(sound, slip, sheet).after(fact("dee", 1, :entry(sound))) fails :entries_complete
}

test "a sheet whose own total is wrong is held" {
  sheet = each(Sheet { ..sound, cast: 99 }, Sheet { ..sound, invalid: 4 })
  expect entered(sheet, sheet).stage == :held(:does_not_add_up)
}

test "one ballot more than the register is held, even if it's an invalid one" {
  sheet = Sheet { ..sound, invalid: 6, cast: 101 }
  expect entered(sheet, sheet).stage == :held(:exceeds_register)
}

test "a clerk can't confirm their own entry, and an agreed sheet takes no third" {
  once = Station("north", "hills", 100).after(fact("ann", 1, :entry(sound)))
  expect once.after(fact("ann", 1, :entry(sound))) fails :same_clerk

  sheet = each(sound, slip)
  expect entered(sheet, sheet).after(fact("cat", 1, :entry(sound))) fails :entries_complete
}

test "a recount needs two new entries, and refuses those of the sheet that it replaced" {
  recounting = entered(sound, sound).after(fact("sue", 1, :recount("A complaint")))
  expect recounting.round == 2 and recounting.stage is :awaiting
  expect recounting.after(fact("cat", 1, :entry(sound))) fails :wrong_round
  expect recounting.after(fact("sam", 1, :recount("The same complaint"))) fails :wrong_round

  once = recounting.after(fact("ann", 2, :entry(sound)))
  expect once.stage is :entered_once(_)
  expect once.after(fact("bob", 2, :entry(sound))).stage is :accepted(_, _)
}

test "a recount starts afresh, whatever stage the station was at" {
  awaiting = Station("north", "hills", 100)
  station = each(
    awaiting,
    awaiting.after(fact("ann", 1, :entry(sound))),
    entered(sound, sound),
    entered(sound, slip),
    entered(slip, slip),
    awaiting.after(fact("sue", 1, :annulment("A stolen box"))),
  )
  expect station.after(fact("sue", 1, :recount("A complaint"))) == Station { ..awaiting, round: 2 }
}

test "an annulled station takes nothing but a recount" {
  annulled = entered(sound, sound).after(fact("sue", 1, :annulment("A stolen box")))
  expect annulled.after(fact("cat", 1, :entry(sound))) fails :annulled
  expect annulled.after(fact("sue", 1, :annulment("Again"))) fails :annulled
  expect annulled.after(fact("sue", 1, :recount("It voted again"))).stage is :awaiting
}
