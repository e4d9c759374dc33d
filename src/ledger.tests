import ./station { Fact, Sheet }

fn accepted(take station: Station, sheet: Sheet) -> Station {
  first = Fact { by: "ann", at: Moment.epoch(), round: 1, act: :entry(sheet) }
  station.after(first).after(Fact { ..first, by: "bob" })
}

test "a station is added to its district, its region and the nation, and to nothing else" {
  var ledger = Ledger {}
  sheet = Sheet { votes: [6, 3], invalid: 1, cast: 10 }
  ledger.insert("a", accepted(Station("north", "hills", 10), sheet))
  ledger.insert("b", accepted(Station("north", "lakes", 20), sheet))
  ledger.insert("c", Station("south", "hills", 40))

  expect ledger.total(:district("north", "hills")).votes == [6, 3]
  expect ledger.total(:region("north")).votes == [12, 6]
  expect ledger.total(:district("south", "hills"))
    == Tally { outstanding_stations: 1, outstanding_voters: 40 }
  expect ledger.total(:nation) == Tally {
    votes: [12, 6],
    invalid: 2,
    accepted_stations: 2,
    accepted_voters: 30,
    outstanding_stations: 1,
    outstanding_voters: 40,
  }
}

test "removing the last station leaves no totals behind" {
  var ledger = Ledger {}
  ledger.insert("a", Station("north", "hills", 10))
  ledger.remove("a")
  expect ledger.totals.size() == 0
}
