// These tests break each rule in `State.rules` on purpose. The routes never do, so nothing else
// would notice if a rule were weakened or removed.
import json
import server/members
import ./scenes/center { election_json }
import ./station { Act, Figure, Sheet }

// Returns the name of the rule that this edit breaks, or "" if it may be saved.
fn broken_rule(before: State, role: Role, make_edit: fn(edit State)) -> Text {
  var tx = saved_state.fake_tx("ann", Moment.epoch(), role.rank)
  broken_in(edit tx, before, make_edit)
}

fn broken_in(edit tx: Tx, before: State, make_edit: fn(edit State)) -> Text {
  var after = copy before
  make_edit(edit after)
  saved_state.run_rules(before, after, edit tx)
  if tx.broken_rule is some(rule) { "{rule}" } else { "" }
}

test "only an administrator sets up the election" {
  election = json.decode<Election>(election_json)
  expect broken_rule(State {}, :administrator, state => state.set_election(election)) == ""
  expect broken_rule(State {}, :supervisor, state => state.set_election(election))
    == "only an administrator sets up the election"
}

fn registered() -> State {
  var state = State {}
  state.set_election(json.decode<Election>(election_json))
  state.set_district("north", "hills", [("n1", 100), ("n2", 60)])
  state.set_district("south", "coast", [("s1", 100)])
  state
}

test "only an administrator changes the register" {
  expect broken_rule(registered(), :supervisor, state => state.set_district("south", "coast", [
    ("s1", 99),
  ])) == "only an administrator sets up the election"
}

fn opened() -> State {
  var state = registered()
  state.open_count(Moment.epoch())
  state
}

test "only an administrator opens the count" {
  expect broken_rule(registered(), :supervisor, state => state.open_count(Moment.epoch()))
    == "only an administrator sets up the election"
}

test "the setup is fixed once the count is open" {
  rule = "the setup is fixed once the count is open"
  expect broken_rule(opened(), :administrator, state => state.elections.remove(election_key))
    == rule
  expect broken_rule(opened(), :administrator, state => state.ledger.remove("n1")) == rule
  expect broken_rule(
    opened(),
    :administrator,
    state => state.ledger.insert("n9", Station("north", "hills", 5)),
  ) == rule
}

test "a publication never changes" {
  expect broken_rule(opened(), :administrator, state => state.publications.remove(1))
    == "a publication never changes"
}

test "a verdict follows from all of the stations" {
  rule = "a verdict follows from all of the stations"
  expect broken_rule(opened(), :administrator, state => {
    state.publications.insert(2, Publication {
      at: Moment.epoch(),
      cause: :opening,
      verdict: :winner(0),
    })
  }) == rule

  var stray = registered()
  stray.ledger.insert("w1", Station("west", "plains", 5))
  expect broken_rule(stray, :administrator, state => state.open_count(Moment.epoch())) == rule
}

const entry = Act.entry(Sheet { votes: [3, 2, 1], invalid: 0, cast: 6 })

fn fact(by: Str, take act: Act) -> Fact { Fact { by, at: Moment.epoch(), round: 1, act } }

// Bob has made the first entry for n1.
fn counting() -> State {
  var state = opened()
  _ = state.post("n1", fact("bob", entry))
  state
}

test "a fact is posted in its author's name, and suits their role" {
  rule = "a fact is posted in its author's name, and suits their role"
  expect broken_rule(counting(), :clerk, state => _ = state.post("n1", fact("ann", entry))) == ""
  expect broken_rule(counting(), :clerk, state => _ = state.post("n1", fact("cat", entry))) == rule
  expect broken_rule(counting(), :supervisor, state => _ = state.post("n1", fact("ann", entry)))
    == rule
  expect broken_rule(
    counting(),
    :clerk,
    state => _ = state.post("n1", fact("ann", :annulment("No"))),
  ) == rule
}

test "only a supervisor recounts or annuls, and only an administrator sets an entry aside" {
  role = each(Role.all)
  act: Act = each(:recount("Again"), :annulment("No"), :set_aside_of("bob"))
  allowed: Role = if act is :set_aside_of(_) { :administrator } else { :supervisor }
  expect broken_rule(counting(), role, state => _ = state.post("n1", fact("ann", act)))
    == if role == allowed {
      ""
    } else {
      "a fact is posted in its author's name, and suits their role"
    }
}

// Adds a clerk's account, and returns its id.
fn add_clerk(edit tx: Tx, is_disabled: Bool) -> Text {
  id = members.add_account(edit tx, "bob", members.no_password(), database).id
  if is_disabled {
    members.disable(edit tx, id, members.allowed_by_app(), database)
  }

  id
}

test "a disabled clerk's entry gets no sheet counted, disputed or held" {
  is_disabled = each(true, false)
  blank = Act.entry(Sheet { votes: [0, 0, 0], invalid: 0, cast: 0 })
  last = each(entry, blank, :entry(Sheet { votes: [0, 0, 0], invalid: 1, cast: 1 }))
  var before = opened(), tx = saved_state.fake_tx("ann", Moment.epoch(), Role.clerk.rank)
  (bobs, cats) = (fact(add_clerk(edit tx, is_disabled), entry), fact("cat", blank))
  waiting: List<Fact> = each([bobs], [bobs, cats], [cats, bobs])
  for earlier in waiting { _ = before.post("n1", earlier) }
  expect broken_in(edit tx, before, state => _ = state.post("n1", fact("ann", last)))
    == if is_disabled {
      "a disabled clerk's entry gets no sheet counted, disputed or held"
    } else {
      ""
    }
}

test "a move changes nothing in the count, and makes no administrator" {
  (role, posts) = (each(Role.all), each(true, false))
  var tx = saved_state.fake_tx("ann", Moment.epoch(), Role.clerk.rank)
  id = add_clerk(edit tx, false)
  members.set_role(edit tx, id, role.rank, members.allowed_by_app(), database)
  expect broken_in(edit tx, counting(), state => {
    if posts { _ = state.post("n2", fact("ann", entry)) }
  })
    == if posts {
      "a move changes no station, fact, total or publication"
    } else if role is :administrator {
      "no move makes an administrator"
    } else {
      ""
    }
}

// Shows the viewer all of a station's facts.
fn State.show(edit self, viewer: Str, code: Str) {
  @record_looks(@new_looks(viewer, code, @facts.all().under(code).values()))
}

test "nobody enters a station in a round whose entry they were shown" {
  (viewer, code) = (each("ann", "sue"), each("n1", "n2"))
  var state = counting()
  _ = state.post("n2", fact("bob", entry))
  set_aside = each("never", "before", "after")
  if set_aside == "before" {
    expect state.set_aside_some_entries("bob", "admin", Moment.epoch())
  }

  state.show(viewer, code)
  if set_aside == "after" {
    expect state.set_aside_some_entries("bob", "admin", Moment.epoch())
  }

  if each(true, false) {
    _ = state.post("n1", fact("cat", :entry(Sheet { votes: [0, 0, 0], invalid: 0, cast: 0 })))
  }

  expect broken_rule(state, :clerk, it => _ = it.post("n1", fact("ann", entry)))
    == if viewer == "ann" and code == "n1" {
      "nobody enters a station in a round whose entry they were shown"
    } else {
      ""
    }
}

test "a look is never forgotten" {
  var state = counting()
  state.show("sue", "n1")
  state.assume_earlier_looks(["sam"])
  rule = "a look is never forgotten"
  expect broken_rule(state, :administrator, it => it.looks.remove(("sue", "n1", 1, "bob"))) == rule
  expect broken_rule(state, :administrator, it => it.earlier_supervisors.remove("sam")) == rule
}

test "a supervisor from before moves may have seen either entry of a dispute that was waiting" {
  var state = counting()
  _ = state.post("n1", fact("cat", :entry(Sheet { votes: [0, 0, 0], invalid: 0, cast: 0 })))
  state.assume_earlier_looks(["ann"])
  expect state.set_aside_some_entries(each("bob", "cat"), "admin", Moment.epoch())
  expect broken_rule(state, :clerk, it => _ = it.post("n1", fact("ann", entry)))
    == "nobody enters a station in a round whose entry they were shown"
}

test "a sheet has one figure for each candidate" {
  votes: List<Figure> = each([], [3, 3], [3, 2, 0, 1])
  sheet = Sheet { votes, invalid: 0, cast: votes.sum() }
  expect broken_rule(opened(), :clerk, state => _ = state.post("n1", fact("ann", :entry(sheet))))
    == "a sheet has one figure for each candidate"
}

test "a station is registered without a sheet" {
  once = Station("north", "hills", 10).after(fact("ann", entry))
  station = each(once, once.after(fact("bob", entry)), once.after(fact("sue", :recount("Again"))))
  expect broken_rule(registered(), :administrator, state => state.ledger.insert("n9", station))
    == "a station is registered without a sheet"
}

// Opens a count with this many more stations, and returns their codes.
fn opened_with(stations: Size) -> (State, List<Code>) {
  var state = registered()
  codes = List.filled_by(stations, at => Code("w{at}"))
  state.set_district("north", "woods", codes.map(code => (code, Registered(10))))
  state.open_count(Moment.epoch())
  (state, codes)
}

test "one change only posts a few facts" {
  (stations, rule) = each((500, ""), (501, "one change only posts a few facts"))
  (before, codes) = opened_with(stations)
  expect broken_rule(before, :clerk, state => {
    for code in codes { _ = state.post(code, fact("ann", entry)) }
  }) == rule
}

test "a fact never changes" {
  expect broken_rule(counting(), :administrator, state => state.facts.remove(("n1", 1)))
    == "a fact never changes"
}

test "a station only changes by a new fact" {
  expect broken_rule(
    counting(),
    :clerk,
    state => _ = state.ledger.replace("n1", Station("north", "hills", 100)),
  ) == "a station only changes by a new fact"
}

test "a fact is added after its station's last, and takes effect" {
  rule = "a fact is added after its station's last, and takes effect"
  key: (Text, Int) = each(("n1", 0), ("n1", 2), ("n1", 3), ("n9", 1))
  expect broken_rule(counting(), :clerk, state => state.facts.insert(key, fact("ann", entry)))
    == rule

  // This one follows a good fact, as an extra entry at either end.
  expect broken_rule(counting(), :clerk, state => {
    _ = state.post("n1", fact("ann", entry))
    state.facts.insert(("n1", each(0, 3)), fact("ann", entry))
  }) == rule

  expect broken_rule(
    registered(),
    :clerk,
    state => state.facts.insert(("n1", 1), fact("ann", entry)),
  ) == rule
}

test "every change to a total is published, and the old one is kept" {
  drops_publication = each(true, false)
  expect broken_rule(counting(), :clerk, state => {
    _ = state.post("n1", fact("ann", entry))
    if drops_publication {
      state.publications.remove(2)
    } else {
      state.superseded.remove(("north", "", 2))
    }
  }) == "every change to a total is published, and the old one is kept"
}

test "an earlier total can't be added, changed or removed" {
  var state = counting()
  _ = state.post("n1", fact("ann", entry))
  rule = "a publication never changes"
  expect broken_rule(state, :administrator, it => it.superseded.put(("south", "", 2), Tally {}))
    == rule
  expect broken_rule(state, :administrator, it => it.superseded.put(("north", "", 2), Tally {}))
    == rule
  expect broken_rule(state, :administrator, it => it.superseded.remove(("north", "", 2))) == rule
}

// Ann confirms n1's sheet, which makes publication 2, and `spoil` is then part of the same change.
fn broken_by_acceptance(spoil: fn(edit State)) -> Text {
  broken_rule(counting(), :clerk, state => {
    _ = state.post("n1", fact("ann", entry))
    spoil(edit state)
  })
}

// Each of these rows would change what publication 1 shows.
test "only the total that a publication replaces is kept as an earlier one" {
  rule = "only the total that a publication replaces is kept as an earlier one"
  expect broken_by_acceptance(state => state.superseded.put(("south", "", 2), Tally {})) == rule
  expect broken_by_acceptance(state => state.superseded.put(("south", "", 3), Tally {})) == rule
  expect broken_rule(opened(), :clerk, state => state.superseded.put(("", "", 2), Tally {})) == rule
}

test "publications are numbered in order" {
  opening = opened().publications.get(1) else panic("the count is open")
  number = each(0, 2)
  expect broken_rule(registered(), :administrator, state => state.publications.put(number, opening))
    == "publications are numbered in order"
}

test "a publication names its cause, and shows no sheet that wasn't accepted" {
  rule = "a publication names its cause, and shows no sheet that wasn't accepted"
  cause: Cause = each(:opening, :fact("n2", entry), :fact("n1", :annulment("No")))
  expect broken_by_acceptance(state => _ = state.publications.update(2, row => row.cause = cause))
    == rule

  expect broken_rule(opened(), :clerk, state => {
    _ = state.post("n1", fact("ann", entry))
    state.publish(state.election_being_counted(), Moment.epoch(), :fact("n1", entry))
  }) == rule

  expect broken_rule(registered(), :administrator, state => {
    state.publish(json.decode<Election>(election_json), Moment.epoch(), :fact("n1", entry))
  }) == rule
}

type Share = Int where 0 <= it <= 10
type Count = outstanding | annulled | accepted([Share; 3])

// Annuls a station, or accepts a sheet with votes in these thirtieths of its voters.
fn State.settle(edit self, code: Code, count: Count) {
  match count {
    :outstanding => {}
    :annulled => _ = @post(code, fact("sue", :annulment("No")))
    :accepted(shares) => {
      voters = @ledger.stations.get(code)?.registered else panic("it's registered")
      votes = shares[..].map(share => Figure(share * voters / 30))
      for clerk in ["ann", "bob"] {
        _ = @post(code, fact(clerk, :entry(Sheet { votes, invalid: 0, cast: votes.sum() })))
      }
    }
  }
}

test "the rule supports the verdict that's worked out, and no other" (counts: [Count; 3]) {
  var state = opened()
  for at, code in ["n1", "n2", "s1"] { state.settle(Code(code), counts[at]) }

  right = state.race(state.election_being_counted()).verdict()
  for verdict in [Verdict.undecided, :no_winner, :winner(0), :winner(1), :winner(2), :winner(3)] {
    expect state.supports(verdict) == (verdict == right)
  }
}

test "the rule supports a winner only once their lead and their shares are safe" {
  (north, south, is_safe) = each((86, 25, true), (85, 25, false), (100, 24, false))
  var state = opened()
  for (code, votes) in [("n1", [north, 0, 0]), ("s1", [south, 50, 50 - south])] {
    sheet = Sheet { votes: votes[..].map(it => Figure(it)), invalid: 0, cast: votes.sum() }
    for clerk in ["ann", "bob"] { _ = state.post(Code(code), fact(clerk, :entry(sheet))) }
  }

  expect state.supports(:winner(0)) == is_safe
  expect state.supports(:undecided) == (north == 85)
  expect state.supports(:no_winner) == (south == 24)
}
