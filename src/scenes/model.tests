// A plain model of a very small election, which says what every reply has to be. It only keeps a
// list of stations, and finds verdicts and finishes by trying every way that the count could end.
// It imports none of the server's code, so that a slip there can't also be here.
import json { Writer }
import server/scenarios { Reply, TestClient, anonymous, kill, start, wait }
import ./center { Center, disable, enter, hire, log_in, move_to, put_district, sheet_json }

// One region's code starts with another's, and two regions have a district with the same code.
pub table Place | region: Str  | district: Str | voters: Int {
  e1            | "north-east" | "coast"       | 1
  n1            | "north"      | "hills"       | 3
  n2            | "north"      | "hills"       | 1
  n3            | "north"      | "lakes"       | 0
  s1            | "south"      | "hills"       | 2
}

// Neither list is in alphabetical order.
const regions: List<Text> = ["south", "north", "north-east"]

pub table Runner | title: Str {
  cy             | "Cy"
  ada            | "Ada"
  bo             | "Bo"
}

pub table Rule   | share: Int | regions: Int {
  any_vote       | 1          | 1
  quarter_in_two | 2500       | 2
  third_in_all   | 3333       | 3
  over_a_third   | 3334       | 2
  half_in_two    | 5000       | 2
  all_in_one     | 10_000     | 1
}

// A station's sheet has as many of these ballots as it has voters. A stuffed one has an invalid
// ballot too many, and a miscounted one has the wrong total.
pub data Paper { ballots: [Ballot; 3], flaw: Flaw? = none }
pub type Ballot = vote(Runner) | invalid | unused
pub type Flaw = miscounted | stuffed

// To replace a clerk is to disable their account, and give them a new one for their later steps.
// `cat_copies` enters the same figures as the round's first or latest entry, if it has one. In
// `cat_supervises`, Cat is moved to supervisor and back, and may read a station's facts meanwhile.
pub type Step =
  | by_ann(Place, Paper)
  | by_bob(Place, Paper)
  | by_cat(Place, Paper)
  | by_both(Place, Paper)
  | cat_copies(Place, Earlier)
  | cat_supervises(Place?)
  | recount(Place)
  | annul(Place)
  | replace_ann
  | replace_bob
  | read_worklists
  | crash

pub type Earlier = first | latest

fn for_each_runner<T: Plain>(f: fn(Runner) -> T) -> [T; 3] { [f(:cy), f(:ada), f(:bo)] }

type Votes = [Int; 3]
data Figures { votes: Votes, invalid: Int, cast: Int }

fn Paper.figures(self, place: Place) -> Figures {
  ballots = @ballots[..place.voters]
  votes = for_each_runner(runner => Int(ballots.count(it => it == :vote(runner))))
  invalid = if @flaw == :stuffed {
    place.voters + 1 - votes.sum()
  } else {
    ballots.count(it => it == :invalid)
  }

  Figures { votes, invalid, cast: votes.sum() + invalid + if @flaw == :miscounted { 1 } else { 0 } }
}

// ## Stations and totals

// `entries` are those of the current round, with their clerks' names. `has_figures` is whether that
// round has had any, even one that was set aside, and `is_read_by_cat` whether Cat has read one.
data Row {
  place: Place,
  round: Int = 1,
  entries: List<(Text, Figures)> = [],
  has_figures: Bool = false,
  is_read_by_cat: Bool = false,
  is_annulled: Bool = false,
}

// The sheet that two clerks entered alike.
fn Row.agreed(self) -> Figures? {
  sheets = @entries.map(entry => entry.1)
  sheets.first_where(sheet => sheets.count(other => other == sheet) == 2)
}

fn Row.doubt(self) -> Text? {
  if @is_annulled { return none }
  sheet = @agreed() else return if @entries.size == 3 { "entries_differ" } else { none }
  if sheet.votes.sum() + sheet.invalid != sheet.cast { return "does_not_add_up" }
  if sheet.cast > @place.voters { "exceeds_register" } else { none }
}

fn Row.status(self) -> Text {
  if @is_annulled { return "annulled" }
  if @doubt() is not none { return "held" }
  if @agreed() is not none { return "accepted" }
  ["awaiting", "entered_once", "disputed"][@entries.size]
}

fn Row.is_waiting(self) -> Bool { @status() is "entered_once" | "disputed" }

fn Row.has_entry_by(self, clerk: TestClient) -> Bool {
  @entries.any(entry => entry.0 == clerk.name)
}

fn Row.is_known_to(self, clerk: TestClient) -> Bool { clerk.name == "cat" and @is_read_by_cat }

fn Row.sheet(self) -> Figures? {
  if @status() == "accepted" { @agreed() } else { none }
}

fn Row.group(self) -> Text {
  if @is_annulled or @status() == "accepted" { @status() } else { "outstanding" }
}

fn Row.json(self) -> Text { @fields().finish() }

fn Row.fields(self) -> Writer {
  var row = json.object()
    .text("code", @place.name)
    .text("region", @place.region)
    .text("district", @place.district)
    .put("registered", @place.voters)
    .put("round", @round)
    .put("status", @status())
  if @doubt() is some(doubt) { row = row.put("doubt", doubt) }
  if @sheet() is some(sheet) { row = row.object("sheet", sheet.json()) }
  row
}

fn Row.hold_json(self) -> Text {
  entries = @entries.map(
    ((name, sheet)) => json.object().put("by", name).object("sheet", sheet.json()).finish()
  )
  columns = @entries.map(((_, sheet)) => sheet.votes[..] + [sheet.invalid, sheet.cast])
  var differences = List<Text>()
  for at, name in ["votes.cy", "votes.ada", "votes.bo", "invalid", "cast"] {
    if Set.of(columns.map(figures => figures[at])).size > 1 { differences.push(name) }
  }

  @fields().raw_list("entries", entries).texts("differences", differences).finish()
}

fn Figures.json(self) -> Writer {
  json.object().object("votes", votes_json(@votes)).put("invalid", @invalid).put("cast", @cast)
}

fn votes_json(votes: Votes) -> Writer {
  json.object().put("cy", votes[0]).put("ada", votes[1]).put("bo", votes[2])
}

fn add_up(all_votes: [Votes]) -> Votes {
  for_each_runner(runner => all_votes.sum(votes => votes[Int(runner)]))
}

fn counted(rows: [Row]) -> Votes { add_up(rows.filter_map(row => row.sheet()?.votes)) }

fn total_json(rows: [Row]) -> Writer {
  var stations = json.object(), registered = json.object()
  for group in ["accepted", "outstanding", "annulled"] {
    members = rows.filter(row => row.group() == group)
    stations = stations.put(group, members.size)
    registered = registered.put(group, members.sum(row => row.place.voters))
  }

  json
    .object()
    .object("votes", votes_json(counted(rows)))
    .put("invalid", rows.sum(row => row.sheet()?.invalid else 0))
    .object("stations", stations)
    .object("registered", registered)
}

fn area_json(code: Str, rows: [Row]) -> Text {
  json.object().text("code", code).object("total", total_json(rows)).finish()
}

// ## Every way that the count could end

// Each region's final votes.
type Ending = List<Votes>

fn endings(rows: [Row]) -> List<Ending> {
  var found: List<Ending> = [[]]
  for region in regions {
    inside = rows.filter(row => row.place.region == region)
    left = inside.filter(row => row.group() == "outstanding").sum(row => row.place.voters)
    so_far = counted(inside)

    var longer = List<Ending>()
    for a in 0..=left {
      for b in 0..=left - a {
        for c in 0..=left - a - b {
          votes = add_up([so_far, [a, b, c]])
          for ending in found { longer.push(ending + [votes]) }
        }
      }
    }

    found = longer
  }

  found
}

data Finish { place: Int, votes: Int, regions: Int, wins: Bool }

fn finishes(rule: Rule, ending: Ending) -> [Finish; 3] {
  national = add_up(ending)
  for_each_runner(runner => {
    at = Int(runner)
    votes = national[at]
    carried = ending.count(it => it.sum() > 0 and it[at] * 10_000 / it.sum() >= rule.share)
    Finish {
      place: 1 + national.count(theirs => theirs > votes),
      votes,
      regions: carried,
      wins: national.count(theirs => theirs >= votes) == 1 and carried >= rule.regions,
    }
  })
}

fn verdict_json(outcomes: [[Finish; 3]]) -> Text {
  for runner in Runner.all {
    if outcomes.all(outcome => outcome[Int(runner)].wins) {
      return json.object().text("status", "won").text("winner", runner.name).finish()
    }
  }

  is_open = outcomes.any(outcome => outcome.any(finish => finish.wins))
  json.object().text("status", if is_open { "undecided" } else { "no_winner" }).finish()
}

fn candidate_json(runner: Runner, outcomes: [[Finish; 3]]) -> Text {
  own = outcomes.map(outcome => outcome[Int(runner)])
  (places, votes, carried) =
    (own.map(it => it.place), own.map(it => it.votes), own.map(it => it.regions))
  json.object()
    .text("code", runner.name)
    .text("name", runner.title)
    .bool("can_win", own.any(finish => finish.wins))
    .object("best", finish_json(places.min(), votes.max(), carried.max()))
    .object("worst", finish_json(places.max(), votes.min(), carried.min()))
    .finish()
}

fn finish_json(place: Int?, votes: Int?, carried: Int?) -> Writer {
  json.object().int("place", place).int("votes", votes).int("regions", carried)
}

// ## The night

// `pages` has the path and the body of each reply that takes `?at`, and `item` is in the feed.
data Published { pages: List<(Text, Text)>, item: Text }

type Night {
  center: Center,
  cat: TestClient,
  rule: Rule,
  rows: List<Row> = Place.all.map(place => Row { place }),
  facts: List<(Place, Text)> = [],
  published: List<Published> = [],
}

// Takes these steps on the server and in the model, and expects the same of both.
pub fn expect_same_night(rule: Rule, steps: [Step]) {
  center = open(rule)
  var night = Night { center, cat: hire(center.admin, "cat", "clerk"), rule }
  night.publish([("event", `"opened"`)])
  for step in steps {
    wait(10s)
    match step {
      :by_ann(place, paper) => night.enter(night.center.ann, place, paper.figures(place))
      :by_bob(place, paper) => night.enter(night.center.bob, place, paper.figures(place))
      :by_cat(place, paper) => night.enter(night.cat, place, paper.figures(place))
      :by_both(place, paper) => for clerk in [night.center.ann, night.center.bob] {
        night.enter(clerk, place, paper.figures(place))
      }
      :cat_copies(place, earlier) => {
        sheets = night.rows[Int(place)].entries.map(entry => entry.1)
        copied = if earlier is :first { sheets.first() } else { sheets.last() }
        if copied is some(figures) { night.enter(night.cat, place, figures) }
      }
      :cat_supervises(place) => night.supervise(place)
      :recount(place) => night.order(place, "recount")
      :annul(place) => night.order(place, "annulment")
      :replace_ann => {
        night.center.ann = night.replace_clerk(night.center.ann)
        night.expect_stations()
      }
      :replace_bob => {
        night.center.bob = night.replace_clerk(night.center.bob)
        night.expect_stations()
      }
      :read_worklists => night.expect_worklists()
      :crash => {
        kill()
        start([])
      }
    }
  }

  night.expect_publications()
  night.expect_stations()
}

fn open(rule: Rule) -> Center {
  admin = log_in("admin")
  candidates =
    Runner.all.map(it => json.object().text("code", it.name).text("name", it.title).finish())
  election = json.object()
    .text("name", "Mayor")
    .raw_list("candidates", candidates)
    .texts("regions", regions)
    .object(
      "rule",
      json.object().put("min_share_basis_points", rule.share).put("min_regions", rule.regions),
    )
    .finish()
  expect admin.put("/election", election).status() == 200
  expect anonymous().get("/election").body == election

  for (region, district) in districts() {
    places = Place.all.filter(place => place.region == region and place.district == district)
    stations = places.map(place => (place.name, place.voters))
    expect put_district(admin, region, district, stations).status() == 204
  }

  center = Center {
    admin,
    ann: hire(admin, "ann", "clerk"),
    bob: hire(admin, "bob", "clerk"),
    sue: hire(admin, "sue", "supervisor"),
  }

  expect admin.post("/election/open", "").status() == 204
  center
}

fn districts() -> List<(Text, Text)> {
  var found = List<(Text, Text)>()
  for place in Place.all { found.push_unique((place.region, place.district)) }
  found
}

fn Night.enter(edit self, clerk: TestClient, place: Place, figures: Figures) {
  var row = copy @rows[Int(place)]

  // This names the candidates in another order than the election's.
  reply = enter(
    clerk,
    place.name,
    sheet_json(
      [figures.votes[1], figures.votes[2], figures.votes[0]],
      figures.invalid,
      row.round,
      figures.cast,
    ),
  )

  if row.is_annulled {
    return expect_refusal(reply, "annulled", "The station has been annulled.")
  }

  if row.status() is "held" | "accepted" {
    return expect_refusal(reply, "entries_complete", "This round already has all of its entries.")
  }

  if row.has_entry_by(clerk) {
    return expect_refusal(reply, "same_clerk", "A different clerk has to make the next entry.")
  }

  if row.is_known_to(clerk) {
    return expect_refusal(
      reply,
      "figures_seen",
      "You may have seen this sheet's entries as a supervisor, so another clerk has to enter it.",
    )
  }

  row.entries.push((clerk.name, figures))
  row.has_figures = true
  expect reply.status() == 201 and reply.body == row.json()
  @record(row, "entry", clerk, ("sheet", figures.json().finish()))
}

fn Night.order(edit self, place: Place, kind: Str) {
  was = @rows[Int(place)]
  reason = "Complaint {@facts.size}"
  body = json.object().put("round", was.round).put("reason", reason).finish()
  reply = @center.sue.post("/stations/{place.name}/{kind}s", body)
  if kind == "annulment" and was.is_annulled {
    return expect_refusal(reply, "annulled", "The station has been annulled.")
  }

  row = if kind == "recount" {
    Row { place, round: was.round + 1 }
  } else {
    Row { ..was, is_annulled: true }
  }

  expect reply.status() == 201 and reply.body == row.json()
  @record(row, kind, @center.sue, ("reason", json.quote(reason)))
}

fn Night.supervise(edit self, looks_at: Place?) {
  expect move_to(@center.admin, "cat", "supervisor").status() == 200
  @expect_holds(@cat)
  if looks_at is some(place) {
    @expect_facts(@cat, place)
    edit row = @rows[Int(place)]
    row.is_read_by_cat = row.has_figures
  }

  expect move_to(@center.admin, "cat", "clerk").status() == 200
}

fn Night.replace_clerk(edit self, clerk: TestClient) -> TestClient {
  expect disable(@center.admin, clerk.name).status() == 204
  for row in copy @rows {
    if row.is_waiting() and row.has_entry_by(clerk) {
      entries = row.entries.filter(entry => entry.0 != clerk.name)
      @record(Row { ..row, entries }, "set_aside", @center.admin, ("clerk", json.quote(clerk.name)))
    }
  }

  hire(@center.admin, "{clerk.name}2", "clerk")
}

// This compares the whole body, so that a refusal can't hint at anyone's figures.
fn expect_refusal(reply: Reply, code: Str, message: Str) {
  expect reply.status() == 409
  expect reply.body == json.object().text("error", code).text("message", message).finish()
}

// `detail` is the name and the JSON of the fact's sheet, reason or clerk.
fn Night.record(edit self, row: Row, kind: Str, author: TestClient, detail: (Text, Text)) {
  place = row.place
  was = replace(edit @rows[Int(place)], row)
  position = @facts.count(fact => fact.0 == place)
  at = recent_time(@center.sue.get("/stations/{place.name}/facts"), "facts.{position}.at")
  fact =
    json.object().text("kind", kind).put("by", author.name).put("at", at).put("round", was.round)
  @facts.push((place, fact.raw(detail.0, detail.1).finish()))

  if row.group() != was.group() {
    event = if kind == "entry" { "accepted" } else { kind }
    @publish([("event", json.quote(event)), ("station", json.quote(place.name)), detail])
  }

  expect anonymous().get("/results").body == @published[@published.size - 1].pages[0].1
}

fn recent_time(reply: Reply, path: Str) -> Text {
  expect reply.is_time_near(path, 0s)
  reply.text_at(path)
}

// `cause` has the names and the JSON of the fields that say why it was published.
fn Night.publish(edit self, cause: [(Text, Text)]) {
  number = @published.size + 1
  at = recent_time(anonymous().get("/results"), "published_at")
  outcomes = endings(@rows).map(ending => finishes(@rule, ending))
  verdict = verdict_json(outcomes)

  var item = json.object().put("publication", number).put("published_at", at)
  for (name, value) in cause { item = item.raw(name, value) }
  item = item.raw("verdict", verdict).object("total", total_json(@rows))

  results = json.object()
    .put("publication", number)
    .put("published_at", at)
    .raw("verdict", verdict)
    .object("total", total_json(@rows))
    .raw_list("candidates", Runner.all.map(runner => candidate_json(runner, outcomes)))
    .raw_list("regions", regions.map(region => area_json(region, @inside(region))))

  var pages: List<(Text, Text)> = [("/results", results.finish())]
  for region in regions {
    codes = districts().filter(it => it.0 == region).map(it => it.1)
    parts = codes.map(code => area_json(code, @inside(region, code)))
    page = totals_page(number, @inside(region)).raw_list("districts", parts)
    pages.push(("/regions/{region}", page.finish()))
    for code in codes {
      path = "/regions/{region}/districts/{code}"
      pages.push((path, totals_page(number, @inside(region, code)).finish()))
    }
  }

  @published.push(Published { pages, item: item.finish() })
}

fn totals_page(number: Int, rows: [Row]) -> Writer {
  json.object().put("publication", number).object("total", total_json(rows))
}

fn Night.inside(self, region: Str, district: Str? = none) -> List<Row> {
  @rows.filter(row => {
    row.place.region == region and row.place.district == (district else row.place.district)
  })
}

fn Night.expect_publications(self) {
  latest = @published.size
  for at, published in @published {
    for (path, body) in published.pages {
      expect anonymous().get("{path}?at={at + 1}").body == body
      if at + 1 == latest { expect anonymous().get(path).body == body }
    }
  }

  expect anonymous().get("/results?at={latest + 1}").status() == 404
  for after in [0, latest - 1, latest] {
    items = @published[after..].map(published => published.item)
    expect anonymous().get("/publications?after={after}").body
      == json.object().raw_list("publications", items).put("latest", latest).finish()
  }
}

fn Night.expect_stations(self) {
  expect_list("/stations", @rows)
  for status in ["awaiting", "entered_once", "disputed", "held", "accepted", "annulled"] {
    expect_list("/stations?status={status}", @rows.filter(row => row.status() == status))
  }

  @expect_worklists()
  for (region, district) in districts() {
    expect_list("/regions/{region}/districts/{district}/stations", @inside(region, district))
  }

  for row in @rows {
    expect anonymous().get("/stations/{row.place.name}").body == row.json()
    @expect_facts(@center.sue, row.place)
  }
}

fn Night.expect_facts(self, supervisor: TestClient, place: Place) {
  facts = @facts.filter(fact => fact.0 == place).map(fact => fact.1)
  expect supervisor.get("/stations/{place.name}/facts").body
    == json.object().raw_list("facts", facts).finish()
}

fn Night.expect_holds(self, supervisor: TestClient) {
  holds = largest_first(@rows.filter(row => row.status() == "held"))
  expect supervisor.get("/holds").body
    == json.object().raw_list("stations", holds.map(row => row.hold_json())).finish()
}

fn Night.expect_worklists(self) {
  @expect_holds(@center.sue)
  for clerk in [@center.ann, @center.bob, @cat] {
    queue = largest_first(@rows.filter(row => {
      row.is_waiting() and not row.has_entry_by(clerk) and not row.is_known_to(clerk)
    }))

    expect_list("/queue", queue, clerk)
    for status in ["entered_once", "disputed"] {
      expect_list("/queue?status={status}", queue.filter(row => row.status() == status), clerk)
    }
  }
}

fn largest_first(rows: [Row]) -> List<Row> {
  rows.sorted_by(row => (-row.place.voters, row.place.name))
}

fn expect_list(path: Str, rows: [Row], reader: TestClient? = none) {
  expect (reader else anonymous()).get(path).body
    == json.object().raw_list("stations", rows.map(row => row.json())).finish()
}
