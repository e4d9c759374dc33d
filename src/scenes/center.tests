// The helpers that the scenes share. A scene runs the real server on a simulated network, disk and
// clock. Each other file in this folder has one subject's scenes, and the helpers that only they
// use.
import json
import server/members
import server/rules
import server/saved_state
import server/scenarios {
  Reply, TestClient, anonymous, as_user, checkpoint, kill, main_host, start,
}
import ../main
import ../state { database }

// ## Starting the server

pub fn with_server(scene: fn()) {
  scenarios.run(main.main, settings: ["ADMIN_NAME=admin", "ADMIN_PASSWORD=admin password"], scene)
}

// Starts a server that's stopped. Returns the error that it exits with, or none if it serves.
pub fn try_start_with(settings: [Text]) -> Text? {
  since = checkpoint()
  start(settings)
  [code] = since.exit_codes() else return none
  expect code != 0 and anonymous().get("/healthz").end is not :status(_)
  since.log_lines().last() else ""
}

// Kills the server, and tries to start it with this administrator.
pub fn try_start(name: Str, password: Str) -> Text? {
  kill()
  try_start_with(["ADMIN_NAME={name}", "ADMIN_PASSWORD={password}"])
}

// ## Accounts

pub fn try_log_in(name: Str) -> Reply {
  anonymous().post("/login", "name={name}&password={name}+password", :form)
}

pub fn log_in(name: Str) -> TestClient { as_user(name).with_login(try_log_in(name)) }

pub fn change_password(worker: TestClient, current: Str, next: Str) -> Reply {
  body = json.object().put("old_password", current).put("new_password", next).finish()
  worker.post("/password", body)
}

pub fn account_json(name: Str, role: Str) -> Text {
  json.object().put("name", name).put("password", "{name} password").put("role", role).finish()
}

// Adds an account, and logs in to it.
pub fn hire(admin: TestClient, name: Str, role: Str) -> TestClient {
  expect admin.post("/accounts", account_json(name, role)).status() == 201
  log_in(name)
}

pub fn account_id(admin: TestClient, name: Str) -> Text {
  listed = admin.get("/accounts")
  for at in 0..listed.int_at("accounts.size") {
    if listed.text_at("accounts.{at}.name") == name { return listed.text_at("accounts.{at}.id") }
  }

  panic("there's no such account")
}

pub fn disable(admin: TestClient, name: Str) -> Reply {
  admin.post("/accounts/{account_id(admin, name)}/disable", "")
}

// Disables an account, but leaves its entries waiting. A disabling that's cut short does that, and
// so did every disabling before set-asides (src/older_data.stet).
pub fn shut_out_only(id: Str) {
  kill()
  main_host().run_function(() => {
    with saved_state.Store = database.open() {
      database.change(rules.no_caller(), (_, tx) => {
        members.disable(edit tx, id, members.allowed_by_app(), database)
      })

      database.close()
    }
  })

  start([])
}

pub fn role_json(role: Str) -> Text { json.object().put("role", role).finish() }

pub fn move_to(admin: TestClient, name: Str, role: Str) -> Reply {
  admin.post("/accounts/{account_id(admin, name)}/role", role_json(role))
}

pub fn expect_moved(admin: TestClient, name: Str, roles: [Str]) {
  for role in roles {
    reply = move_to(admin, name, role)
    expect reply.status() == 200 and reply.text_at("role") == role
  }
}

// ## Setting up

// An election or a sheet has the first two of these, or all three.
const candidates: List<(Text, Text)> = [("ada", "Ada"), ("bo", "Bo"), ("cy", "Cy")]

// To win takes a quarter of the votes in every region.
fn election_between(runners: Int, regions: [Text]) -> Text {
  listed = candidates[..runners].map(
    ((code, name)) => json.object().text("code", code).text("name", name).finish()
  )
  rule = json.object().put("min_share_basis_points", 2500).put("min_regions", regions.size)
  json.object()
    .text("name", "President")
    .raw_list("candidates", listed)
    .texts("regions", regions)
    .object("rule", rule)
    .finish()
}

pub const election_json = election_between(3, ["north", "south"])

// `stations` has each one's code and voters.
pub data District { region: Text, code: Text, stations: List<(Text, Int)> }
pub data Country { election: Text, districts: List<District> }

// Ada, Bo and Cy stand at four stations, with 300 voters between them.
const two_regions = Country {
  election: election_json,
  districts: [
    District { region: "north", code: "hills", stations: [("n1", 100), ("n2", 60)] },
    District { region: "north", code: "lakes", stations: [("n3", 40)] },
    District { region: "south", code: "coast", stations: [("s1", 100)] },
  ],
}

// Ada and Bo stand at the stations n1, n2 and so on, which have these numbers of voters.
pub fn one_district(voters: [Int]) -> Country {
  stations = List.filled_by(voters.size, at => ("n{at + 1}", voters[at]))
  Country {
    election: election_between(2, ["north"]),
    districts: [District { region: "north", code: "hills", stations }],
  }
}

pub fn put_district(
  admin: TestClient,
  region: Str,
  district: Str,
  stations: [(Str, Int)],
) -> Reply {
  items =
    stations.map(((code, registered)) => "\{\"code\": \"{code}\", \"registered\": {registered}}")
  admin.put("/regions/{region}/districts/{district}", "\{\"stations\": [{items.join(", ")}]}")
}

pub fn set_up(admin: TestClient, country: Country = two_regions) {
  expect admin.put("/election", country.election).status() == 200
  for district in country.districts {
    stations = district.stations.map(((code, voters)) => (code[..], voters))
    expect put_district(admin, district.region, district.code, stations).status() == 204
  }
}

pub fn open_count(admin: TestClient, country: Country = two_regions) {
  set_up(admin, country)
  expect admin.post("/election/open", "").status() == 204
}

pub data Center { admin: TestClient, ann: TestClient, bob: TestClient, sue: TestClient }

// Opens the count, with the clerks Ann and Bob, and Sue as their supervisor.
pub fn open_center() -> Center {
  admin = log_in("admin")
  open_count(admin)
  Center {
    admin,
    ann: hire(admin, "ann", "clerk"),
    bob: hire(admin, "bob", "clerk"),
    sue: hire(admin, "sue", "supervisor"),
  }
}

// ## Posting facts

// A sheet's own total is right unless `cast` is given.
pub fn sheet_json(votes: [Int], invalid: Int = 0, round: Int = 1, cast: Int? = none) -> Text {
  var named = json.object()
  for at, figure in votes { named = named.put(candidates[at].0, figure) }
  json.object()
    .put("round", round)
    .object("votes", named)
    .put("invalid", invalid)
    .put("cast", cast else (votes.sum() + invalid))
    .finish()
}

pub fn enter(clerk: TestClient, station: Str, sheet: Str) -> Reply {
  clerk.post("/stations/{station}/entries", sheet)
}

// Has both clerks enter a sheet, and returns the second's reply.
pub fn Center.enter_twice(self, station: Str, sheet: Str) -> Reply {
  expect enter(@ann, station, sheet).text_at("status") == "entered_once"
  enter(@bob, station, sheet)
}

// Makes these entries in order, and returns how the station stands after the last.
pub fn enter_all(station: Str, entries: [(TestClient, Text)]) -> Text {
  replies = entries.map(((clerk, sheet)) => enter(clerk, station, sheet))
  expect replies.all(reply => reply.status() == 201)
  standing(replies[replies.size - 1])
}

// `kind` is "recounts" or "annulments".
pub fn order(supervisor: TestClient, kind: Str, station: Str, round: Int = 1) -> Reply {
  body = json.object().put("round", round).put("reason", "A complaint").finish()
  supervisor.post("/stations/{station}/{kind}", body)
}

// ## Reading replies

pub fn expect_conflict(reply: Reply, code: Str) {
  expect reply.status() == 409 and reply.text_at("error") == code
}

// A station's status, followed by its doubt if it has one.
fn standing(station: Reply) -> Text {
  status = station.text_at("status")
  if station.body.contains("doubt") { "{status} {station.text_at("doubt")}" } else { status }
}

pub fn standing_of(station: Str) -> Text { standing(anonymous().get("/stations/{station}")) }

// The station's status after an entry, or else the refusal.
pub fn outcome(reply: Reply) -> Text {
  if reply.status() == 201 { standing(reply) } else { "{reply.status()} {reply.text_at("error")}" }
}

// Each of a station's facts, as in "entry by ann in 1".
pub fn story(supervisor: TestClient, station: Str) -> List<Text> {
  facts = supervisor.get("/stations/{station}/facts")
  List.filled_by(facts.int_at("facts.size"), at => {
    (kind, by) = (facts.text_at("facts.{at}.kind"), facts.text_at("facts.{at}.by"))
    "{kind} by {by} in {facts.int_at("facts.{at}.round")}"
  })
}

pub fn codes_in(page: Reply) -> List<Text> {
  List.filled_by(page.int_at("stations.size"), at => page.text_at("stations.{at}.code"))
}

pub fn latest_publication() -> Int { anonymous().get("/results").int_at("publication") }
