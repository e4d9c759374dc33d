// Helpers for the scenes, which run the real server on a simulated network, disk and clock.
import json
import server/scenarios { Reply, TestClient, anonymous, as_user }

pub const admin_settings: List<Text> = ["ADMIN_NAME=admin", "ADMIN_PASSWORD=admin password"]

pub fn try_log_in(name: Str) -> Reply {
  anonymous().post("/login", "name={name}&password={name}+password", :form)
}

pub fn log_in(name: Str) -> TestClient { as_user(name).with_login(try_log_in(name)) }

pub fn account_json(name: Str, role: Str) -> Text {
  json.object().put("name", name).put("password", "{name} password").put("role", role).finish()
}

// Adds an account, and logs in to it.
pub fn hire(admin: TestClient, name: Str, role: Str) -> TestClient {
  expect admin.post("/accounts", account_json(name, role)).status() == 201
  log_in(name)
}

pub fn account_id(admin: TestClient, name: Str) -> Text {
  listed = admin.get("/accounts")
  for at in 0..listed.int_at("accounts.size") {
    if listed.text_at("accounts.{at}.name") == name { return listed.text_at("accounts.{at}.id") }
  }

  panic("there's no such account")
}

pub fn disable(admin: TestClient, name: Str) -> Reply {
  admin.post("/accounts/{account_id(admin, name)}/disable", "")
}

pub fn role_json(role: Str) -> Text { json.object().put("role", role).finish() }

pub fn move_to(admin: TestClient, name: Str, role: Str) -> Reply {
  admin.post("/accounts/{account_id(admin, name)}/role", role_json(role))
}

// To win takes a quarter of the votes in both regions.
pub const election_json = """
  \{"name": "President",
   "candidates": [\{"code": "ada", "name": "Ada"}, \{"code": "bo", "name": "Bo"},
                  \{"code": "cy", "name": "Cy"}],
   "regions": ["north", "south"],
   "rule": \{"min_share_basis_points": 2500, "min_regions": 2}}
  """

pub fn put_district(
  admin: TestClient,
  region: Str,
  district: Str,
  stations: [(Str, Int)],
) -> Reply {
  items =
    stations.map(((code, registered)) => "\{\"code\": \"{code}\", \"registered\": {registered}}")
  admin.put("/regions/{region}/districts/{district}", "\{\"stations\": [{items.join(", ")}]}")
}

// Describes the election, and registers four stations with 300 voters between them.
pub fn set_up(admin: TestClient) {
  expect admin.put("/election", election_json).status() == 200
  expect put_district(admin, "north", "hills", [("n1", 100), ("n2", 60)]).status() == 204
  expect put_district(admin, "north", "lakes", [("n3", 40)]).status() == 204
  expect put_district(admin, "south", "coast", [("s1", 100)]).status() == 204
}

pub data Center { admin: TestClient, ann: TestClient, bob: TestClient, sue: TestClient }

// Opens the count, with the clerks Ann and Bob, and Sue as their supervisor.
pub fn open_center() -> Center {
  admin = log_in("admin")
  set_up(admin)
  expect admin.post("/election/open", "").status() == 204
  Center {
    admin,
    ann: hire(admin, "ann", "clerk"),
    bob: hire(admin, "bob", "clerk"),
    sue: hire(admin, "sue", "supervisor"),
  }
}

// A sheet's own total is right unless `cast` is given.
pub fn sheet_json(votes: [Int; 3], invalid: Int = 0, round: Int = 1, cast: Int? = none) -> Text {
  json.object()
    .put("round", round)
    .object("votes", json.object().put("ada", votes[0]).put("bo", votes[1]).put("cy", votes[2]))
    .put("invalid", invalid)
    .put("cast", cast else (votes.sum() + invalid))
    .finish()
}

pub fn enter(clerk: TestClient, station: Str, sheet: Str) -> Reply {
  clerk.post("/stations/{station}/entries", sheet)
}

// Has both clerks enter a sheet, and returns the second's reply.
pub fn Center.enter_twice(self, station: Str, sheet: Str) -> Reply {
  expect enter(@ann, station, sheet).text_at("status") == "entered_once"
  enter(@bob, station, sheet)
}

// `kind` is "recounts" or "annulments".
pub fn order(supervisor: TestClient, kind: Str, station: Str, round: Int = 1) -> Reply {
  body = json.object().put("round", round).put("reason", "A complaint").finish()
  supervisor.post("/stations/{station}/{kind}", body)
}
