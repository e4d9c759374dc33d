// Helpers for the scenes, which run the real server on a simulated network, disk and clock.
import json
import server/scenarios { TestClient, anonymous, as_user }

pub const admin_settings: List<Text> = ["ADMIN_NAME=admin", "ADMIN_PASSWORD=admin password"]

pub fn log_in(name: Str) -> TestClient {
  as_user(name)
    .with_login(anonymous().post("/login", "name={name}&password={name}+password", :form))
}

pub fn account_json(name: Str, role: Str) -> Text {
  json.object().put("name", name).put("password", "{name} password").put("role", role).finish()
}

// Adds an account, and logs in to it.
pub fn hire(admin: TestClient, name: Str, role: Str) -> TestClient {
  expect admin.post("/accounts", account_json(name, role)).status() == 201
  log_in(name)
}

// To win takes a quarter of the votes in both regions.
pub const election_json = """
  \{"name": "President",
   "candidates": [\{"code": "ada", "name": "Ada"}, \{"code": "bo", "name": "Bo"},
                  \{"code": "cy", "name": "Cy"}],
   "regions": ["north", "south"],
   "rule": \{"min_share_basis_points": 2500, "min_regions": 2}}
  """
