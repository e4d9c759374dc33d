// Helpers for the scenes, which run the real server on a simulated network, disk and clock.
import server/scenarios { TestClient, anonymous, as_user }

pub const admin_settings: List<Text> = ["ADMIN_NAME=admin", "ADMIN_PASSWORD=admin password"]

pub fn log_in(name: Str) -> TestClient {
  as_user(name)
    .with_login(anonymous().post("/login", "name={name}&password={name}+password", :form))
}

// To win takes a quarter of the votes in both regions.
pub const election_json = """
  \{"name": "President",
   "candidates": [\{"code": "ada", "name": "Ada"}, \{"code": "bo", "name": "Bo"},
                  \{"code": "cy", "name": "Cy"}],
   "regions": ["north", "south"],
   "rule": \{"min_share_basis_points": 2500, "min_regions": 2}}
  """
