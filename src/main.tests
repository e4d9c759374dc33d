// These tests run the real server on a simulated network, disk and clock.
import server/scenarios { anonymous }
import ./center { admin_settings, election_json, log_in }

fn with_server(scene: fn()) { scenarios.run(main, settings: admin_settings, scene) }

test "an administrator describes the election" with scenarios {
  with_server(() => {
    expect anonymous().put("/election", election_json).status() == 401
    expect log_in("admin").put("/election", election_json).text_at("candidates.1.name") == "Bo"
  })
}

test "an election that makes no sense is refused" with scenarios {
  with_server(() => {
    admin = log_in("admin")
    for (right, wrong) in [
      (`"bo"`, `"ada"`),
      (`"bo"`, `"Bo"`),
      (`"south"`, `"north"`),
      (`"south"`, `""`),
      ("2500", "0"),
      ("2500", "10001"),
      (`"min_regions": 2`, `"min_regions": 3`),
      (`"min_regions": 2`, `"min_regions": 0`),
    ] {
      expect admin.put("/election", election_json.replace(right, wrong)).status() == 400
    }
  })
}
