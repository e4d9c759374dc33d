// Describing the election, registering its stations, and opening the count.
import json
import server/scenarios { anonymous }
import ./center {
  election_json, enter, hire, log_in, put_district, set_up, sheet_json, with_server,
}

with scenarios

// ## The election

test "an administrator describes the election" {
  with_server(() => {
    expect anonymous().put("/election", election_json).status() == 401
    expect log_in("admin").put("/election", election_json).text_at("candidates.1.name") == "Bo"
  })
}

test "a corrected election is the one that's counted" {
  with_server(() => {
    admin = log_in("admin")
    set_up(admin)
    expect admin.put("/election", election_json.replace("2500", "6000")).status() == 200
    expect anonymous().get("/election").int_at("rule.min_share_basis_points") == 6000

    // Half of the south would have been enough under the first rule.
    expect admin.post("/election/open", "").status() == 204
    for clerk in [hire(admin, "ann", "clerk"), hire(admin, "bob", "clerk")] {
      expect enter(clerk, "s1", sheet_json([50, 25, 25])).status() == 201
    }

    expect anonymous().get("/results").text_at("verdict.status") == "no_winner"
  })
}

test "an election that makes no sense is refused" {
  with_server(() => {
    admin = log_in("admin")
    for (right, wrong) in [
      (`"bo"`, `"ada"`),
      (`"bo"`, `"Bo"`),
      (`"south"`, `"north"`),
      (`"south"`, `""`),
      ("2500", "0"),
      ("2500", "10001"),
      (`"min_regions":2`, `"min_regions":3`),
      (`"min_regions":2`, `"min_regions":0`),
    ] {
      expect admin.put("/election", election_json.replace(right, wrong)).status() == 400
    }
  })
}

fn election_of(candidates: Int, regions: Int, name: Str) -> Text {
  runners = List.filled_by(
    candidates,
    at => json.object().text("code", "c{at}").text("name", name).finish(),
  )
  json.object()
    .text("name", name)
    .raw_list("candidates", runners)
    .texts("regions", List.filled_by(regions, at => "r{at}"))
    .raw("rule", `{"min_share_basis_points": 1, "min_regions": 1}`)
    .finish()
}

// test/largest.py shows that the largest district is allowed.
test "the setup's limits are exact" {
  with_server(() => {
    admin = log_in("admin")
    for (candidates, regions, letters, status) in [
      (1, 1, 1, 400),
      (101, 1, 1, 400),
      (2, 201, 1, 400),
      (2, 1, 201, 400),
      (2, 1, 0, 400),
      (100, 200, 1, 200),
      (2, 1, 200, 200),
    ] {
      election = election_of(candidates, regions, "é".repeat(letters))
      expect admin.put("/election", election).status() == status
    }

    expect put_district(admin, "r0", "d", [("s".repeat(40), 1_000_000)]).status() == 204
    expect put_district(admin, "r0", "d", [("s".repeat(41), 1)]).status() == 400
    expect put_district(admin, "r0", "d", [("s", 1_000_001)]).status() == 400

    codes = List.filled_by(5_001, at => "s{at}")
    expect put_district(admin, "r0", "d", codes.map(code => (code[..], 1))).status() == 400
  })
}

// ## The register

test "anyone can read the register, a page at a time" {
  with_server(() => {
    expect anonymous().get("/election").status() == 404
    set_up(log_in("admin"))
    expect anonymous().get("/election").int_at("rule.min_regions") == 2
    expect anonymous().get("/stations/n2").body
      == `{"code":"n2","region":"north","district":"hills","registered":60,"round":1,"status":"awaiting"}`
    expect anonymous().get("/stations/n9").status() == 404

    first = anonymous().get("/stations?limit=3")
    second = anonymous().get("/stations?limit=3&from={first.text_at("next")}")
    expect first.int_at("stations.size") == 3 and second.text_at("stations.0.code") == "s1"
    expect anonymous().get("/regions/north/districts/hills/stations").int_at("stations.size") == 2
    expect anonymous().get("/regions/south/districts/hills/stations").status() == 404
  })
}

test "a district can be replaced or removed" {
  with_server(() => {
    admin = log_in("admin")
    set_up(admin)
    expect put_district(admin, "north", "hills", [("n2", 70), ("n4", 5)]).status() == 204
    expect admin.get("/stations/n1").status() == 404
    expect admin.get("/stations/n2").int_at("registered") == 70

    expect admin.delete("/regions/north/districts/hills").status() == 204
    expect admin.get("/regions/north/districts/hills/stations").status() == 404
    expect admin.get("/stations").int_at("stations.size") == 2
  })
}

test "every station is registered once, in a region of the election" {
  with_server(() => {
    admin = log_in("admin")
    expect put_district(admin, "north", "hills", [("n1", 1)]).status() == 404
    set_up(admin)
    expect put_district(admin, "west", "hills", [("w1", 1)]).status() == 404
    expect put_district(admin, "north", "hills", [("n4", -1)]).status() == 400
    expect put_district(admin, "north", "hills", [("n4", 1), ("n4", 1)]).status() == 409
    expect put_district(admin, "north", "hills", [("s1", 1)]).text_at("error") == "station_exists"
    expect admin.put("/election", election_json.replace("south", "west")).text_at("error")
      == "region_in_use"

    expect admin.get("/stations/n1").status() == 200  // A refusal changes nothing.
  })
}

// ## Opening the count

test "the count opens once every region has a station, and then the setup is fixed" {
  with_server(() => {
    admin = log_in("admin")
    expect admin.post("/election/open", "").status() == 404
    _ = admin.put("/election", election_json)
    _ = put_district(admin, "north", "hills", [("n1", 100)])
    expect admin.post("/election/open", "").text_at("error") == "empty_region"

    set_up(admin)
    expect admin.post("/election/open", "").status() == 204
    for reply in [
      admin.post("/election/open", ""),
      admin.put("/election", election_json),
      put_district(admin, "north", "woods", [("n4", 1)]),
      admin.delete("/regions/north/districts/hills"),
    ] {
      expect reply.text_at("error") == "already_open"
    }
  })
}
