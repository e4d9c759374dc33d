// These tests run the real server on a simulated network, disk and clock.
import server/scenarios { anonymous }
import ./center { account_json, admin_settings, election_json, hire, log_in, put_district, set_up }

fn with_server(scene: fn()) { scenarios.run(main, settings: admin_settings, scene) }

test "an administrator describes the election" with scenarios {
  with_server(() => {
    expect anonymous().put("/election", election_json).status() == 401
    expect log_in("admin").put("/election", election_json).text_at("candidates.1.name") == "Bo"
  })
}

test "an election that makes no sense is refused" with scenarios {
  with_server(() => {
    admin = log_in("admin")
    for (right, wrong) in [
      (`"bo"`, `"ada"`),
      (`"bo"`, `"Bo"`),
      (`"south"`, `"north"`),
      (`"south"`, `""`),
      ("2500", "0"),
      ("2500", "10001"),
      (`"min_regions": 2`, `"min_regions": 3`),
      (`"min_regions": 2`, `"min_regions": 0`),
    ] {
      expect admin.put("/election", election_json.replace(right, wrong)).status() == 400
    }
  })
}

// ## Accounts

test "only an administrator adds accounts, and only for clerks and supervisors" with scenarios {
  with_server(() => {
    admin = log_in("admin")
    for worker in [hire(admin, "ann", "clerk"), hire(admin, "sue", "supervisor")] {
      expect worker.post("/accounts", account_json("eve", "clerk")).status() == 403
    }

    expect anonymous().post("/accounts", account_json("eve", "clerk")).status() == 401
    expect admin.post("/accounts", account_json("eve", "administrator")).status() == 400
    expect admin.post("/accounts", account_json("Ann", "clerk")).status() == 409

    listed = admin.get("/accounts")
    expect listed.int_at("accounts.size") == 3
    expect listed.text_at("accounts.2.role") == "supervisor"
  })
}

test "a disabled account is shut out at once" with scenarios {
  with_server(() => {
    admin = log_in("admin")
    ann = hire(admin, "ann", "clerk")
    id = admin.get("/accounts").text_at("accounts.1.id")
    expect admin.post("/accounts/{id}/disable", "").status() == 204
    expect ann.post("/logout", "").status() == 401
    expect anonymous().post("/login", "name=ann&password=ann+password", :form).status() == 403
  })
}

test "a worker replaces the password that the administrator chose" with scenarios {
  with_server(() => {
    ann = hire(log_in("admin"), "ann", "clerk")
    change = `{"old_password": "ann password", "new_password": "only ann knows"}`
    expect ann.post("/password", change).status() == 200
    expect anonymous().post("/login", "name=ann&password=ann+password", :form).status() == 401
    expect anonymous().post("/login", "name=ann&password=only+ann+knows", :form).status() == 200
  })
}

// ## The register

test "anyone can read the register, a page at a time" with scenarios {
  with_server(() => {
    expect anonymous().get("/election").status() == 404
    set_up(log_in("admin"))
    expect anonymous().get("/election").int_at("rule.min_regions") == 2
    expect anonymous().get("/stations/n2").body
      == `{"code":"n2","region":"north","district":"hills","registered":60,"round":1,"status":"awaiting"}`
    expect anonymous().get("/stations/n9").status() == 404

    first = anonymous().get("/stations?limit=3")
    second = anonymous().get("/stations?limit=3&from={first.text_at("next")}")
    expect first.int_at("stations.size") == 3 and second.text_at("stations.0.code") == "s1"
    expect anonymous().get("/regions/north/districts/hills/stations").int_at("stations.size") == 2
    expect anonymous().get("/regions/south/districts/hills/stations").status() == 404
  })
}

test "a district can be replaced or removed" with scenarios {
  with_server(() => {
    admin = log_in("admin")
    set_up(admin)
    expect put_district(admin, "north", "hills", [("n2", 70), ("n4", 5)]).status() == 204
    expect admin.get("/stations/n1").status() == 404
    expect admin.get("/stations/n2").int_at("registered") == 70

    expect admin.delete("/regions/north/districts/hills").status() == 204
    expect admin.get("/regions/north/districts/hills/stations").status() == 404
    expect admin.get("/stations").int_at("stations.size") == 2
  })
}

test "every station is registered once, in a region of the election" with scenarios {
  with_server(() => {
    admin = log_in("admin")
    expect put_district(admin, "north", "hills", [("n1", 1)]).status() == 404
    set_up(admin)
    expect put_district(admin, "west", "hills", [("w1", 1)]).status() == 404
    expect put_district(admin, "north", "hills", [("n4", -1)]).status() == 400
    expect put_district(admin, "north", "hills", [("n4", 1), ("n4", 1)]).status() == 409
    expect put_district(admin, "north", "hills", [("s1", 1)]).text_at("error") == "station_exists"
    expect admin.put("/election", election_json.replace("south", "west")).text_at("error")
      == "region_in_use"

    expect admin.get("/stations/n1").status() == 200  // A refusal changes nothing.
  })
}
