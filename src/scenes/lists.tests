// The pages of a list, and each worker's queue or holds.
import server/scenarios { anonymous }
import ./center { codes_in, enter, hire, log_in, open_center, set_up, sheet_json, with_server }

with scenarios

test "a list's second page goes on from its first" {
  with_server(() => {
    center = open_center()
    _ = center.enter_twice("n1", sheet_json([5, 0, 0]))
    for (path, field, expected) in [
      ("/stations/n1/facts?", "facts.0.by", ["ann", "bob"]),
      ("/stations?status=awaiting&", "stations.0.code", ["n2", "n3"]),
      ("/regions/north/districts/hills/stations?", "stations.0.code", ["n1", "n2"]),
    ] {
      first = center.sue.get("{path}limit=1")
      second = center.sue.get("{path}limit=1&from={first.text_at("next")}")
      expect first.text_at(field) == expected[0] and second.text_at(field) == expected[1]
    }
  })
}

test "a page has 1 to 500 rows" {
  with_server(() => {
    center = open_center()
    for path in [
      "/holds",
      "/publications",
      "/regions/north",
      "/regions/north/districts/hills/stations",
      "/stations",
      "/stations/n1/facts",
    ] {
      for (limit, status) in [(0, 400), (1, 200), (500, 200), (501, 400)] {
        expect center.sue.get("{path}?limit={limit}").status() == status
      }
    }
  })
}

// ## The queue and the holds

test "both lists need an election, and are empty until a sheet is entered" {
  with_server(() => {
    admin = log_in("admin")
    (path, role) = each(("/queue", "clerk"), ("/holds", "supervisor"))
    worker = hire(admin, "eve", role)
    expect worker.get(path).status() == 404
    set_up(admin)
    expect worker.get(path).body == `{"stations":[]}`
  })
}

test "a queue takes two statuses, and 1 to 500 rows" {
  with_server(() => {
    ann = open_center().ann
    for status in ["awaiting", "held", "accepted", "annulled", "queue", "Disputed", ""] {
      expect ann.get("/queue?status={status}").status() == 400
    }

    for (limit, status) in [(0, 400), (1, 200), (500, 200), (501, 400)] {
      expect ann.get("/queue?limit={limit}").status() == status
    }

    expect anonymous().get("/queue").status() == 401
  })
}

test "a queue's next page goes on from its last, whatever has happened to the stations" {
  with_server(() => {
    center = open_center()
    cat = hire(center.admin, "cat", "clerk")
    (sheet, other) = (sheet_json([5, 0, 0]), sheet_json([6, 0, 0]))
    for station in ["n3", "n2", "s1", "n1"] { _ = enter(center.ann, station, sheet) }
    first = cat.get("/queue?limit=2")
    expect codes_in(first) == ["n1", "s1"]

    // One station on each page is disputed, and the first page's last one leaves the list.
    for station in ["n1", "n2"] { _ = enter(center.bob, station, other) }
    _ = enter(cat, "s1", sheet)
    second = cat.get("/queue?limit=2&from={first.text_at("next")}")
    expect codes_in(second) == ["n2", "n3"] and not second.body.contains("next")

    // Bob's own entries take up no room on his page.
    expect center.bob.get("/queue?limit=1").body
      == "\{\"stations\":[{anonymous().get("/stations/n3").body}]}"
  })
}
