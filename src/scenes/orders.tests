// Recounts and annulments.
import tasks
import server/scenarios { anonymous }
import ./center { enter, hire, open_center, order, sheet_json, with_server }

with scenarios

test "a recount withdraws a winner until two clerks have entered the new sheet" {
  with_server(() => {
    center = open_center()
    _ = center.enter_twice("n1", sheet_json([100, 0, 0]))
    _ = center.enter_twice("s1", sheet_json([100, 0, 0]))
    expect anonymous().get("/results").text_at("verdict.winner") == "ada"

    expect order(center.sue, "recounts", "s1").int_at("round") == 2
    recounting = anonymous().get("/results")
    expect recounting.text_at("verdict.status") == "undecided"
    expect recounting.int_at("total.votes.ada") == 100
    expect recounting.int_at("total.registered.outstanding") == 200

    expect enter(center.ann, "s1", sheet_json([100, 0, 0])).text_at("error") == "wrong_round"
    _ = center.enter_twice("s1", sheet_json([90, 10, 0], round: 2))
    expect anonymous().get("/results").text_at("verdict.winner") == "ada"
  })
}

test "an annulled station has no votes and no outstanding voters" {
  with_server(() => {
    center = open_center()
    _ = center.enter_twice("s1", sheet_json([100, 0, 0]))
    expect order(center.sue, "annulments", "s1").text_at("status") == "annulled"

    results = anonymous().get("/results")
    expect results.int_at("total.votes.ada") == 0
    expect results.json_at("total.registered") == `{"accepted":0,"outstanding":200,"annulled":100}`
    expect results.text_at("verdict.status") == "no_winner"  // Nobody can now carry the south.
  })
}

test "only a supervisor gives orders, or sees who entered what" {
  with_server(() => {
    center = open_center()
    _ = enter(center.ann, "n1", sheet_json([57, 31, 9]))
    _ = enter(center.bob, "n1", sheet_json([31, 57, 9]))
    for kind in ["recounts", "annulments"] { expect order(center.ann, kind, "n1").status() == 403 }
    expect center.ann.get("/stations/n1/facts").status() == 403
    expect anonymous().get("/stations/n1/facts").status() == 401

    _ = order(center.sue, "recounts", "n1")
    facts = center.sue.get("/stations/n1/facts")
    expect facts.text_at("facts.0.by") == "ann" and facts.int_at("facts.0.sheet.votes.ada") == 57
    expect facts.text_at("facts.1.by") == "bob" and facts.int_at("facts.1.sheet.votes.ada") == 31
    expect facts.text_at("facts.2.kind") == "recount"
      and facts.text_at("facts.2.reason") == "A complaint"
  })
}

test "an administrator can't recount, annul or read a station's facts" {
  with_server(() => {
    center = open_center()
    _ = enter(center.ann, "n1", sheet_json([57, 31, 9]))
    _ = enter(center.bob, "n1", sheet_json([31, 57, 9]))
    expect center.admin.get("/stations/n1/facts").status() == 403
    for kind in ["recounts", "annulments"] {
      expect order(center.admin, kind, "n1").status() == 403
    }

    expect anonymous().get("/stations/n1").text_at("status") == "disputed"
    expect order(center.sue, "recounts", "n1").status() == 201
  })
}

test "a fact that names an earlier or a later round is refused" {
  with_server(() => {
    center = open_center()
    expect order(center.sue, "recounts", "n1").status() == 201
    for round in [0, 1, 3] {
      expect enter(center.ann, "n1", sheet_json([5, 0, 0], round: round)).text_at("error")
        == "wrong_round"
      for kind in ["recounts", "annulments"] {
        expect order(center.sue, kind, "n1", round).text_at("error") == "wrong_round"
      }
    }

    expect center.sue.get("/stations/n1/facts").int_at("facts.size") == 1
  })
}

test "an entry that races with a recount never counts toward the recounted sheet" {
  with_server(() => {
    center = open_center()
    sam = hire(center.admin, "sam", "supervisor")
    _ = enter(center.ann, "n1", sheet_json([5, 0, 0]))
    _ = simulate(only: [], () => tasks.map_index(3, at => match at {
      0 => enter(center.bob, "n1", sheet_json([5, 0, 0]))
      1 => order(center.sue, "recounts", "n1")
      else => order(sam, "recounts", "n1")
    }))

    station = anonymous().get("/stations/n1")
    expect station.int_at("round") == 2 and station.text_at("status") == "awaiting"
    expect anonymous().get("/results").int_at("total.votes.ada") == 0
  })
}
