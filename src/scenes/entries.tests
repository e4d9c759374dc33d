// Entering sheets. src/station.tests tries the decision on a sheet without a server.
import json
import tasks
import server/scenarios { Reply, TestClient, anonymous }
import ./center { enter, hire, log_in, open_center, sheet_json, standing_of, story, with_server }

with scenarios

test "a sheet is hidden until a second clerk agrees, and then counts at every level" {
  with_server(() => {
    center = open_center()
    sheet = sheet_json([57, 31, 9], invalid: 2)
    expect enter(center.ann, "n1", sheet).status() == 201
    expect enter(center.ann, "n1", sheet).text_at("error") == "same_clerk"
    expect not center.bob.get("/stations/n1").body.contains("57")
    expect anonymous().get("/results").int_at("publication") == 1

    expect enter(center.bob, "n1", sheet).text_at("status") == "accepted"
    expect anonymous().get("/stations/n1").int_at("sheet.cast") == 99
    for path in ["/results", "/regions/north", "/regions/north/districts/hills"] {
      reply = anonymous().get(path)
      expect reply.int_at("publication") == 2 and reply.int_at("total.invalid") == 2
      expect reply.json_at("total.votes") == `{"ada":57,"bo":31,"cy":9}`
    }
  })
}

test "doubtful sheets are held, and their voters stay outstanding" {
  with_server(() => {
    center = open_center()
    _ = enter(center.ann, "n1", sheet_json([57, 31, 9]))
    _ = enter(center.bob, "n1", sheet_json([31, 57, 9]))
    cat = hire(center.admin, "cat", "clerk")
    expect enter(cat, "n1", sheet_json([57, 9, 31])).text_at("doubt") == "entries_differ"
    expect center.enter_twice("n2", sheet_json([1, 2, 3], cast: 7)).text_at("doubt")
      == "does_not_add_up"
    expect center.enter_twice("n3", sheet_json([41, 0, 0])).text_at("doubt") == "exceeds_register"

    held = anonymous().get("/stations?status=held")
    expect held.int_at("stations.size") == 3 and not held.body.contains("votes")
    expect anonymous().get("/results").int_at("total.registered.outstanding") == 300
  })
}

test "only a clerk enters a sheet, and only a complete one for a station in an open count" {
  with_server(() => {
    sheet = sheet_json([1, 2, 3])
    cat = hire(log_in("admin"), "cat", "clerk")
    expect enter(cat, "n1", sheet).text_at("error") == "not_open"

    center = open_center()
    expect enter(anonymous(), "n1", sheet).status() == 401
    expect enter(center.sue, "n1", sheet).status() == 403
    expect enter(center.admin, "n1", sheet).status() == 403
    expect enter(cat, "n9", sheet).status() == 404
    for wrong in [`"dee":3`, `"cy":3,"dee":0`, `"cy":-3`, `"cy":3,"cy":4`] {
      expect enter(cat, "n1", sheet.replace(`"cy":3`, wrong)).status() == 400
    }
  })
}

test "the limits on a figure and a reason are exact" {
  with_server(() => {
    center = open_center()
    expect enter(center.ann, "n1", sheet_json([1_000_000_001, 0, 0], cast: 1)).status() == 400
    most = sheet_json([1_000_000_000; 3], 1_000_000_000, cast: 1_000_000_000)
    expect center.enter_twice("n1", most).text_at("doubt") == "does_not_add_up"

    for (reason, status) in [(" ", 400), ("é".repeat(501), 400), ("é".repeat(500), 201)] {
      body = json.object().put("round", 1).put("reason", reason).finish()
      expect center.sue.post("/stations/n1/recounts", body).status() == status
    }
  })
}

// ## Races and failures

test "of clerks who enter a sheet at the same time, two different ones count it once" {
  with_server(() => {
    center = open_center()
    clerks = [center.ann, center.ann, center.bob, hire(center.admin, "cat", "clerk")]
    statuses = simulate(
      only: [],
      () => tasks.map_index(4, at => enter(clerks[at], "n1", sheet_json([5, 0, 0])).status()),
    )
    expect statuses.sorted() == [201, 201, 409, 409] and statuses[..2].has(409)
    expect anonymous().get("/results").int_at("total.votes.ada") == 5
  })
}

test "of clerks who all type something different at the same time, three get their entry in" {
  with_server(() => {
    center = open_center()
    others = ["cat", "dee"].map(name => hire(center.admin, name, "clerk"))
    clerks = [center.ann, center.ann, center.bob, others[0], others[1]]
    statuses = simulate(
      only: [],
      () => tasks.map_index(5, at => enter(clerks[at], "n1", sheet_json([at, 0, 0])).status()),
    )
    expect statuses.sorted() == [201, 201, 201, 409, 409] and statuses[..2].has(409)
    expect standing_of("n1") == "held entries_differ" and story(center.sue, "n1").size == 3
  })
}

fn confirm(clerk: TestClient, at: Int) -> Reply {
  station = ["n1", "s1"][at]
  enter(clerk.with_header("idempotency-key", station), station, sheet_json([100, 0, 0]))
}

test "whatever fails, an acknowledged sheet is kept and a retry doesn't count it twice" {
  set_time_limit(5m)
  with_server(() => {
    center = open_center()
    for at in 0..2 { _ = confirm(center.ann, at) }
    replies = simulate(() => tasks.map_index(2, at => confirm(center.bob, at)))

    accepted = anonymous().get("/stations?status=accepted")
    for reply in replies {
      if reply.end is :status(201) { expect accepted.contains(reply.text_at("code")) }
    }

    expect anonymous().get("/results").int_at("total.votes.ada")
      == 100 * accepted.int_at("stations.size")

    for at in 0..2 { expect confirm(center.bob, at).status() == 201 }
    results = anonymous().get("/results")
    expect results.int_at("publication") == 3 and results.int_at("total.votes.ada") == 200
    expect results.text_at("verdict.winner") == "ada"
  })
}
