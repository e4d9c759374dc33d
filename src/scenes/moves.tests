// Moving a worker between clerk and supervisor.
import json
import tasks
import server/scenarios { Reply, TestClient, anonymous, start }
import ./center {
  account_id, codes_in, disable, enter, enter_all, expect_conflict, expect_moved, hire,
  latest_publication, log_in, move_to, one_district, open_center, order, role_json, set_up,
  sheet_json, standing_of, story, try_log_in, with_server,
}

with scenarios

// The statuses that a worker gets for the holds and for the queue.
fn list_statuses(worker: TestClient) -> [Int; 2] {
  [worker.get("/holds").status(), worker.get("/queue").status()]
}

test "the count goes on while workers change desks" {
  with_server(() => {
    admin = log_in("admin")
    set_up(admin, one_district([100; 5]))
    (ann, bob) = (hire(admin, "ann", "clerk"), hire(admin, "bob", "clerk"))
    (cy, sue) = (hire(admin, "cy", "clerk"), hire(admin, "sue", "supervisor"))
    sheet = sheet_json([70, 20], invalid: 2)

    // Cy is moved before the count.
    shown = json.object()
      .put("id", account_id(admin, "cy"))
      .put("name", "cy")
      .put("role", "supervisor")
      .put("disabled", false)
      .finish()
    for _ in 0..2 {
      reply = move_to(admin, "cy", "supervisor")
      expect reply.status() == 200 and reply.body == shown
      expect admin.get("/accounts").json_at("accounts.3") == shown
    }

    expect list_statuses(cy) == [200, 403]
    expect_moved(admin, "cy", ["clerk"])
    expect list_statuses(cy) == [403, 200]
    expect admin.post("/election/open", "").status() == 204 and latest_publication() == 1

    // These moves are refused.
    accounts = admin.get("/accounts").body
    path = "/accounts/{account_id(admin, "bob")}/role"
    expect [ann, sue, anonymous()].map(it => it.post(path, role_json("supervisor")).status())
      == [403, 403, 401]
    for role in ["administrator", "boss"] { expect move_to(admin, "bob", role).status() == 400 }
    expect admin.post("/accounts/nobody/role", role_json("clerk")).status() == 404
    expect move_to(admin, "admin", "clerk").status() == 403
    expect admin.get("/accounts").body == accounts

    // Sue's annulment outlasts her move.
    expect order(sue, "annulments", "n5").status() == 201 and latest_publication() == 2
    expect_moved(admin, "sue", ["clerk"])
    expect standing_of("n5") == "annulled"
    expect sue.get("/stations/n5/facts").status() == 403
    expect order(sue, "recounts", "n5").status() == 403
    expect enter_all("n1", [(sue, sheet), (bob, sheet)]) == "accepted" and latest_publication() == 3

    // So does Ann's entry.
    expect enter_all("n2", [(ann, sheet)]) == "entered_once"
    expect_moved(admin, "ann", ["supervisor"])
    expect standing_of("n2") == "entered_once" and latest_publication() == 3
    expect enter(ann, "n3", sheet).status() == 403
    expect story(ann, "n5") == ["annulment by sue in 1"]
    expect enter_all("n2", [(bob, sheet)]) == "accepted" and latest_publication() == 4
    expect anonymous().get("/results").int_at("total.votes.ada") == 140

    // Bob comes back as the same clerk.
    expect enter_all("n3", [(bob, sheet)]) == "entered_once"
    expect_moved(admin, "bob", ["supervisor", "clerk"])
    expect codes_in(bob.get("/queue")).is_empty()
    expect_conflict(enter(bob, "n3", sheet), "same_clerk")
    expect enter_all("n3", [(cy, sheet)]) == "accepted" and latest_publication() == 5

    // Cy is disabled as a supervisor.
    expect enter_all("n4", [(cy, sheet)]) == "entered_once"
    expect_moved(admin, "cy", ["supervisor"])
    expect disable(admin, "cy").status() == 204 and standing_of("n4") == "awaiting"
    expect story(ann, "n4") == ["entry by cy in 1", "set_aside by admin in 1"]
    expect ann.get("/stations/n4/facts").text_at("facts.1.clerk") == "cy"
    for role in ["clerk", "supervisor"] {
      expect_conflict(move_to(admin, "cy", role), "account_disabled")
    }

    start([])
    listed = admin.get("/accounts")
    for at, name in ["ann", "bob", "cy", "sue"] {
      expect listed.text_at("accounts.{at + 1}.name") == name
      expect listed.text_at("accounts.{at + 1}.role")
        == if name is "ann" | "cy" { "supervisor" } else { "clerk" }
      expect listed.json_at("accounts.{at + 1}.disabled") == "{name == "cy"}"
      expect try_log_in(name).status() == if name == "cy" { 403 } else { 200 }
    }

    results = anonymous().get("/results")
    expect results.int_at("publication") == 5 and results.int_at("total.votes.ada") == 210
    expect results.int_at("total.registered.outstanding") == 100
  })
}

test "an administrator who was shut out can't be moved, and a bad role is refused first" {
  with_server(() => {
    _ = hire(log_in("admin"), "ann", "clerk")
    start(["ADMIN_NAME=chief", "ADMIN_PASSWORD=chief password"])
    chief = log_in("chief")
    expect disable(chief, "ann").status() == 204
    accounts = chief.get("/accounts").body
    for role in ["clerk", "supervisor"] { expect move_to(chief, "admin", role).status() == 403 }
    for id in [account_id(chief, "admin"), account_id(chief, "ann"), "nobody"] {
      for body in [role_json("administrator"), role_json("Clerk"), `{"role":null}`, "\{}"] {
        expect chief.post("/accounts/{id}/role", body).status() == 400
      }
    }

    expect chief.get("/accounts").body == accounts
  })
}

// ## Races and failures

// Moves a worker while their write to n1 is under way. Expects it to leave n1 as `if_saved` by the
// time of the move's reply, or else to be refused.
fn expect_before_move_or_refused(
  admin: TestClient,
  author: Str,
  new_role: Str,
  if_saved: Str,
  write: concurrent fn() -> Reply,
) {
  path = "/accounts/{account_id(admin, author)}/role"
  seen = simulate(only: [], () => tasks.map_index(2, at => match at {
    0 => {
      expect admin.post(path, role_json(new_role)).status() == 200
      standing_of("n1")
    }
    else => "{write().status()}"
  }))

  expect seen.join(" ") == "{if_saved} 201" or seen.join(" ") == "awaiting 403"
  expect standing_of("n1") == seen[0]
}

test "an entry that races with its clerk's move either comes before it, or gets 403" {
  with_server(() => {
    center = open_center()
    expect_before_move_or_refused(center.admin, "ann", "supervisor", "entered_once", () => {
      enter(center.ann, "n1", sheet_json([5, 0, 0]))
    })
  })
}

test "an annulment that races with its supervisor's move either comes before it, or gets 403" {
  with_server(() => {
    center = open_center()
    expect_before_move_or_refused(center.admin, "sue", "clerk", "annulled", () => {
      order(center.sue, "annulments", "n1")
    })
  })
}

test "a move that races with a disabling leaves the account out, and its entry set aside" {
  with_server(() => {
    center = open_center()
    _ = enter(center.ann, "n1", sheet_json([5, 0, 0]))
    id = account_id(center.admin, "ann")
    statuses = simulate(only: [], () => tasks.map_index(2, at => match at {
      0 => center.admin.post("/accounts/{id}/disable", "").status()
      else => center.admin.post("/accounts/{id}/role", role_json("supervisor")).status()
    }))

    expect statuses[0] == 204 and statuses[1] is 200 | 409
    expect center.admin.get("/accounts").text_at("accounts.1.role")
      == if statuses[1] == 200 { "supervisor" } else { "clerk" }
    expect list_statuses(center.ann) == [401, 401] and try_log_in("ann").status() == 403
    expect standing_of("n1") == "awaiting"
  })
}

test "whatever fails, a move that was acknowledged is kept, and so is a look that was answered" {
  set_time_limit(5m)
  with_server(() => {
    center = open_center()
    sheet = sheet_json([5, 0, 0])
    _ = enter(center.ann, "n1", sheet)
    path = "/accounts/{account_id(center.admin, "sue")}/role"
    (looked, moved) = simulate(() => {
      (center.sue.get("/stations/n1/facts"), center.admin.post(path, role_json("clerk")))
    })

    if moved.end is :status(200) { expect list_statuses(center.sue) == [403, 200] }
    expect_moved(center.admin, "sue", ["clerk"])
    if looked.end is :status(200) {
      expect_conflict(enter(center.sue, "n1", sheet), "figures_seen")
    }
  })
}
