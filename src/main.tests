// These tests run the real server on a simulated network, disk and clock.
import json
import tasks
import server/access_test { Customer }
import server/request_search
import server/scenarios { Reply, TestClient, anonymous, power_loss, set_disk_fault, start, wait }
import server/two_worlds
import ./scenes/center {
  Center, account_id, codes_in, disable, disable_the_old_way, enter, enter_all, expect_conflict,
  expect_moved, hire, latest_publication, list_statuses, log_in, move_to, one_district, open_center,
  open_count, order, role_json, set_up, sheet_json, standing_of, story, try_log_in, try_start,
  with_server,
}
import ./scenes/model { Ballot, Earlier, Paper, Place, Rule, Runner, Step }

// ## Recounts and annulments

test "a supervisor is only shown a waiting entry once that's on record" with scenarios {
  with_server(() => {
    center = open_center()
    sue = center.sue.with_header("idempotency-key", "same")
    _ = enter(center.ann, "n1", sheet_json([57, 31, 9]))
    expect story(sue, "n1") == ["entry by ann in 1"]
    _ = center.enter_twice("n2", sheet_json([5, 0, 0]))
    _ = enter(center.bob, "n1", sheet_json([31, 57, 9]))

    // Only Bob's entry at n1 needs anything saved.
    set_disk_fault(:full)
    refused = sue.get("/stations/n1/facts")
    expect refused.status() == 507 and not refused.body.contains("votes")
    expect sue.get("/stations/n1/facts?limit=1").text_at("facts.0.by") == "ann"
    expect story(sue, "n2").size == 2

    set_disk_fault(:ok)
    wait(1m)
    expect story(sue, "n1") == ["entry by ann in 1", "entry by bob in 1"]
  })
}

// ## Changes of staff

test "the count goes on through disabled clerks and a new administrator" with scenarios {
  with_server(() => {
    admin = log_in("admin")
    open_count(admin, one_district([100; 6]))
    (ann, bob) = (hire(admin, "ann", "clerk"), hire(admin, "bob", "clerk"))
    (cy, dee) = (hire(admin, "cy", "clerk"), hire(admin, "dee", "clerk"))
    sue = hire(admin, "sue", "supervisor")
    sheet = sheet_json([70, 20], invalid: 2)
    slip = sheet_json([71, 20], invalid: 2, cast: 92)
    recounted = sheet_json([70, 20], invalid: 2, round: 2)

    // Ann forgets her password.
    expect enter(ann, "n1", sheet).status() == 201
    expect disable(admin, "ann").status() == 204
    n1 = anonymous().get("/stations/n1")
    expect n1.text_at("status") == "awaiting" and n1.int_at("round") == 1
    expect anonymous().get("/stations?status=awaiting").text_at("stations.0.code") == "n1"
    expect anonymous().get("/stations?status=entered_once").int_at("stations.size") == 0
    expect latest_publication() == 1

    ann2 = hire(admin, "ann2", "clerk")
    expect enter(ann2, "n1", sheet).text_at("status") == "entered_once"
    expect enter(bob, "n1", sheet).text_at("status") == "accepted" and latest_publication() == 2
    n1_story: List<Text> = [
      "entry by ann in 1",
      "set_aside by admin in 1",
      "entry by ann2 in 1",
      "entry by bob in 1",
    ]
    expect story(sue, "n1") == n1_story
    facts = sue.get("/stations/n1/facts")
    expect facts.json_at("facts.0.sheet") == `{"votes":{"ada":70,"bo":20},"invalid":2,"cast":92}`
    expect not facts.json_at("facts.1").contains("sheet")

    // Cy enters nonsense.
    expect enter(cy, "n2", sheet_json([0, 99])).status() == 201
    expect disable(admin, "cy").status() == 204
    expect enter(bob, "n2", sheet).status() == 201
    expect enter(ann2, "n2", sheet).text_at("status") == "accepted" and latest_publication() == 3
    expect anonymous().get("/results").int_at("total.votes.ada") == 140

    // Only Dee's disputed entry is still waiting.
    dees = ["n3", "n4", "n5", "n6"]
    for station in dees { expect enter(dee, station, sheet).status() == 201 }
    expect enter(bob, "n3", sheet).text_at("status") == "accepted"
    expect enter(bob, "n4", slip).text_at("status") == "disputed"
    expect order(sue, "recounts", "n5").status() == 201
    expect enter(bob, "n5", recounted).status() == 201
    expect order(sue, "annulments", "n6").status() == 201 and latest_publication() == 5
    stations = anonymous().get("/stations").body
    var stories = dees.map(code => story(sue, code))
    stories[1].push("set_aside by admin in 1")
    expect disable(admin, "dee").status() == 204 and latest_publication() == 5
    expect anonymous().get("/stations").body == stations.replace("disputed", "entered_once")
    expect dees.map(code => story(sue, code)) == stories
    expect enter(ann2, "n5", recounted).text_at("status") == "accepted"

    expect disable(admin, "ann").status() == 204 and story(sue, "n1") == n1_story

    for kind in ["recounts", "annulments"] { expect order(admin, kind, "n4").status() == 403 }
    expect admin.get("/stations/n4/facts").status() == 403
    expect anonymous().get("/stations/n4").text_at("status") == "entered_once"
    expect order(sue, "recounts", "n4").status() == 201

    // Chief takes over.
    results = anonymous().get("/results").body
    start(["ADMIN_NAME=chief", "ADMIN_PASSWORD=chief password"])
    refused = try_log_in("admin")
    expect admin.get("/accounts").status() == 401
    expect refused.status() == 403 and refused.text_at("error") == "shut_out"
    chief = log_in("chief")
    accounts = chief.get("/accounts")
    for at, name in ["admin", "ann", "bob", "cy", "dee", "sue", "ann2", "chief"] {
      expect accounts.text_at("accounts.{at}.name") == name
      expect accounts.json_at("accounts.{at}.disabled")
        == "{name is "admin" | "ann" | "cy" | "dee"}"
    }

    expect enter(bob, "n4", recounted).status() == 201
    expect anonymous().get("/results").body == results and story(sue, "n1") == n1_story

    for (name, password, serves) in [
      ("admin", "a long password", false),
      ("bob", "a long password", false),
      ("", "a long password", true),
      ("boss", "x", false),
    ] {
      expect (try_start(name, password) is none) == serves
      start(["ADMIN_NAME="])
      expect chief.get("/accounts").body == accounts.body
    }
  })
}

// ## Typing slips

// test/upgrade.py has a station that an earlier release held.
test "clerks clear their own slips, and leave a supervisor the doubtful sheets" with scenarios {
  with_server(() => {
    admin = log_in("admin")
    open_count(admin, one_district([100, 100, 90, 150, 100, 100, 200]))
    (ann, bob) = (hire(admin, "ann", "clerk"), hire(admin, "bob", "clerk"))
    (cy, dee) = (hire(admin, "cy", "clerk"), hire(admin, "dee", "clerk"))
    sue = hire(admin, "sue", "supervisor")

    // Each of the other three has one figure that isn't as in s.
    s = sheet_json([70, 20], invalid: 2)
    t = sheet_json([71, 20], invalid: 2, cast: 92)
    u = sheet_json([70, 21], invalid: 2, cast: 92)
    v = sheet_json([70, 20], invalid: 2, cast: 93)

    // Cy settles Ann's slip.
    expect enter_all("n1", [(ann, t), (bob, s)]) == "disputed" and latest_publication() == 1
    expect not anonymous().get("/stations/n1").body.contains("sheet")
    expect codes_in(anonymous().get("/stations?status=disputed")) == ["n1"]
    expect codes_in(anonymous().get("/stations?status=held")).is_empty()
    for clerk in [ann, bob] { expect_conflict(enter(clerk, "n1", s), "same_clerk") }
    expect enter_all("n1", [(cy, s)]) == "accepted" and latest_publication() == 2
    expect anonymous().get("/stations/n1").json_at("sheet") == figures_of(s)
    expect_conflict(enter(dee, "n1", s), "entries_complete")
    expect story(sue, "n1") == ["entry by ann in 1", "entry by bob in 1", "entry by cy in 1"]
    expect sue.get("/stations/n1/facts").json_at("facts.0.sheet") == figures_of(t)

    // Four sheets are held.
    expect enter_all("n2", [(ann, t), (bob, u), (cy, v)]) == "held entries_differ"
    expect_conflict(enter(dee, "n2", s), "entries_complete")
    expect enter_all("n3", [(ann, s), (bob, t), (cy, s)]) == "held exceeds_register"
    expect enter_all("n4", [(ann, v), (bob, s), (cy, v)]) == "held does_not_add_up"
    expect enter_all("n5", [(ann, t), (bob, t)]) == "held does_not_add_up"
    expect_conflict(enter(cy, "n5", s), "entries_complete")
    expect latest_publication() == 2

    // Sue looks them over.
    holds = sue.get("/holds")
    expect codes_in(holds) == ["n4", "n2", "n5", "n3"]
    expect List.filled_by(4, at => holds.json_at("stations.{at}.differences"))
      == [`["cast"]`, `["votes.ada","votes.bo","cast"]`, `[]`, `["votes.ada"]`]
    expect holds.int_at("stations.1.entries.size") == 3
    for at, (name, sheet) in [("ann", t), ("bob", u), ("cy", v)] {
      expect holds.text_at("stations.1.entries.{at}.by") == name
      expect holds.json_at("stations.1.entries.{at}.sheet") == figures_of(sheet)
    }

    expect [ann, admin, anonymous()].map(caller => caller.get("/holds").status()) == [403, 403, 401]
    page = sue.get("/holds?limit=2")
    expect codes_in(page) == ["n4", "n2"] and order(sue, "recounts", "n3").status() == 201
    expect codes_in(sue.get("/holds?limit=2&from={page.text_at("next")}")) == ["n5"]

    // Each clerk has a different queue.
    recounted = sheet_json([70, 20], invalid: 2, round: 2)
    expect enter_all("n3", [(bob, recounted)]) == "entered_once"
    expect enter_all("n6", [(ann, s), (bob, t)]) == "disputed"
    expect enter_all("n7", [(dee, s)]) == "entered_once"
    queues = [cy, ann, bob, dee].map(clerk => clerk.get("/queue"))
    expect queues.map(queue => codes_in(queue).join(" ")) == ["n7 n6 n3", "n7 n3", "n7", "n6 n3"]
    expect not queues.any(queue => queue.body.contains("sheet"))
    expect codes_in(cy.get("/queue?status=disputed")) == ["n6"]
    expect cy.get("/queue?status=held").status() == 400
    expect sue.get("/queue").status() == 403 and admin.get("/queue").status() == 403

    // Ann is disabled, with the first entry of a dispute.
    stations = anonymous().get("/stations").body
    expect disable(admin, "ann").status() == 204
    expect anonymous().get("/stations").body == stations.replace("disputed", "entered_once")
    expect story(sue, "n6") == ["entry by ann in 1", "entry by bob in 1", "set_aside by admin in 1"]
    expect sue.get("/stations/n6/facts").text_at("facts.2.clerk") == "ann"
    expect enter_all("n6", [(cy, s)]) == "disputed"
    expect enter_all("n6", [(dee, s)]) == "accepted" and latest_publication() == 3
    expect anonymous().get("/results").int_at("total.votes.ada") == 140

    // Bob is disabled, with the second entry of another.
    expect enter_all("n7", [(bob, u)]) == "disputed"
    start([])
    expect standing_of("n7") == "disputed"
    expect disable(admin, "bob").status() == 204 and latest_publication() == 3
    expect standing_of("n7") == "entered_once" and standing_of("n3") == "awaiting"
    expect anonymous().get("/stations/n3").int_at("round") == 2
    expect_conflict(enter(dee, "n7", s), "same_clerk")
    expect enter_all("n7", [(cy, t)]) == "disputed"
    expect order(sue, "annulments", "n7").status() == 201 and latest_publication() == 4
    expect anonymous().get("/results").int_at("total.registered.outstanding") == 440
  })
}

// How an entry in round 1 is shown.
fn figures_of(entry: Str) -> Text { entry.replace(`"round":1,`, "") }

// ## Moves between clerk and supervisor

test "the count goes on while workers change desks" with scenarios {
  with_server(() => {
    admin = log_in("admin")
    set_up(admin, one_district([100; 5]))
    (ann, bob) = (hire(admin, "ann", "clerk"), hire(admin, "bob", "clerk"))
    (cy, sue) = (hire(admin, "cy", "clerk"), hire(admin, "sue", "supervisor"))
    sheet = sheet_json([70, 20], invalid: 2)

    // Cy is moved before the count.
    shown = json.object()
      .put("id", account_id(admin, "cy"))
      .put("name", "cy")
      .put("role", "supervisor")
      .put("disabled", false)
      .finish()
    for _ in 0..2 {
      reply = move_to(admin, "cy", "supervisor")
      expect reply.status() == 200 and reply.body == shown
      expect admin.get("/accounts").json_at("accounts.3") == shown
    }

    expect list_statuses(cy) == [200, 403]
    expect_moved(admin, "cy", ["clerk"])
    expect list_statuses(cy) == [403, 200]
    expect admin.post("/election/open", "").status() == 204 and latest_publication() == 1

    // These moves are refused.
    accounts = admin.get("/accounts").body
    path = "/accounts/{account_id(admin, "bob")}/role"
    expect [ann, sue, anonymous()].map(it => it.post(path, role_json("supervisor")).status())
      == [403, 403, 401]
    for role in ["administrator", "boss"] { expect move_to(admin, "bob", role).status() == 400 }
    expect admin.post("/accounts/nobody/role", role_json("clerk")).status() == 404
    expect move_to(admin, "admin", "clerk").status() == 403
    expect admin.get("/accounts").body == accounts

    // Sue's annulment outlasts her move.
    expect order(sue, "annulments", "n5").status() == 201 and latest_publication() == 2
    expect_moved(admin, "sue", ["clerk"])
    expect standing_of("n5") == "annulled"
    expect sue.get("/stations/n5/facts").status() == 403
    expect order(sue, "recounts", "n5").status() == 403
    expect enter_all("n1", [(sue, sheet), (bob, sheet)]) == "accepted" and latest_publication() == 3

    // So does Ann's entry.
    expect enter_all("n2", [(ann, sheet)]) == "entered_once"
    expect_moved(admin, "ann", ["supervisor"])
    expect standing_of("n2") == "entered_once" and latest_publication() == 3
    expect enter(ann, "n3", sheet).status() == 403
    expect story(ann, "n5") == ["annulment by sue in 1"]
    expect enter_all("n2", [(bob, sheet)]) == "accepted" and latest_publication() == 4
    expect anonymous().get("/results").int_at("total.votes.ada") == 140

    // Bob comes back as the same clerk.
    expect enter_all("n3", [(bob, sheet)]) == "entered_once"
    expect_moved(admin, "bob", ["supervisor", "clerk"])
    expect codes_in(bob.get("/queue")).is_empty()
    expect_conflict(enter(bob, "n3", sheet), "same_clerk")
    expect enter_all("n3", [(cy, sheet)]) == "accepted" and latest_publication() == 5

    // Cy is disabled as a supervisor.
    expect enter_all("n4", [(cy, sheet)]) == "entered_once"
    expect_moved(admin, "cy", ["supervisor"])
    expect disable(admin, "cy").status() == 204 and standing_of("n4") == "awaiting"
    expect story(ann, "n4") == ["entry by cy in 1", "set_aside by admin in 1"]
    expect ann.get("/stations/n4/facts").text_at("facts.1.clerk") == "cy"
    for role in ["clerk", "supervisor"] {
      expect_conflict(move_to(admin, "cy", role), "account_disabled")
    }

    start([])
    listed = admin.get("/accounts")
    for at, name in ["ann", "bob", "cy", "sue"] {
      expect listed.text_at("accounts.{at + 1}.name") == name
      expect listed.text_at("accounts.{at + 1}.role")
        == if name is "ann" | "cy" { "supervisor" } else { "clerk" }
      expect listed.json_at("accounts.{at + 1}.disabled") == "{name == "cy"}"
      expect try_log_in(name).status() == if name == "cy" { 403 } else { 200 }
    }

    results = anonymous().get("/results")
    expect results.int_at("publication") == 5 and results.int_at("total.votes.ada") == 210
    expect results.int_at("total.registered.outstanding") == 100
  })
}

test "an administrator who was shut out can't be moved, and a bad role is refused first"
    with scenarios {
  with_server(() => {
    _ = hire(log_in("admin"), "ann", "clerk")
    start(["ADMIN_NAME=chief", "ADMIN_PASSWORD=chief password"])
    chief = log_in("chief")
    expect disable(chief, "ann").status() == 204
    accounts = chief.get("/accounts").body
    for role in ["clerk", "supervisor"] { expect move_to(chief, "admin", role).status() == 403 }
    for id in [account_id(chief, "admin"), account_id(chief, "ann"), "nobody"] {
      for body in [role_json("administrator"), role_json("Clerk"), `{"role":null}`, "\{}"] {
        expect chief.post("/accounts/{id}/role", body).status() == 400
      }
    }

    expect chief.get("/accounts").body == accounts
  })
}

test "a supervisor who has read a waiting entry can't enter that sheet as a clerk" with scenarios {
  with_server(() => {
    center = open_center()
    Center { admin, ann, bob, sue } = center
    sheet = sheet_json([5, 0, 0])
    for station in ["n1", "n2"] { _ = enter(ann, station, sheet) }
    if each(true, false) { _ = enter(bob, "n1", sheet_json([6, 0, 0])) }
    expect sue.get("/stations/n1/facts").int_at("facts.0.sheet.votes.ada") == 5
    expect_moved(admin, "sue", ["clerk"])
    power_loss()
    start([])

    n1 = anonymous().get("/stations/n1").body
    for tried in [sheet, sheet_json([7, 0, 0])] {
      expect_conflict(enter(sue, "n1", tried), "figures_seen")
    }

    expect_conflict(enter(sue, "n1", sheet_json([5, 0, 0], round: 2)), "wrong_round")
    expect anonymous().get("/stations/n1").body == n1

    // She never looked at n2, and n1 is still open to others.
    expect codes_in(sue.get("/queue")) == ["n2"]
    expect enter_all("n2", [(sue, sheet)]) == "accepted"
    expect enter_all("n1", [(hire(admin, "cat", "clerk"), sheet)]) == "accepted"
  })
}

test "a clerk is only barred by an entry of this round that was on a page that they read"
    with scenarios {
  with_server(() => {
    center = open_center()
    Center { admin, ann, bob, sue } = center
    cat = hire(admin, "cat", "clerk")
    (sheet, recounted) = (sheet_json([5, 0, 0]), sheet_json([5, 0, 0], round: 2))

    // At n1 and n2, Ann's first entry is followed by a recount, which she enters too.
    expect center.enter_twice("n1", sheet_json([5, 0, 0], cast: 6)).text_at("status") == "held"
    _ = enter(ann, "n2", sheet)
    expect codes_in(sue.get("/holds")) == ["n1"] and story(sue, "n2").size == 1
    for station in ["n1", "n2"] {
      _ = order(sue, "recounts", station)
      _ = enter(ann, station, recounted)
    }

    expect sue.get("/stations/n1/facts?limit=3").text_at("facts.2.kind") == "recount"

    // She reads Cat's entry at n3, and at s1 she reads Bob's too.
    for station in ["n3", "s1"] { _ = enter(cat, station, sheet_json([6, 0, 0])) }
    _ = enter(bob, "s1", sheet)
    expect story(sue, "n3").size == 1 and story(sue, "s1").size == 2
    _ = enter(bob, "n3", sheet)
    expect_moved(admin, "sue", ["clerk"])
    expect codes_in(sue.get("/queue")) == ["n1", "n2"]

    expect disable(admin, "cat").status() == 204
    expect codes_in(sue.get("/queue")) == ["n1", "n2"]
    for station in ["n3", "s1"] { expect_conflict(enter(sue, station, sheet), "figures_seen") }
    for station in ["n1", "n2"] { expect enter_all(station, [(sue, recounted)]) == "accepted" }
  })
}

test "a reader's entry that would be refused anyway keeps its error" with scenarios {
  with_server(() => {
    center = open_center()
    Center { admin, ann, bob, sue } = center
    (sheet, wrong) = (sheet_json([5, 0, 0]), sheet_json([5, 0, 0], cast: 6))
    for station in ["n1", "n2", "n3"] { _ = enter(ann, station, wrong) }
    _ = enter(hire(admin, "cat", "clerk"), "s1", sheet)
    for station in ["n1", "n2", "n3", "s1"] { expect story(sue, station).size == 1 }
    expect enter_all("n1", [(bob, wrong)]) == "held does_not_add_up"
    expect order(sue, "annulments", "n2").status() == 201
    expect_moved(admin, "ann", ["supervisor"])
    expect story(ann, "n3").size == 1
    for name in ["ann", "sue"] { expect_moved(admin, name, ["clerk"]) }
    disable_the_old_way(account_id(admin, "cat"))

    expect_conflict(enter(sue, "n1", sheet), "entries_complete")
    expect_conflict(enter(sue, "n2", sheet), "annulled")
    expect_conflict(enter(ann, "n3", sheet), "same_clerk")
    expect_conflict(enter(sue, "s1", sheet), "first_clerk_disabled")
  })
}

test "those who read a disabled clerk's entry can't copy it, until there's a recount"
    with scenarios {
  with_server(() => {
    admin = log_in("admin")
    open_count(admin, one_district([100; 5]))
    (ann, bob, dee) =
      (hire(admin, "ann", "clerk"), hire(admin, "bob", "clerk"), hire(admin, "dee", "clerk"))
    (sue, sam) = (hire(admin, "sue", "supervisor"), hire(admin, "sam", "supervisor"))
    sheet = sheet_json([70, 20], invalid: 2)

    // Sue reads Dee's entry while it's waiting, and Sam once it's been set aside.
    for station in ["n1", "n2"] { expect enter(dee, station, sheet).status() == 201 }
    expect story(sue, "n1").size == 1
    expect disable(admin, "dee").status() == 204
    expect standing_of("n1") == "awaiting" and standing_of("n2") == "awaiting"
    expect story(sam, "n1").size == 2
    for name in ["sue", "sam"] { expect_moved(admin, name, ["clerk"]) }
    for reader in [sue, sam] { expect_conflict(enter(reader, "n1", sheet), "figures_seen") }
    expect standing_of("n1") == "awaiting"
    expect enter_all("n2", [(sue, sheet), (sam, sheet)]) == "accepted" and latest_publication() == 2

    // Neither can make the second entry, though they never saw the new first.
    expect enter_all("n1", [(ann, sheet)]) == "entered_once"
    start([])
    expect codes_in(bob.get("/queue")) == ["n1"]
    for reader in [sue, sam] {
      expect codes_in(reader.get("/queue")).is_empty()
      expect_conflict(enter(reader, "n1", sheet), "figures_seen")
    }

    expect enter_all("n1", [(bob, sheet)]) == "accepted" and latest_publication() == 3
    expect anonymous().get("/results").int_at("total.votes.ada") == 140
    expect_conflict(enter(sue, "n1", sheet), "entries_complete")

    // A recount ends the bar.
    expect enter_all("n3", [(ann, sheet)]) == "entered_once"
    expect_moved(admin, "sam", ["supervisor"])
    expect story(sam, "n3").size == 1 and order(sam, "recounts", "n3").status() == 201
    expect_moved(admin, "sam", ["clerk"])
    recounted = sheet_json([70, 20], invalid: 2, round: 2)
    expect enter_all("n3", [(sam, recounted), (ann, recounted)]) == "accepted"
    results = anonymous().get("/results")
    expect results.int_at("publication") == 4 and results.int_at("total.votes.ada") == 210
    expect results.int_at("total.registered.outstanding") == 200
  })
}

// Moves a worker while their write to n1 is under way. Expects it to leave n1 as `if_saved` by the
// time of the move's reply, or else to be refused.
fn expect_before_move_or_refused(
  admin: TestClient,
  author: Str,
  new_role: Str,
  if_saved: Str,
  write: concurrent fn() -> Reply,
) {
  path = "/accounts/{account_id(admin, author)}/role"
  seen = simulate(only: [], () => tasks.map_index(2, at => match at {
    0 => {
      expect admin.post(path, role_json(new_role)).status() == 200
      standing_of("n1")
    }
    else => "{write().status()}"
  }))

  expect seen.join(" ") == "{if_saved} 201" or seen.join(" ") == "awaiting 403"
  expect standing_of("n1") == seen[0]
}

test "an entry that races with its clerk's move either comes before it, or gets 403"
    with scenarios {
  with_server(() => {
    center = open_center()
    expect_before_move_or_refused(center.admin, "ann", "supervisor", "entered_once", () => {
      enter(center.ann, "n1", sheet_json([5, 0, 0]))
    })
  })
}

test "an annulment that races with its supervisor's move either comes before it, or gets 403"
    with scenarios {
  with_server(() => {
    center = open_center()
    expect_before_move_or_refused(center.admin, "sue", "clerk", "annulled", () => {
      order(center.sue, "annulments", "n1")
    })
  })
}

test "a supervisor who reads a dispute as she's moved is either shown it or may enter it"
    with scenarios {
  with_server(() => {
    center = open_center()
    sheet = sheet_json([5, 0, 0])
    _ = enter_all("n1", [(center.ann, sheet), (center.bob, sheet_json([6, 0, 0]))])
    path = "/accounts/{account_id(center.admin, "sue")}/role"
    statuses = simulate(only: [], () => tasks.map_index(2, at => match at {
      0 => center.sue.get("/stations/n1/facts").status()
      else => {
        expect center.admin.post(path, role_json("clerk")).status() == 200
        enter(center.sue, "n1", sheet).status()
      }
    }))

    expect statuses == [200, 409] or statuses == [403, 201]
  })
}

test "a move that races with a disabling leaves the account out, and its entry set aside"
    with scenarios {
  with_server(() => {
    center = open_center()
    _ = enter(center.ann, "n1", sheet_json([5, 0, 0]))
    id = account_id(center.admin, "ann")
    statuses = simulate(only: [], () => tasks.map_index(2, at => match at {
      0 => center.admin.post("/accounts/{id}/disable", "").status()
      else => center.admin.post("/accounts/{id}/role", role_json("supervisor")).status()
    }))

    expect statuses[0] == 204 and statuses[1] is 200 | 409
    expect center.admin.get("/accounts").text_at("accounts.1.role")
      == if statuses[1] == 200 { "supervisor" } else { "clerk" }
    expect list_statuses(center.ann) == [401, 401] and try_log_in("ann").status() == 403
    expect standing_of("n1") == "awaiting"
  })
}

test "whatever fails, a move that was acknowledged is kept, and so is a look that was answered"
    with scenarios {
  set_time_limit(5m)
  with_server(() => {
    center = open_center()
    sheet = sheet_json([5, 0, 0])
    _ = enter(center.ann, "n1", sheet)
    path = "/accounts/{account_id(center.admin, "sue")}/role"
    (looked, moved) = simulate(() => {
      (center.sue.get("/stations/n1/facts"), center.admin.post(path, role_json("clerk")))
    })

    if moved.end is :status(200) { expect list_statuses(center.sue) == [403, 200] }
    expect_moved(center.admin, "sue", ["clerk"])
    if looked.end is :status(200) {
      expect_conflict(enter(center.sue, "n1", sheet), "figures_seen")
    }
  })
}

// ## Against a plain model

fn all_for(runner: Runner) -> Paper { Paper { ballots: [:vote(runner); 3] } }

test "every reply is the model's, through a night with every kind of event" with scenarios {
  set_time_limit(5m)
  rule = each(Rule.all)
  split = Paper { ballots: [:vote(:bo), :invalid, :vote(:cy)] }
  with_server(() => model.expect_same_night(rule, [
    :by_both(:n1, all_for(:ada)),
    :by_ann(:s1, all_for(:ada)),
    :by_ann(:s1, all_for(:ada)),
    :by_bob(:s1, split),
    :by_ann(:s1, split),
    :recount(:s1),
    :by_both(:s1, all_for(:ada)),
    :by_both(:n2, Paper { ..split, flaw: :stuffed }),
    :by_both(:e1, all_for(:ada)),
    :annul(:n2),
    :annul(:n2),
    :by_ann(:n2, split),
    :crash,
    :recount(:n1),
    :by_both(:n1, split),
    :annul(:s1),
    :by_both(:n3, split),
    :recount(:n2),
    :by_both(:n2, all_for(:bo)),
    :recount(:e1),
    :by_both(:e1, Paper { ..split, flaw: :miscounted }),
    :recount(:n3),
    :by_bob(:n3, split),
  ]))
}

test "every reply is the model's, however a dispute ends" with scenarios {
  set_time_limit(5m)
  (sheet, other) = (all_for(:ada), all_for(:bo))
  ending = each(
    Step.by_cat(:n1, sheet),
    :by_cat(:n1, other),
    :by_cat(:n1, all_for(:cy)),
    :recount(:n1),
    :annul(:n1),
    :replace_ann,
    :replace_bob,
  )
  with_server(() => model.expect_same_night(:any_vote, [
    :by_ann(:n1, sheet),
    :by_bob(:n1, other),
    :by_both(:n1, sheet),
    :by_cat(:n2, Paper { ..sheet, flaw: :stuffed }),
    :by_both(:n2, sheet),
    :by_ann(:e1, Paper { ..sheet, flaw: :stuffed }),
    :by_bob(:e1, sheet),
    :cat_copies(:e1, :first),
    :by_ann(:s1, sheet),
    :by_cat(:s1, other),
    :crash,
    :read_worklists,
    ending,
    :by_ann(:n1, sheet),
  ]))
}

test "every reply is the model's, when a hold follows a recount and entries that were set aside"
    with scenarios {
  set_time_limit(5m)
  (sheet, other) = (all_for(:ada), all_for(:bo))
  replacement = each(Step.replace_ann, :replace_bob)
  with_server(() => model.expect_same_night(:any_vote, [
    :by_both(:n1, Paper { ..sheet, flaw: :miscounted }),
    :recount(:n1),
    :by_ann(:n1, sheet),
    :by_bob(:n1, other),
    :by_ann(:s1, sheet),
    :by_bob(:s1, other),
    replacement,
    :by_cat(:n1, all_for(:cy)),
    :by_both(:n1, Paper { ballots: [:invalid, :unused, :vote(:cy)] }),

    // Both of the entries at s1 are set aside in the end, and a held station keeps all of its own.
    :replace_ann,
    :replace_bob,
    :by_both(:s1, Paper { ..sheet, flaw: :stuffed }),
  ]))
}

test "every reply is the model's, when a clerk is replaced with stations at every stage"
    with scenarios {
  set_time_limit(5m)
  (sheet, other) = (all_for(:ada), all_for(:bo))
  replacement = each(Step.replace_ann, :replace_bob)
  with_server(() => model.expect_same_night(:quarter_in_two, [
    :by_both(:e1, sheet),
    :by_ann(:n1, sheet),
    :by_bob(:n1, other),
    :by_ann(:n2, sheet),
    :annul(:n2),
    :by_bob(:n3, sheet),
    :recount(:n3),
    :by_ann(:n3, sheet),
    :by_ann(:s1, other),
    :recount(:s1),
    :by_bob(:s1, other),
    replacement,
    :crash,
    :recount(:n1),
    :recount(:n2),
    :by_both(:n3, sheet),
    :by_ann(:s1, sheet),
    :by_ann(:n1, other),
    :by_ann(:n2, sheet),
    :replace_ann,
    :by_both(:n1, sheet),
    :by_bob(:n2, sheet),
    :by_both(:s1, sheet),
  ]))
}

test "every reply is the model's, when a clerk has been a supervisor" with scenarios {
  set_time_limit(5m)
  (sheet, other) = (all_for(:ada), all_for(:bo))
  looks_at: Place? = each(none, some(Place.n1), some(Place.n2), some(Place.s1), some(Place.e1))
  next = each(Step.crash, :by_bob(:s1, other), :recount(:n1), :replace_ann, :replace_bob)
  with_server(() => model.expect_same_night(:any_vote, [
    :by_ann(:n1, sheet),
    :by_bob(:n1, other),
    :by_ann(:s1, sheet),
    :by_cat(:n2, sheet),
    :by_ann(:n2, other),
    :by_both(:e1, Paper { ..sheet, flaw: :miscounted }),
    :cat_supervises(looks_at),
    next,
    :recount(:e1),
    :by_ann(:e1, sheet),
    :by_ann(:n1, sheet),
    :read_worklists,
    :by_cat(:n1, sheet),
    :by_cat(:n2, sheet),
    :by_cat(:s1, sheet),
    :by_cat(:e1, sheet),
    :by_bob(:n2, sheet),
  ]))
}

test "every reply is the model's, at whatever point in a round a clerk read its facts"
    with scenarios {
  set_time_limit(5m)
  (sheet, other) = (all_for(:ada), all_for(:bo))
  events: List<Step> = [
    :by_ann(:n1, sheet),
    :replace_ann,
    :by_bob(:n1, other),
    :by_ann(:n1, sheet),
    :replace_bob,
  ]
  done = each(0..=events.size)
  reads_at = each(0..=done)
  ending: List<Step> = [:read_worklists, :by_cat(:n1, sheet), :recount(:n1), :by_cat(:n1, sheet)]
  steps = events[..reads_at] + [Step.cat_supervises(:n1)] + events[reads_at..done] + ending
  with_server(() => model.expect_same_night(:any_vote, steps))
}

type Steps = List<Step> where it.size <= 14

// `last` is entered at each station that's still awaiting its sheet, and Cat settles any dispute,
// so most nights reach a verdict.
test "every reply, now and earlier, is the model's" (
  rule: Rule,
  steps: Steps,
  last: [[Ballot; 3]; 5],
  sided_with: [Earlier; 5],
) with scenarios {
  set_time_limit(5m)
  closing = Place.all.map(place => Step.by_both(place, Paper { ballots: last[Int(place)] }))
  settling = Place.all.map(place => Step.cat_copies(place, sided_with[Int(place)]))
  with_server(
    () => model.expect_same_night(rule, steps + closing + [Step.read_worklists] + settling)
  )
}

// ## Failures and hostile callers

test "nobody but a supervisor can tell what a clerk entered" with scenarios {
  set_time_limit(5m)

  // With none before it, Bob's entry is the first. After one it's disputed, and after two it's
  // held. In a dispute, the two worlds also differ in which of the figures don't match.
  earlier = each(0, 1, 2)

  // A later entry is meant to tell whether it matched an earlier one.
  two_worlds.run(with_server, except: ["POST /stations/:code/entries"], worlds => {
    center = open_center()
    cat = hire(center.admin, "cat", "clerk")
    if earlier >= 1 { _ = enter(center.ann, "n1", sheet_json([57, 1, 9])) }
    if earlier >= 2 { _ = enter(cat, "n1", sheet_json([1, 1, 1])) }
    _ = worlds.secretly_either(
      owner: center.sue,
      outsiders: [center.admin, center.ann, cat, anonymous()],
      () => enter(center.bob, "n1", sheet_json([57, 31, 9])),
      () => enter(center.bob, "n1", sheet_json([20, 60, 3])),
    )
  })
}

fn with_open_count(scene: fn()) {
  with_server(() => {
    center = open_center()
    _ = center.enter_twice("n1", sheet_json([100, 0, 0]))
    _ = enter(center.ann, "s1", sheet_json([30, 0, 0]))
    _ = enter(center.ann, "n2", sheet_json([30, 0, 0]))
    _ = enter(center.bob, "n2", sheet_json([31, 0, 0]))
    _ = order(center.sue, "annulments", "n3")
    _ = order(center.sue, "recounts", "n3")
    scene()
  })
}

// Everyone works on the same count, so a "customer" is just another pair of workers.
fn add_workers(name: Str) -> Customer {
  admin = log_in("admin")
  (supervisor, clerk) =
    (hire(admin, "{name}-supervisor", "supervisor"), hire(admin, "{name}-clerk", "clerk"))
  Customer {
    people: [admin, supervisor, clerk],
    refused: [
      (clerk, "POST PUT DELETE /* except /stations/:code/entries /login /logout /password"),
      (clerk, "/accounts/*"),
      (clerk, "/stations/:code/facts"),
      (
        supervisor,
        "POST PUT DELETE /* except /stations/:code/recounts /stations/:code/annulments /login /logout /password",
      ),
      (supervisor, "/accounts/*"),
      (admin, "POST PUT DELETE /stations/*"),
      (admin, "/stations/:code/facts"),
      (supervisor, "/queue"),
      (admin, "/queue"),
      (clerk, "/holds"),
      (admin, "/holds"),
    ],
  }
}

test "each route refuses the roles that it isn't for" with scenarios {
  set_time_limit(5m)

  // The reason for a recount or an annulment is published on purpose.
  access_test.run(with_open_count, add_workers, [:shared("/*"), :shared_reply("GET /publications")])
}

// This fails if a request breaks a rule in state.stet, causes a panic or gets a 500.
test "no sequence of requests breaks a rule" (seed: request_search.Seed) with scenarios {
  set_time_limit(10m)
  request_search.run(with_open_count, seed, add_workers)
}

test "no sequence of requests breaks a rule during the setup" (seed: request_search.Seed)
    with scenarios {
  set_time_limit(10m)
  request_search.run(with_server, seed, name => {
    admin = log_in("admin")
    set_up(admin)
    expect admin.delete("/regions/north/districts/lakes").status() == 204
    add_workers(name)
  })
}
