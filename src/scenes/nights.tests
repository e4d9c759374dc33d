// Longer stories, which take one server through several subjects in turn.
import io
import server/scenarios { anonymous, as_user, main_host, send_sigterm, start }
import ./center {
  change_password, codes_in, disable, enter, enter_all, expect_conflict, expect_moved, hire,
  latest_publication, log_in, one_district, open_count, order, outcome, put_district, set_up,
  sheet_json, standing_of, story, try_log_in, try_start, try_start_with, with_server,
}

with scenarios

test "the count goes on through disabled clerks and a new administrator" {
  with_server(() => {
    admin = log_in("admin")
    open_count(admin, one_district([100; 6]))
    (ann, bob) = (hire(admin, "ann", "clerk"), hire(admin, "bob", "clerk"))
    (cy, dee) = (hire(admin, "cy", "clerk"), hire(admin, "dee", "clerk"))
    sue = hire(admin, "sue", "supervisor")
    sheet = sheet_json([70, 20], invalid: 2)
    slip = sheet_json([71, 20], invalid: 2, cast: 92)
    recounted = sheet_json([70, 20], invalid: 2, round: 2)

    // Ann forgets her password.
    expect enter(ann, "n1", sheet).status() == 201
    expect disable(admin, "ann").status() == 204
    n1 = anonymous().get("/stations/n1")
    expect n1.text_at("status") == "awaiting" and n1.int_at("round") == 1
    expect anonymous().get("/stations?status=awaiting").text_at("stations.0.code") == "n1"
    expect anonymous().get("/stations?status=entered_once").int_at("stations.size") == 0
    expect latest_publication() == 1

    ann2 = hire(admin, "ann2", "clerk")
    expect enter(ann2, "n1", sheet).text_at("status") == "entered_once"
    expect enter(bob, "n1", sheet).text_at("status") == "accepted" and latest_publication() == 2
    n1_story: List<Text> = [
      "entry by ann in 1",
      "set_aside by admin in 1",
      "entry by ann2 in 1",
      "entry by bob in 1",
    ]
    expect story(sue, "n1") == n1_story
    facts = sue.get("/stations/n1/facts")
    expect facts.json_at("facts.0.sheet") == `{"votes":{"ada":70,"bo":20},"invalid":2,"cast":92}`
    expect not facts.json_at("facts.1").contains("sheet")

    // Cy enters nonsense.
    expect enter(cy, "n2", sheet_json([0, 99])).status() == 201
    expect disable(admin, "cy").status() == 204
    expect enter(bob, "n2", sheet).status() == 201
    expect enter(ann2, "n2", sheet).text_at("status") == "accepted" and latest_publication() == 3
    expect anonymous().get("/results").int_at("total.votes.ada") == 140

    // Only Dee's disputed entry is still waiting.
    dees = ["n3", "n4", "n5", "n6"]
    for station in dees { expect enter(dee, station, sheet).status() == 201 }
    expect enter(bob, "n3", sheet).text_at("status") == "accepted"
    expect enter(bob, "n4", slip).text_at("status") == "disputed"
    expect order(sue, "recounts", "n5").status() == 201
    expect enter(bob, "n5", recounted).status() == 201
    expect order(sue, "annulments", "n6").status() == 201 and latest_publication() == 5
    stations = anonymous().get("/stations").body
    var stories = dees.map(code => story(sue, code))
    stories[1].push("set_aside by admin in 1")
    expect disable(admin, "dee").status() == 204 and latest_publication() == 5
    expect anonymous().get("/stations").body == stations.replace("disputed", "entered_once")
    expect dees.map(code => story(sue, code)) == stories
    expect enter(ann2, "n5", recounted).text_at("status") == "accepted"

    expect disable(admin, "ann").status() == 204 and story(sue, "n1") == n1_story

    for kind in ["recounts", "annulments"] { expect order(admin, kind, "n4").status() == 403 }
    expect admin.get("/stations/n4/facts").status() == 403
    expect anonymous().get("/stations/n4").text_at("status") == "entered_once"
    expect order(sue, "recounts", "n4").status() == 201

    // Chief takes over.
    results = anonymous().get("/results").body
    start(["ADMIN_NAME=chief", "ADMIN_PASSWORD=chief password"])
    refused = try_log_in("admin")
    expect admin.get("/accounts").status() == 401
    expect refused.status() == 403 and refused.text_at("error") == "shut_out"
    chief = log_in("chief")
    accounts = chief.get("/accounts")
    for at, name in ["admin", "ann", "bob", "cy", "dee", "sue", "ann2", "chief"] {
      expect accounts.text_at("accounts.{at}.name") == name
      expect accounts.json_at("accounts.{at}.disabled")
        == "{name is "admin" | "ann" | "cy" | "dee"}"
    }

    expect enter(bob, "n4", recounted).status() == 201
    expect anonymous().get("/results").body == results and story(sue, "n1") == n1_story

    for (name, password, serves) in [
      ("admin", "a long password", false),
      ("bob", "a long password", false),
      ("", "a long password", true),
      ("boss", "x", false),
    ] {
      expect (try_start(name, password) is none) == serves
      start(["ADMIN_NAME="])
      expect chief.get("/accounts").body == accounts.body
    }
  })
}

// How an entry in round 1 is shown.
fn figures_of(entry: Str) -> Text { entry.replace(`"round":1,`, "") }

// test/upgrade.py has a station that was held before there were third entries.
test "clerks clear their own slips, and leave a supervisor the doubtful sheets" {
  with_server(() => {
    admin = log_in("admin")
    open_count(admin, one_district([100, 100, 90, 150, 100, 100, 200]))
    (ann, bob) = (hire(admin, "ann", "clerk"), hire(admin, "bob", "clerk"))
    (cy, dee) = (hire(admin, "cy", "clerk"), hire(admin, "dee", "clerk"))
    sue = hire(admin, "sue", "supervisor")

    // Each of the other three has one figure that isn't as in s.
    s = sheet_json([70, 20], invalid: 2)
    t = sheet_json([71, 20], invalid: 2, cast: 92)
    u = sheet_json([70, 21], invalid: 2, cast: 92)
    v = sheet_json([70, 20], invalid: 2, cast: 93)

    // Cy settles Ann's slip.
    expect enter_all("n1", [(ann, t), (bob, s)]) == "disputed" and latest_publication() == 1
    expect not anonymous().get("/stations/n1").body.contains("sheet")
    expect codes_in(anonymous().get("/stations?status=disputed")) == ["n1"]
    expect codes_in(anonymous().get("/stations?status=held")).is_empty()
    for clerk in [ann, bob] { expect_conflict(enter(clerk, "n1", s), "same_clerk") }
    expect enter_all("n1", [(cy, s)]) == "accepted" and latest_publication() == 2
    expect anonymous().get("/stations/n1").json_at("sheet") == figures_of(s)
    expect_conflict(enter(dee, "n1", s), "entries_complete")
    expect story(sue, "n1") == ["entry by ann in 1", "entry by bob in 1", "entry by cy in 1"]
    expect sue.get("/stations/n1/facts").json_at("facts.0.sheet") == figures_of(t)

    // Four sheets are held.
    expect enter_all("n2", [(ann, t), (bob, u), (cy, v)]) == "held entries_differ"
    expect_conflict(enter(dee, "n2", s), "entries_complete")
    expect enter_all("n3", [(ann, s), (bob, t), (cy, s)]) == "held exceeds_register"
    expect enter_all("n4", [(ann, v), (bob, s), (cy, v)]) == "held does_not_add_up"
    expect enter_all("n5", [(ann, t), (bob, t)]) == "held does_not_add_up"
    expect_conflict(enter(cy, "n5", s), "entries_complete")
    expect latest_publication() == 2

    // Sue looks them over.
    holds = sue.get("/holds")
    expect codes_in(holds) == ["n4", "n2", "n5", "n3"]
    expect List.filled_by(4, at => holds.json_at("stations.{at}.differences"))
      == [`["cast"]`, `["votes.ada","votes.bo","cast"]`, `[]`, `["votes.ada"]`]
    expect holds.int_at("stations.1.entries.size") == 3
    for at, (name, sheet) in [("ann", t), ("bob", u), ("cy", v)] {
      expect holds.text_at("stations.1.entries.{at}.by") == name
      expect holds.json_at("stations.1.entries.{at}.sheet") == figures_of(sheet)
    }

    expect [ann, admin, anonymous()].map(caller => caller.get("/holds").status()) == [403, 403, 401]
    page = sue.get("/holds?limit=2")
    expect codes_in(page) == ["n4", "n2"] and order(sue, "recounts", "n3").status() == 201
    expect codes_in(sue.get("/holds?limit=2&from={page.text_at("next")}")) == ["n5"]

    // Each clerk has a different queue.
    recounted = sheet_json([70, 20], invalid: 2, round: 2)
    expect enter_all("n3", [(bob, recounted)]) == "entered_once"
    expect enter_all("n6", [(ann, s), (bob, t)]) == "disputed"
    expect enter_all("n7", [(dee, s)]) == "entered_once"
    queues = [cy, ann, bob, dee].map(clerk => clerk.get("/queue"))
    expect queues.map(queue => codes_in(queue).join(" ")) == ["n7 n6 n3", "n7 n3", "n7", "n6 n3"]
    expect not queues.any(queue => queue.body.contains("sheet"))
    expect codes_in(cy.get("/queue?status=disputed")) == ["n6"]
    expect cy.get("/queue?status=held").status() == 400
    expect sue.get("/queue").status() == 403 and admin.get("/queue").status() == 403

    // Ann is disabled, with the first entry of a dispute.
    stations = anonymous().get("/stations").body
    expect disable(admin, "ann").status() == 204
    expect anonymous().get("/stations").body == stations.replace("disputed", "entered_once")
    expect story(sue, "n6") == ["entry by ann in 1", "entry by bob in 1", "set_aside by admin in 1"]
    expect sue.get("/stations/n6/facts").text_at("facts.2.clerk") == "ann"
    expect enter_all("n6", [(cy, s)]) == "disputed"
    expect enter_all("n6", [(dee, s)]) == "accepted" and latest_publication() == 3
    expect anonymous().get("/results").int_at("total.votes.ada") == 140

    // Bob is disabled, with the second entry of another.
    expect enter_all("n7", [(bob, u)]) == "disputed"
    start([])
    expect standing_of("n7") == "disputed"
    expect disable(admin, "bob").status() == 204 and latest_publication() == 3
    expect standing_of("n7") == "entered_once" and standing_of("n3") == "awaiting"
    expect anonymous().get("/stations/n3").int_at("round") == 2
    expect_conflict(enter(dee, "n7", s), "same_clerk")
    expect enter_all("n7", [(cy, t)]) == "disputed"
    expect order(sue, "annulments", "n7").status() == 201 and latest_publication() == 4
    expect anonymous().get("/results").int_at("total.registered.outstanding") == 440
  })
}

test "requests that are early, mistaken or repeated leave the count as it should be" {
  with_server(() => {
    admin = log_in("admin")
    set_up(admin, one_district([100; 3]))
    (ann, bob) = (hire(admin, "ann", "clerk"), hire(admin, "bob", "clerk"))
    sue = hire(admin, "sue", "supervisor")
    sheet = sheet_json([70, 20], invalid: 2)

    // The count isn't open yet.
    feed = anonymous().get("/publications")
    expect feed.status() == 200 and feed.body == `{"publications":[],"latest":0}`
    expect anonymous().get("/regions/north").status() == 404
    expect story(sue, "n1").is_empty()
    for kind in ["recounts", "annulments"] { expect_conflict(order(sue, kind, "n1"), "not_open") }

    // None of these changes the register.
    expect admin.delete("/regions/north/districts/woods").status() == 204
    expect admin.delete("/regions/west/districts/hills").status() == 404
    expect put_district(admin, "north", "hills", []).status() == 400
    expect codes_in(anonymous().get("/stations")) == ["n1", "n2", "n3"]
    expect admin.post("/election/open", "").status() == 204

    // These name things that don't exist.
    expect sue.get("/stations/n9/facts").status() == 404
    expect order(sue, "recounts", "n9").status() == 404
    expect admin.post("/accounts/nobody/disable", "").status() == 404
    without_bo = enter(ann, "n9", sheet_json([70], invalid: 2, cast: 92))
    expect outcome(without_bo) == "400 wrong_candidates"
    expect anonymous().get("/publications?after=9").body == `{"publications":[],"latest":1}`

    // An idempotency key belongs to one account, and to one of its requests.
    keyed_ann = ann.with_header("idempotency-key", "k")
    first = enter(keyed_ann, "n1", sheet)
    expect outcome(first) == "entered_once"
    expect outcome(enter(bob.with_header("idempotency-key", "k"), "n1", sheet)) == "accepted"
    repeated = enter(keyed_ann, "n1", sheet)
    expect repeated.status() == 201 and repeated.body == first.body
    expect_conflict(enter(keyed_ann, "n2", sheet), "key_reused")
    expect standing_of("n1") == "accepted" and story(sue, "n1").size == 2
    expect standing_of("n2") == "awaiting"

    // Ann's sessions only end once her password has really changed.
    other_desk = log_in("ann")
    expect change_password(ann, "not her password", "only ann knows").status() == 403
    expect change_password(ann, "ann password", "short").status() == 400
    expect other_desk.get("/queue").status() == 200
    renewed = as_user("ann").with_login(change_password(ann, "ann password", "only ann knows"))
    expect [ann, other_desk, renewed].map(it => it.get("/queue").status()) == [401, 401, 200]

    // A HEAD request shows Sue nothing, so it doesn't bar her.
    expect enter_all("n2", [(renewed, sheet)]) == "entered_once"
    expect sue.call("HEAD", "/stations/n2/facts", "").status() == 405
    expect_moved(admin, "sue", ["clerk"])
    expect enter_all("n2", [(sue, sheet)]) == "accepted"
    results = anonymous().get("/results")
    expect results.int_at("publication") == 3 and results.int_at("total.votes.ada") == 140
    expect results.int_at("total.registered.outstanding") == 100
    expect results.text_at("verdict.status") == "undecided"

    // A mistyped folder doesn't begin an empty election.
    send_sigterm()
    said = try_start_with(["DATA_THERE=1", "DATA=mistyped"]) else "it serves"
    expect said.contains("DATA_THERE")
    main_host().run_function(() => { expect io.exists("data") and not io.exists("mistyped") })
    expect try_start_with(["DATA_THERE=1", "DATA=data"]) is none and latest_publication() == 3
  })
}
