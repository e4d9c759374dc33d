// A worker who was shown an entry as a supervisor can't enter that sheet as a clerk.
import tasks
import server/scenarios { anonymous, power_loss, set_disk_fault, start, wait }
import ./center {
  Center, account_id, codes_in, disable, enter, enter_all, expect_conflict, expect_moved, hire,
  latest_publication, log_in, one_district, open_center, open_count, order, role_json, sheet_json,
  shut_out_only, standing_of, story, with_server,
}

with scenarios

test "a supervisor is only shown a waiting entry once that's on record" {
  with_server(() => {
    center = open_center()
    sue = center.sue.with_header("idempotency-key", "same")
    _ = enter(center.ann, "n1", sheet_json([57, 31, 9]))
    expect story(sue, "n1") == ["entry by ann in 1"]
    _ = center.enter_twice("n2", sheet_json([5, 0, 0]))
    _ = enter(center.bob, "n1", sheet_json([31, 57, 9]))

    // Only Bob's entry at n1 needs anything saved.
    set_disk_fault(:full)
    refused = sue.get("/stations/n1/facts")
    expect refused.status() == 507 and not refused.body.contains("votes")
    expect sue.get("/stations/n1/facts?limit=1").text_at("facts.0.by") == "ann"
    expect story(sue, "n2").size == 2

    set_disk_fault(:ok)
    wait(1m)
    expect story(sue, "n1") == ["entry by ann in 1", "entry by bob in 1"]
  })
}

test "a supervisor who has read a waiting entry can't enter that sheet as a clerk" {
  with_server(() => {
    center = open_center()
    Center { admin, ann, bob, sue } = center
    sheet = sheet_json([5, 0, 0])
    for station in ["n1", "n2"] { _ = enter(ann, station, sheet) }
    if each(true, false) { _ = enter(bob, "n1", sheet_json([6, 0, 0])) }
    expect sue.get("/stations/n1/facts").int_at("facts.0.sheet.votes.ada") == 5
    expect_moved(admin, "sue", ["clerk"])
    power_loss()
    start([])

    n1 = anonymous().get("/stations/n1").body
    for tried in [sheet, sheet_json([7, 0, 0])] {
      expect_conflict(enter(sue, "n1", tried), "figures_seen")
    }

    expect_conflict(enter(sue, "n1", sheet_json([5, 0, 0], round: 2)), "wrong_round")
    expect anonymous().get("/stations/n1").body == n1

    // She never looked at n2, and n1 is still open to others.
    expect codes_in(sue.get("/queue")) == ["n2"]
    expect enter_all("n2", [(sue, sheet)]) == "accepted"
    expect enter_all("n1", [(hire(admin, "cat", "clerk"), sheet)]) == "accepted"
  })
}

test "a clerk is only barred by an entry of this round that was on a page that they read" {
  with_server(() => {
    center = open_center()
    Center { admin, ann, bob, sue } = center
    cat = hire(admin, "cat", "clerk")
    (sheet, recounted) = (sheet_json([5, 0, 0]), sheet_json([5, 0, 0], round: 2))

    // At n1 and n2, Ann's first entry is followed by a recount, which she enters too.
    expect center.enter_twice("n1", sheet_json([5, 0, 0], cast: 6)).text_at("status") == "held"
    _ = enter(ann, "n2", sheet)
    expect codes_in(sue.get("/holds")) == ["n1"] and story(sue, "n2").size == 1
    for station in ["n1", "n2"] {
      _ = order(sue, "recounts", station)
      _ = enter(ann, station, recounted)
    }

    expect sue.get("/stations/n1/facts?limit=3").text_at("facts.2.kind") == "recount"

    // She reads Cat's entry at n3, and at s1 she reads Bob's too.
    for station in ["n3", "s1"] { _ = enter(cat, station, sheet_json([6, 0, 0])) }
    _ = enter(bob, "s1", sheet)
    expect story(sue, "n3").size == 1 and story(sue, "s1").size == 2
    _ = enter(bob, "n3", sheet)
    expect_moved(admin, "sue", ["clerk"])
    expect codes_in(sue.get("/queue")) == ["n1", "n2"]

    expect disable(admin, "cat").status() == 204
    expect codes_in(sue.get("/queue")) == ["n1", "n2"]
    for station in ["n3", "s1"] { expect_conflict(enter(sue, station, sheet), "figures_seen") }
    for station in ["n1", "n2"] { expect enter_all(station, [(sue, recounted)]) == "accepted" }
  })
}

test "a reader's entry that would be refused anyway keeps its error" {
  with_server(() => {
    center = open_center()
    Center { admin, ann, bob, sue } = center
    (sheet, wrong) = (sheet_json([5, 0, 0]), sheet_json([5, 0, 0], cast: 6))
    for station in ["n1", "n2", "n3"] { _ = enter(ann, station, wrong) }
    _ = enter(hire(admin, "cat", "clerk"), "s1", sheet)
    for station in ["n1", "n2", "n3", "s1"] { expect story(sue, station).size == 1 }
    expect enter_all("n1", [(bob, wrong)]) == "held does_not_add_up"
    expect order(sue, "annulments", "n2").status() == 201
    expect_moved(admin, "ann", ["supervisor"])
    expect story(ann, "n3").size == 1
    for name in ["ann", "sue"] { expect_moved(admin, name, ["clerk"]) }
    shut_out_only(account_id(admin, "cat"))

    expect_conflict(enter(sue, "n1", sheet), "entries_complete")
    expect_conflict(enter(sue, "n2", sheet), "annulled")
    expect_conflict(enter(ann, "n3", sheet), "same_clerk")
    expect_conflict(enter(sue, "s1", sheet), "first_clerk_disabled")
  })
}

test "those who read a disabled clerk's entry can't copy it, until there's a recount" {
  with_server(() => {
    admin = log_in("admin")
    open_count(admin, one_district([100; 5]))
    (ann, bob, dee) =
      (hire(admin, "ann", "clerk"), hire(admin, "bob", "clerk"), hire(admin, "dee", "clerk"))
    (sue, sam) = (hire(admin, "sue", "supervisor"), hire(admin, "sam", "supervisor"))
    sheet = sheet_json([70, 20], invalid: 2)

    // Sue reads Dee's entry while it's waiting, and Sam once it's been set aside.
    for station in ["n1", "n2"] { expect enter(dee, station, sheet).status() == 201 }
    expect story(sue, "n1").size == 1
    expect disable(admin, "dee").status() == 204
    expect standing_of("n1") == "awaiting" and standing_of("n2") == "awaiting"
    expect story(sam, "n1").size == 2
    for name in ["sue", "sam"] { expect_moved(admin, name, ["clerk"]) }
    for reader in [sue, sam] { expect_conflict(enter(reader, "n1", sheet), "figures_seen") }
    expect standing_of("n1") == "awaiting"
    expect enter_all("n2", [(sue, sheet), (sam, sheet)]) == "accepted" and latest_publication() == 2

    // Neither can make the second entry, though they never saw the new first.
    expect enter_all("n1", [(ann, sheet)]) == "entered_once"
    start([])
    expect codes_in(bob.get("/queue")) == ["n1"]
    for reader in [sue, sam] {
      expect codes_in(reader.get("/queue")).is_empty()
      expect_conflict(enter(reader, "n1", sheet), "figures_seen")
    }

    expect enter_all("n1", [(bob, sheet)]) == "accepted" and latest_publication() == 3
    expect anonymous().get("/results").int_at("total.votes.ada") == 140
    expect_conflict(enter(sue, "n1", sheet), "entries_complete")

    // A recount ends the bar.
    expect enter_all("n3", [(ann, sheet)]) == "entered_once"
    expect_moved(admin, "sam", ["supervisor"])
    expect story(sam, "n3").size == 1 and order(sam, "recounts", "n3").status() == 201
    expect_moved(admin, "sam", ["clerk"])
    recounted = sheet_json([70, 20], invalid: 2, round: 2)
    expect enter_all("n3", [(sam, recounted), (ann, recounted)]) == "accepted"
    results = anonymous().get("/results")
    expect results.int_at("publication") == 4 and results.int_at("total.votes.ada") == 210
    expect results.int_at("total.registered.outstanding") == 200
  })
}

test "a supervisor who reads a dispute as she's moved is either shown it or may enter it" {
  with_server(() => {
    center = open_center()
    sheet = sheet_json([5, 0, 0])
    _ = enter_all("n1", [(center.ann, sheet), (center.bob, sheet_json([6, 0, 0]))])
    path = "/accounts/{account_id(center.admin, "sue")}/role"
    statuses = simulate(only: [], () => tasks.map_index(2, at => match at {
      0 => center.sue.get("/stations/n1/facts").status()
      else => {
        expect center.admin.post(path, role_json("clerk")).status() == 200
        enter(center.sue, "n1", sheet).status()
      }
    }))

    expect statuses == [200, 409] or statuses == [403, 201]
  })
}
