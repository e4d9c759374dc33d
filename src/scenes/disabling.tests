// Disabling an account, and setting its waiting entries aside.
import tasks
import server/scenarios { TestClient, anonymous }
import ./center {
  account_id, codes_in, disable, enter, enter_all, expect_conflict, hire, latest_publication,
  log_in, one_district, open_center, open_count, outcome, sheet_json, shut_out_only, standing_of,
  story, with_server,
}

with scenarios

test "a disabled account is shut out at once" {
  with_server(() => {
    admin = log_in("admin")
    ann = hire(admin, "ann", "clerk")
    id = admin.get("/accounts").text_at("accounts.1.id")
    expect admin.post("/accounts/{id}/disable", "").status() == 204
    expect ann.post("/logout", "").status() == 401
    expect anonymous().post("/login", "name=ann&password=ann+password", :form).status() == 403
  })
}

test "a clerk can be disabled before there's an election" {
  with_server(() => {
    admin = log_in("admin")
    _ = hire(admin, "ann", "clerk")
    expect disable(admin, "ann").status() == 204
  })
}

test "a disabled clerk's entry stays on record, but needs two new ones in its place" {
  with_server(() => {
    center = open_center()
    sheet = sheet_json([5, 0, 0])
    _ = enter(center.ann, "n1", each(sheet, sheet_json([0, 99, 0])))
    expect disable(center.admin, "ann").status() == 204
    expect center.admin.get("/accounts").json_at("accounts.1.disabled") == "true"
    expect center.admin.get("/accounts").json_at("accounts.2.disabled") == "false"
    expect enter(center.ann, "n2", sheet).status() == 401

    ann_again = hire(center.admin, "ann2", "clerk")
    expect enter(ann_again, "n1", sheet).text_at("status") == "entered_once"
    expect enter(center.bob, "n1", sheet).text_at("status") == "accepted"
    expect center.sue.get("/stations/n1/facts").text_at("facts.0.by") == "ann"
  })
}

test "a disabling under another request's idempotency key changes nothing" {
  with_server(() => {
    center = open_center()
    _ = enter(center.ann, "n1", sheet_json([5, 0, 0]))
    admin = center.admin.with_header("idempotency-key", "same")
    expect disable(admin, "bob").status() == 204
    expect_conflict(disable(admin, "ann"), "key_reused")
    expect standing_of("n1") == "entered_once" and center.ann.get("/queue").status() == 200
  })
}

// ## A disabling that was left unfinished

test "a disabled clerk's entry that was left waiting takes no second, until it's set aside" {
  with_server(() => {
    center = open_center()
    sheet = sheet_json([5, 0, 0])
    _ = enter(center.ann, "n1", sheet)
    shut_out_only(account_id(center.admin, "ann"))
    for second in [sheet, sheet_json([0, 5, 0])] {
      refused = enter(center.bob, "n1", second)
      expect refused.status() == 409 and refused.text_at("error") == "first_clerk_disabled"
    }

    expect enter(center.bob, "n1", sheet_json([5, 0, 0], round: 2)).text_at("error")
      == "wrong_round"
    expect center.sue.get("/stations/n1/facts").int_at("facts.size") == 1

    expect disable(center.admin, "ann").status() == 204
    expect center.sue.get("/stations/n1/facts").text_at("facts.1.kind") == "set_aside"
    expect enter(center.bob, "n1", sheet).text_at("status") == "entered_once"
  })
}

test "a dispute takes no third entry while it has a disabled clerk's" {
  with_server(() => {
    center = open_center()
    sheet = sheet_json([5, 0, 0])
    expect enter_all("n1", [(center.ann, sheet), (center.bob, sheet_json([6, 0, 0]))]) == "disputed"
    shut_out_only(account_id(center.admin, each("ann", "bob")))
    expect_conflict(enter(hire(center.admin, "cat", "clerk"), "n1", sheet), "first_clerk_disabled")
  })
}

fn expect_anns_entries(supervisor: TestClient, are_set_aside: Bool) {
  expect codes_in(anonymous().get("/stations?status=entered_once")).join(" ")
    == if are_set_aside { "n3" } else { "n1 n2 s1" }
  expect story(supervisor, "n3").size == if are_set_aside { 3 } else { 2 }
  for station in ["n1", "n2", "s1"] {
    expect story(supervisor, station).size == if are_set_aside { 2 } else { 1 }
  }
}

test "whatever fails, a clerk is shut out before any entry is set aside, and a retry finishes the job" {
  set_time_limit(5m)
  with_server(() => {
    center = open_center()
    for station in ["n1", "n2", "s1"] { _ = enter(center.ann, station, sheet_json([5, 0, 0])) }
    _ = enter(center.bob, "n3", sheet_json([6, 0, 0]))
    _ = enter(center.ann, "n3", sheet_json([5, 0, 0]))
    path = "/accounts/{account_id(center.admin, "ann")}/disable"
    admin = center.admin.with_header("idempotency-key", "ann")
    reply = simulate(() => admin.post(path, ""))

    is_disabled = center.admin.get("/accounts").json_at("accounts.1.disabled") == "true"
    is_done = standing_of("n1") == "awaiting"
    if reply.end is :status(204) { expect is_done }
    if is_done { expect is_disabled }
    expect center.ann.get("/queue").status() == if is_disabled { 401 } else { 200 }
    expect_anns_entries(center.sue, are_set_aside: is_done)
    if is_disabled and not is_done {
      expect_conflict(enter(center.bob, "n1", sheet_json([5, 0, 0])), "first_clerk_disabled")
    }

    expect admin.post(path, "").status() == 204
    expect_anns_entries(center.sue, are_set_aside: true)
  })
}

// ## Races

test "an entry that races with a disabling either comes before it, or doesn't count" {
  with_server(() => {
    center = open_center()
    sheet = sheet_json([5, 0, 0])
    _ = enter(center.ann, "n1", sheet)
    id = account_id(center.admin, "ann")
    replies = simulate(only: [], () => tasks.map_index(3, at => match at {
      0 => center.admin.post("/accounts/{id}/disable", "")
      1 => enter(center.bob, "n1", sheet)
      else => enter(center.ann, "n2", sheet)
    }))

    (by_ann, by_bob, aside) = ("entry by ann in 1", "entry by bob in 1", "set_aside by admin in 1")
    expect replies[0].status() == 204 and replies[2].status() is 201 | 401
    expect "{outcome(replies[1])}: {story(center.sue, "n1").join(", ")}"
      == match standing_of("n1") {
        "accepted" => "accepted: {by_ann}, {by_bob}"
        "entered_once" => "entered_once: {by_ann}, {aside}, {by_bob}"
        else => "409 first_clerk_disabled: {by_ann}, {aside}"
      }

    expect story(center.sue, "n2").join(", ")
      == if replies[2].status() == 201 { "{by_ann}, {aside}" } else { "" }
    expect anonymous().get("/stations/n2").text_at("status") == "awaiting"
  })
}

test "a third entry that races with a disabling only agrees with that clerk if it comes first" {
  with_server(() => {
    center = open_center()
    cat = hire(center.admin, "cat", "clerk")
    anns = (center.ann, sheet_json([5, 0, 0]))
    bobs = (center.bob, sheet_json([6, 0, 0]))
    expect enter_all("n1", each([anns, bobs], [bobs, anns])) == "disputed"
    id = account_id(center.admin, "ann")
    replies = simulate(only: [], () => tasks.map_index(2, at => match at {
      0 => center.admin.post("/accounts/{id}/disable", "")
      else => enter(cat, "n1", anns.1)
    }))

    expect replies[0].status() == 204
    expect "{outcome(replies[1])}: {story(center.sue, "n1")[2..].join(", ")}"
      == match standing_of("n1") {
        "accepted" => "accepted: entry by cat in 1"
        "disputed" => "disputed: set_aside by admin in 1, entry by cat in 1"
        else => "409 first_clerk_disabled: set_aside by admin in 1"
      }
  })
}

// Each of the disablings takes several changes, and two of them are of the same clerk.
test "disablings that overlap set each entry aside once" {
  set_time_limit(5m)
  with_server(() => {
    admin = log_in("admin")
    open_count(admin, one_district([100; 1001]))
    (ann, bob) = (hire(admin, "ann", "clerk"), hire(admin, "bob", "clerk"))
    sue = hire(admin, "sue", "supervisor")
    sheet = sheet_json([70, 20], invalid: 2)
    slip = sheet_json([71, 20], invalid: 2, cast: 92)
    for number in 1..=1001 { expect enter(ann, "n{number}", sheet).status() == 201 }
    for number in 1..=500 { expect enter(bob, "n{number}", slip).status() == 201 }

    names = ["ann", "bob", "ann"]
    expect tasks.map_index(3, at => disable(admin, names[at]).status()) == [204, 204, 204]
    for number in 1..=1001 {
      expect story(sue, "n{number}").count(fact => fact == "set_aside by admin in 1")
        == if number <= 500 { 2 } else { 1 }
    }

    expect latest_publication() == 1
  })
}
