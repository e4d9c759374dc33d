// Hostile callers, who try every route in every role.
import server/access_test { Customer }
import server/request_search
import server/scenarios { anonymous }
import server/two_worlds
import ./center { enter, hire, log_in, open_center, order, set_up, sheet_json, with_server }

with scenarios

fn with_open_count(scene: fn()) {
  with_server(() => {
    center = open_center()
    _ = center.enter_twice("n1", sheet_json([100, 0, 0]))
    _ = enter(center.ann, "s1", sheet_json([30, 0, 0]))
    _ = enter(center.ann, "n2", sheet_json([30, 0, 0]))
    _ = enter(center.bob, "n2", sheet_json([31, 0, 0]))
    _ = order(center.sue, "annulments", "n3")
    _ = order(center.sue, "recounts", "n3")
    scene()
  })
}

// Everyone works on the same count, so a "customer" is just another pair of workers.
fn add_workers(name: Str) -> Customer {
  admin = log_in("admin")
  (supervisor, clerk) =
    (hire(admin, "{name}-supervisor", "supervisor"), hire(admin, "{name}-clerk", "clerk"))
  Customer {
    people: [admin, supervisor, clerk],
    refused: [
      (clerk, "POST PUT DELETE /* except /stations/:code/entries /login /logout /password"),
      (clerk, "/accounts/*"),
      (clerk, "/stations/:code/facts"),
      (
        supervisor,
        "POST PUT DELETE /* except /stations/:code/recounts /stations/:code/annulments /login /logout /password",
      ),
      (supervisor, "/accounts/*"),
      (admin, "POST PUT DELETE /stations/*"),
      (admin, "/stations/:code/facts"),
      (supervisor, "/queue"),
      (admin, "/queue"),
      (clerk, "/holds"),
      (admin, "/holds"),
    ],
  }
}

test "each route refuses the roles that it isn't for" {
  set_time_limit(5m)

  // The reason for a recount or an annulment is published on purpose.
  access_test.run(with_open_count, add_workers, [:shared("/*"), :shared_reply("GET /publications")])
}

test "nobody but a supervisor can tell what a clerk entered" {
  set_time_limit(5m)

  // With none before it, Bob's entry is the first. After one it's disputed, and after two it's
  // held. In a dispute, the two worlds also differ in which of the figures don't match.
  earlier = each(0, 1, 2)

  // A later entry is meant to tell whether it matched an earlier one.
  two_worlds.run(with_server, except: ["POST /stations/:code/entries"], worlds => {
    center = open_center()
    cat = hire(center.admin, "cat", "clerk")
    if earlier >= 1 { _ = enter(center.ann, "n1", sheet_json([57, 1, 9])) }
    if earlier >= 2 { _ = enter(cat, "n1", sheet_json([1, 1, 1])) }
    _ = worlds.secretly_either(
      owner: center.sue,
      outsiders: [center.admin, center.ann, cat, anonymous()],
      () => enter(center.bob, "n1", sheet_json([57, 31, 9])),
      () => enter(center.bob, "n1", sheet_json([20, 60, 3])),
    )
  })
}

// This fails if a request breaks a rule in src/rules.stet, causes a panic or gets a 500.
test "no sequence of requests breaks a rule" (seed: request_search.Seed) {
  set_time_limit(10m)
  request_search.run(with_open_count, seed, add_workers)
}

test "no sequence of requests breaks a rule during the setup" (seed: request_search.Seed) {
  set_time_limit(10m)
  request_search.run(with_server, seed, name => {
    admin = log_in("admin")
    set_up(admin)
    expect admin.delete("/regions/north/districts/lakes").status() == 204
    add_workers(name)
  })
}
