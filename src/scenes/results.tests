// The totals and the verdict that observers see, now and in earlier publications.
import server/scenarios { Reply, anonymous }
import ./center { log_in, open_center, order, set_up, sheet_json, with_server }

with scenarios

test "the first publication has every voter outstanding" {
  with_server(() => {
    admin = log_in("admin")
    set_up(admin)
    expect anonymous().get("/results").status() == 404
    _ = admin.post("/election/open", "")

    results = anonymous().get("/results")
    expect results.int_at("publication") == 1 and results.text_at("verdict.status") == "undecided"
    expect results.json_at("total.votes") == `{"ada":0,"bo":0,"cy":0}`
    expect results.json_at("candidates.2.best") == `{"place":1,"votes":300,"regions":2}`
    expect results.json_at("candidates.2.worst") == `{"place":3,"votes":0,"regions":0}`
    expect results.int_at("regions.0.total.registered.outstanding") == 200

    north = anonymous().get("/regions/north?limit=1")
    expect north.text_at("districts.0.code") == "hills"
    expect anonymous()
        .get("/regions/north?from={north.text_at("next")}")
        .text_at("districts.0.code")
      == "lakes"
    expect anonymous().get("/regions/north/districts/hills").int_at("total.stations.outstanding")
      == 2
    expect anonymous().get("/regions/west").status() == 404
    expect anonymous().get("/regions/south/districts/hills").status() == 404
  })
}

test "a winner is declared before the last station, once the regions are safe too" {
  with_server(() => {
    center = open_center()
    _ = center.enter_twice("n1", sheet_json([100, 0, 0]))
    _ = center.enter_twice("n2", sheet_json([55, 5, 0]))
    leading = anonymous().get("/results")
    expect leading.int_at("candidates.0.worst.place") == 1
    expect leading.text_at("verdict.status") == "undecided"

    _ = center.enter_twice("s1", sheet_json([25, 50, 25]))
    expect anonymous().get("/results").json_at("verdict") == `{"status":"won","winner":"ada"}`
  })
}

// ## Earlier publications

test "a region's second page is from the publication that was asked for" {
  with_server(() => {
    center = open_center()
    _ = center.enter_twice("n3", sheet_json([7, 0, 0]))
    _ = order(center.sue, "annulments", "n3")
    for (number, votes) in [(1, 0), (2, 7), (3, 0)] {
      path = "/regions/north?at={number}&limit=1"
      second = anonymous().get("{path}&from={anonymous().get(path).text_at("next")}")
      expect second.text_at("districts.0.code") == "lakes"
      expect second.int_at("districts.0.total.votes.ada") == votes
    }
  })
}

test "every earlier publication reads as it did, and says what caused it" {
  with_server(() => {
    center = open_center()
    paths = ["/results", "/regions/north", "/regions/south", "/regions/south/districts/coast"]
    var seen = List<List<Text>>()
    for step in 0..5 {
      match step {
        1 => _ = center.enter_twice("s1", sheet_json([100, 0, 0]))
        2 => _ = center.enter_twice("n1", sheet_json([98, 1, 0]))
        3 => _ = order(center.sue, "recounts", "s1")
        4 => _ = order(center.sue, "annulments", "n1")
        else => {}
      }

      seen.push(paths.map(path => anonymous().get(path).body))
    }

    for step, bodies in seen {
      expect paths.map(path => anonymous().get("{path}?at={step + 1}").body) == bodies
    }

    for number in [-1, 0, 6] {
      expect anonymous().get("/results?at={number}").status() == 404
    }

    feed = anonymous().get("/publications?after=2&limit=2")
    expect feed.int_at("publications.size") == 2 and feed.int_at("latest") == 5
    expect feed.text_at("publications.0.event") == "accepted"
      and feed.int_at("publications.0.sheet.votes.ada") == 98
    expect feed.int_at("publications.0.total.votes.ada") == 198
    expect feed.text_at("publications.0.verdict.winner") == "ada"
    expect feed.text_at("publications.1.event") == "recount"
      and feed.text_at("publications.1.station") == "s1"
    expect feed.text_at("publications.1.verdict.status") == "undecided"
  })
}

fn finishes_of(results: Reply, candidate: Int) -> Text {
  finishes = ["best", "worst"].map(finish => {
    ["place", "votes", "regions"]
      .map(field => results.json_at("candidates.{candidate}.{finish}.{field}"))
      .join("/")
  })

  "{results.json_at("candidates.{candidate}.can_win")} {finishes.join(" ")}"
}

// Finishes are worked out when they're read, so a release that gave other answers here would change
// what has already been published. Don't edit these figures to suit one. Publication 3 has
// a share that's exactly the minimum, 4 follows an annulment, and 5 ends in a tie for the lead.
test "an earlier publication's finishes are the same in every release" {
  with_server(() => {
    center = open_center()
    _ = center.enter_twice("n1", sheet_json([100, 0, 0]))
    _ = center.enter_twice("s1", sheet_json([25, 75, 0]))
    _ = order(center.sue, "annulments", "n3")
    _ = center.enter_twice("n2", sheet_json([0, 50, 5], invalid: 5))

    // For each candidate, whether they can win, and their best and worst place, votes and regions.
    for at, expected in [
      "true 1/300/2 3/0/0, true 1/300/2 3/0/0, true 1/300/2 3/0/0",
      "true 1/300/2 2/100/1, true 1/200/2 3/0/0, true 1/200/2 3/0/0",
      "true 1/225/2 2/125/2, true 1/175/2 3/75/1, false 2/100/1 3/0/0",
      "true 1/185/2 2/125/2, true 1/135/2 2/75/1, false 3/60/1 3/0/0",
      "false 1/125/2 1/125/2, false 1/125/2 1/125/2, false 3/5/0 3/5/0",
    ] {
      results = anonymous().get("/results?at={at + 1}")
      expect List.filled_by(3, candidate => finishes_of(results, candidate)).join(", ") == expected
    }
  })
}
