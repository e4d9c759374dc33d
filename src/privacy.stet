// Proves that a station gives nothing away about a first entry, or about the two in a dispute.
// Nothing calls this code. A held station keeps no figures, so it has none to give away.
import error
import ./election { Election }
import ./station { Fact, Refusal, Sheet, Station }
import ./stations { StationView }

type Outcome = replied(StationView) | refused(error.Error)

// What `State.post` and the routes in counting.stet reply to a fact.
fn reply_to(election: Election, code: Str, station: Station, fact: Fact) -> Outcome {
  after = station.after(fact) catch Refusal(refusal) { return :refused(refusal.to_error()) }
  :replied(StationView.of(election, code, after))
}

// Whichever of two sheets the first clerk entered, the station looks the same, and the next fact
// gets the same reply or refusal. Only a second clerk who enters one of those very sheets can tell.
pub fn first_entry_changes_no_reply(
  election: Election,
  code: Str,
  station: Station,
  first: Fact,
  other_sheet: Sheet,
  next: Fact,
) -> ProofOnly<Bool> fails nothing {
  claim result

  :entry(sheet) = first.act else return proof_only(true)
  if station.stage is not :awaiting { return proof_only(true) }
  one = station.after(first) catch _ { return proof_only(true) }
  other = station.after(Fact { ..first, act: :entry(other_sheet) }) catch _ {
    return proof_only(false)
  }

  views = (StationView.of(election, code, one), StationView.of(election, code, other))
  is_match = next.by != first.by
    and next.round == first.round
    and (next.act == :entry(sheet) or next.act == :entry(other_sheet))
  replies = (reply_to(election, code, one, next), reply_to(election, code, other, next))
  proof_only(identical(views.0, views.1) and (is_match or identical(replies.0, replies.1)))
}

// Whichever sheets two clerks have disagreed over, the station looks the same, is in the same
// clerks' queues, and gives the next fact the same reply or refusal. Only a third clerk who enters
// one of those very sheets can tell.
pub fn a_dispute_changes_no_reply(
  election: Election,
  code: Str,
  one: Station,
  other: Station,
  next: Fact,
) -> ProofOnly<Bool> fails nothing {
  claim result

  :disputed(a, b) = one.stage else return proof_only(true)
  :disputed(c, d) = other.stage else return proof_only(true)
  is_alike = one.region == other.region
    and one.district == other.district
    and one.registered == other.registered
    and one.round == other.round
    and a.clerk == c.clerk
    and b.clerk == d.clerk
  if not is_alike { return proof_only(true) }

  views = (StationView.of(election, code, one), StationView.of(election, code, other))
  is_match = next.by != a.clerk
    and next.by != b.clerk
    and next.round == one.round
    and next.act is :entry(sheet)
    and (sheet == a.sheet or sheet == b.sheet or sheet == c.sheet or sheet == d.sheet)
  replies = (reply_to(election, code, one, next), reply_to(election, code, other, next))
  proof_only(
    identical(views.0, views.1)
      and one.has_waiting_entry(next.by) == other.has_waiting_entry(next.by)
      and (is_match or identical(replies.0, replies.1))
  )
}
