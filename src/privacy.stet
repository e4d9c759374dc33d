// Proves that a station gives nothing away about a first entry. Nothing calls this code. A held
// station keeps no figures, so it has none to give away.
import error
import ./election { Election }
import ./station { Fact, Refusal, Sheet, Station }
import ./stations { StationView }

type Outcome = replied(StationView) | refused(error.Error)

// What `State.post` and the routes in counting.stet reply to a fact.
fn reply_to(election: Election, code: Str, station: Station, fact: Fact) -> Outcome {
  after = station.after(fact) catch Refusal(refusal) { return :refused(refusal.to_error()) }
  :replied(StationView.of(election, code, after))
}

// Whichever of two sheets the first clerk entered, the station looks the same, and the next fact
// gets the same reply or refusal. Only a second clerk who enters one of those very sheets can tell.
pub fn first_entry_changes_no_reply(
  election: Election,
  code: Str,
  station: Station,
  first: Fact,
  other_sheet: Sheet,
  next: Fact,
) -> ProofOnly<Bool> fails nothing {
  claim result

  :entry(sheet) = first.act else return proof_only(true)
  if station.stage is not :awaiting { return proof_only(true) }
  one = station.after(first) catch _ { return proof_only(true) }
  other = station.after(Fact { ..first, act: :entry(other_sheet) }) catch _ {
    return proof_only(false)
  }

  views = (StationView.of(election, code, one), StationView.of(election, code, other))
  is_match = next.by != first.by
    and next.round == first.round
    and (next.act == :entry(sheet) or next.act == :entry(other_sheet))
  replies = (reply_to(election, code, one, next), reply_to(election, code, other, next))
  proof_only(identical(views.0, views.1) and (is_match or identical(replies.0, replies.1)))
}
