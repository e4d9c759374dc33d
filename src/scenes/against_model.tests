// Nights in which the whole of each reply is compared with model.tests.
import server/scenarios
import ./center { with_server }
import ./model { Ballot, Earlier, Paper, Place, Rule, Runner, Step }

with scenarios

fn all_for(runner: Runner) -> Paper { Paper { ballots: [:vote(runner); 3] } }

test "every reply is the model's, through a night with every kind of event" {
  set_time_limit(5m)
  rule = each(Rule.all)
  split = Paper { ballots: [:vote(:bo), :invalid, :vote(:cy)] }
  with_server(() => model.expect_same_night(rule, [
    :by_both(:n1, all_for(:ada)),
    :by_ann(:s1, all_for(:ada)),
    :by_ann(:s1, all_for(:ada)),
    :by_bob(:s1, split),
    :by_ann(:s1, split),
    :recount(:s1),
    :by_both(:s1, all_for(:ada)),
    :by_both(:n2, Paper { ..split, flaw: :stuffed }),
    :by_both(:e1, all_for(:ada)),
    :annul(:n2),
    :annul(:n2),
    :by_ann(:n2, split),
    :crash,
    :recount(:n1),
    :by_both(:n1, split),
    :annul(:s1),
    :by_both(:n3, split),
    :recount(:n2),
    :by_both(:n2, all_for(:bo)),
    :recount(:e1),
    :by_both(:e1, Paper { ..split, flaw: :miscounted }),
    :recount(:n3),
    :by_bob(:n3, split),
  ]))
}

test "every reply is the model's, however a dispute ends" {
  set_time_limit(5m)
  (sheet, other) = (all_for(:ada), all_for(:bo))
  ending = each(
    Step.by_cat(:n1, sheet),
    :by_cat(:n1, other),
    :by_cat(:n1, all_for(:cy)),
    :recount(:n1),
    :annul(:n1),
    :replace_ann,
    :replace_bob,
  )
  with_server(() => model.expect_same_night(:any_vote, [
    :by_ann(:n1, sheet),
    :by_bob(:n1, other),
    :by_both(:n1, sheet),
    :by_cat(:n2, Paper { ..sheet, flaw: :stuffed }),
    :by_both(:n2, sheet),
    :by_ann(:e1, Paper { ..sheet, flaw: :stuffed }),
    :by_bob(:e1, sheet),
    :cat_copies(:e1, :first),
    :by_ann(:s1, sheet),
    :by_cat(:s1, other),
    :crash,
    :read_worklists,
    ending,
    :by_ann(:n1, sheet),
  ]))
}

test "every reply is the model's, when a hold follows a recount and entries that were set aside" {
  set_time_limit(5m)
  (sheet, other) = (all_for(:ada), all_for(:bo))
  replacement = each(Step.replace_ann, :replace_bob)
  with_server(() => model.expect_same_night(:any_vote, [
    :by_both(:n1, Paper { ..sheet, flaw: :miscounted }),
    :recount(:n1),
    :by_ann(:n1, sheet),
    :by_bob(:n1, other),
    :by_ann(:s1, sheet),
    :by_bob(:s1, other),
    replacement,
    :by_cat(:n1, all_for(:cy)),
    :by_both(:n1, Paper { ballots: [:invalid, :unused, :vote(:cy)] }),

    // Both of the entries at s1 are set aside in the end, and a held station keeps all of its own.
    :replace_ann,
    :replace_bob,
    :by_both(:s1, Paper { ..sheet, flaw: :stuffed }),
  ]))
}

test "every reply is the model's, when a clerk is replaced with stations at every stage" {
  set_time_limit(5m)
  (sheet, other) = (all_for(:ada), all_for(:bo))
  replacement = each(Step.replace_ann, :replace_bob)
  with_server(() => model.expect_same_night(:quarter_in_two, [
    :by_both(:e1, sheet),
    :by_ann(:n1, sheet),
    :by_bob(:n1, other),
    :by_ann(:n2, sheet),
    :annul(:n2),
    :by_bob(:n3, sheet),
    :recount(:n3),
    :by_ann(:n3, sheet),
    :by_ann(:s1, other),
    :recount(:s1),
    :by_bob(:s1, other),
    replacement,
    :crash,
    :recount(:n1),
    :recount(:n2),
    :by_both(:n3, sheet),
    :by_ann(:s1, sheet),
    :by_ann(:n1, other),
    :by_ann(:n2, sheet),
    :replace_ann,
    :by_both(:n1, sheet),
    :by_bob(:n2, sheet),
    :by_both(:s1, sheet),
  ]))
}

test "every reply is the model's, when a clerk has been a supervisor" {
  set_time_limit(5m)
  (sheet, other) = (all_for(:ada), all_for(:bo))
  looks_at: Place? = each(none, some(Place.n1), some(Place.n2), some(Place.s1), some(Place.e1))
  next = each(Step.crash, :by_bob(:s1, other), :recount(:n1), :replace_ann, :replace_bob)
  with_server(() => model.expect_same_night(:any_vote, [
    :by_ann(:n1, sheet),
    :by_bob(:n1, other),
    :by_ann(:s1, sheet),
    :by_cat(:n2, sheet),
    :by_ann(:n2, other),
    :by_both(:e1, Paper { ..sheet, flaw: :miscounted }),
    :cat_supervises(looks_at),
    next,
    :recount(:e1),
    :by_ann(:e1, sheet),
    :by_ann(:n1, sheet),
    :read_worklists,
    :by_cat(:n1, sheet),
    :by_cat(:n2, sheet),
    :by_cat(:s1, sheet),
    :by_cat(:e1, sheet),
    :by_bob(:n2, sheet),
  ]))
}

test "every reply is the model's, at whatever point in a round a clerk read its facts" {
  set_time_limit(5m)
  (sheet, other) = (all_for(:ada), all_for(:bo))
  events: List<Step> = [
    :by_ann(:n1, sheet),
    :replace_ann,
    :by_bob(:n1, other),
    :by_ann(:n1, sheet),
    :replace_bob,
  ]
  done = each(0..=events.size)
  reads_at = each(0..=done)
  ending: List<Step> = [:read_worklists, :by_cat(:n1, sheet), :recount(:n1), :by_cat(:n1, sheet)]
  steps = events[..reads_at] + [Step.cat_supervises(:n1)] + events[reads_at..done] + ending
  with_server(() => model.expect_same_night(:any_vote, steps))
}

type Steps = List<Step> where it.size <= 14

// `last` is entered at each station that's still awaiting its sheet, and Cat settles any dispute,
// so most nights reach a verdict.
test "every reply, now and earlier, is the model's" (
  rule: Rule,
  steps: Steps,
  last: [[Ballot; 3]; 5],
  sided_with: [Earlier; 5],
) {
  set_time_limit(5m)
  closing = Place.all.map(place => Step.by_both(place, Paper { ballots: last[Int(place)] }))
  settling = Place.all.map(place => Step.cat_copies(place, sided_with[Int(place)]))
  with_server(
    () => model.expect_same_night(rule, steps + closing + [Step.read_worklists] + settling)
  )
}
