// All that the server does for the sake of data from earlier releases. Each is named here by what
// it lacked, and by the last of the layouts in saved/ that it used.
//
// Before set-asides (0001), a disabling left its clerk's entries waiting. A disabling that's cut
// short still does, so that needs no code of its own. `check_earlier_clerks` in counting.stet
// refuses the next entry, until the clerk is disabled again.
//
// Before third entries (0002), a station had one waiting entry at most.
// - Setting it aside was saved as `Act.set_aside`, with no clerk. That case is never posted now,
//   and `State.upgraded_fact` reads it as today's `Act.set_aside_of`.
// - Two entries that differed got the station held, so a hold for `entries_differ` may have just
//   two. That needs no code either.
//
// Before moves (0003), nothing recorded who was shown an entry. So each supervisor of that time is
// taken to have seen each entry that was waiting at the upgrade.
// - `upgrade_older_data` saves that at the first start, and `store_options` makes room for it.
// - `State.records_looks` says that it's been done.
// - `State.earlier_supervisors` has their ids, and their looks are saved once for them all, under
//   `any_earlier_supervisor`. `State.has_assumed_look` reads those.
//
// test/upgrade.py starts on data from before third entries.
part of state

// ## From before third entries

// Returns a saved fact as it would be posted today. A `set_aside` was only ever of a station's lone
// entry, so its clerk is the author of the fact before.
pub fn State.upgraded_fact(self, code: Str, position: Int, take fact: Fact) -> Fact {
  if fact.act is not :set_aside { return fact }
  entry = @facts.get((code, position - 1)) else panic("an entry comes before its setting aside")
  Fact { ..fact, act: :set_aside_of(entry.by) }
}

// ## From before moves

// The upgrade records a look at every waiting entry at once, and there's no limit on their number.
pub const store_options = saved_state.Options { max_change_bytes: system.no_limit }

// This also runs at the first start on an empty folder, where it only sets `records_looks`.
pub fn upgrade_older_data() {
  if database.state().records_looks { return }
  database.change(rules.no_caller(), (state, tx) => {
    supervisors = tx.members.list().items.filter(member => member.role == Role.supervisor.rank)
    state.assume_earlier_looks(supervisors.map(member => member.id))
  })
}

// The viewer in a look that stands for all of `State.earlier_supervisors`. No account has this id.
const any_earlier_supervisor = ""

fn State.assume_earlier_looks(edit self, supervisors: [Text]) {
  for id in supervisors { @earlier_supervisors.put(id, ()) }
  for row in @ledger.stations.all() {
    (code, station) = (row.key(), row.value())
    station.for_each_waiting_clerk(clerk => {
      @looks.put((any_earlier_supervisor, code, station.round, clerk), ())
    })
  }

  @records_looks = true
}

// Whether the viewer is taken to have seen an entry of this round before the upgrade.
fn State.has_assumed_look(self, viewer: Str, code: Str, station: Station) -> Bool {
  @earlier_supervisors.has(viewer) and @has_look(any_earlier_supervisor, code, station)
}
