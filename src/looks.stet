// Who has been shown which entry. A supervisor may later be moved to clerk, and could then copy an
// entry, even one that's been set aside, or pick the winner of a dispute.
part of state

// A viewer's id, and then the station, the round and the clerk's id of the entry that they were
// shown. A clerk makes one entry in a round at most.
pub type Look = (Text, Text, Int, Text)

// Returns what has to be recorded before the viewer is shown these facts about a station.
pub fn State.new_looks(self, viewer: Str, code: Str, facts: [Fact]) -> List<Look> {
  // No entry among them goes unrecorded, unless its round can never take another.
  claim if succeeds and @ledger.stations.row(code) is some(shown) {
    every fact in facts {
      if fact.act is :entry(_) and fact.round == shown.round and not shown.stage.is_closed() {
        @looks.row((viewer, code, fact.round, fact.by)) is not none
          or result.has((viewer, code, fact.round, fact.by))
      }
    }
  }

  station = error.found(@ledger.stations.get(code))
  facts.filter_map(fact => {
    look: Look = (viewer, code, fact.round, fact.by)
    could_be_copied = fact.act is :entry(_) and station.takes_entries_in(fact.round)
    if could_be_copied and not @looks.has(look) { look } else { none }
  })
}

pub fn State.record_looks(edit self, looks: [Look]) {
  for look in looks { @looks.put(look, ()) }
}

// What keeps a clerk from entering a station: its round takes no entry, they've made one that's
// waiting, or they were shown one.
pub type Bar = round_closed | own_entry | figures_seen

// Returns the first that applies, or none if this clerk may enter the station in that round. An
// entry's route and the queue both go by it.
pub fn State.bar_on(self, clerk: Str, code: Str, station: Station, round: Size) -> Bar? {
  if not station.takes_entries_in(round) { return :round_closed }
  if station.has_waiting_entry(clerk) { return :own_entry }
  if @has_shown_entry(clerk, code, station) { :figures_seen } else { none }
}

// Whether the viewer may have been shown any entry of this station's current round.
fn State.has_shown_entry(self, viewer: Str, code: Str, station: Station) -> Bool {
  claim every clerk: Text {
    if @looks.row((viewer, code, station.round, clerk)) is not none { result }
  }

  @has_look(viewer, code, station) or @has_assumed_look(viewer, code, station)
}

fn State.has_look(self, viewer: Str, code: Str, station: Station) -> Bool {
  @looks.count_under((viewer, code, station.round)) > 0
}
