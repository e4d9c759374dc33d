// Who has been shown which waiting entry. A supervisor may later be moved to clerk, and could then
// copy a first entry, or pick the winner of a dispute.
part of state

// A viewer's id, and then the station, the round and the clerk's id of the entry that they were
// shown. A clerk makes one entry in a round at most.
pub type Look = (Text, Text, Int, Text)

// Returns what has to be recorded before the viewer is shown these facts about a station.
pub fn State.new_looks(self, viewer: Str, code: Str, facts: [Fact]) -> List<Look> {
  station = error.found(@ledger.stations.get(code))
  facts.filter_map(fact => {
    look: Look = (viewer, code, fact.round, fact.by)
    is_waiting =
      fact.act is :entry(_) and fact.round == station.round and station.has_waiting_entry(fact.by)
    if is_waiting and not @looks.has(look) { look } else { none }
  })
}

pub fn State.record_looks(edit self, looks: [Look]) {
  for look in looks { @looks.put(look, ()) }
}

// Whether the viewer has been shown an entry that's still waiting at this station.
pub fn State.has_shown_entry(self, viewer: Str, code: Str, station: Station) -> Bool {
  (station.stage is :entered_once(first) | :disputed(first, _)
      and @looks.has((viewer, code, station.round, first.clerk)))
    or (station.stage is :disputed(_, second)
      and @looks.has((viewer, code, station.round, second.clerk)))
}
