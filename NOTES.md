# Notes

## Open questions about the spec
None.

## Rules that must always hold
1. Every district, regional and national total is the exact sum of its accepted stations.
2. A sheet counts only when two different clerks entered all of it alike since the station's last
   recount, its figures add up, and they don't exceed the station's registered voters. One account never
   counts as two clerks, however often it's moved. Every entry has one figure for each candidate.
3. A winner is declared only if no allocation of the outstanding voters could change the result, and the
   same goes for declaring that nobody wins. However they vote, each candidate finishes between the best
   and the worst that observers were shown. So no further sheet changes a declared verdict, or widens
   that range.
4. Nothing that was published or posted is ever changed or lost. A correction is a new fact. Finishes
   needn't be stored, but those of an earlier publication must read the same in every release.
5. Once the count is open, nobody can change the candidates, the winning rule or the register.
6. Only clerks enter sheets. Only a supervisor recounts, annuls or sees figures that haven't been
   accepted, and an administrator isn't one.
7. A round never has more than three entries, besides any that were set aside.
8. Entry is blind. A third clerk learns nothing about the earlier figures before entering, not even
   which of them differ. Whoever was shown an entry, waiting or set aside, makes no entry at that
   station in that round, not even a first, whatever their role was then.
9. However much a clerk has entered, disabling shuts them out within seconds, and from then on no entry
   of theirs gets another sheet counted, disputed or held. A disabling that gets 204 has set aside each
   one that was waiting, and none is set aside twice. Other writes don't wait for the whole job, so no
   change posts more than 500 facts.
10. A move changes no station's status, no fact and no total, publishes nothing, and lets no disabled
    account back in.
11. Only a start makes or unmakes an administrator. One that adds an administrator disables every
    earlier one in the same step, and nothing else disables one. A server that starts with an
    `ADMIN_NAME` has a working administrator of that name.

## Other rules
These are the ones that neither SPEC.md nor README.md gives.

### Winning
- A tie for the lead isn't a win. Candidates who tie share the better place, so a worst place of 1
  doesn't by itself mean a sure lead.
- Exactly the minimum share is enough. A region with no valid votes counts for nobody, and doesn't
  lower the number of regions that a winner needs.

### Entries and orders
- An entry, a recount or an annulment that names any round but the station's current one gets 409.
- One supervisor may recount or annul a station at any stage, even if they entered it, and even if that
  brings about a declaration. They can't annul it twice in one round. The same clerks may enter a
  recount.
- If a recount or an annulment changes the totals, its reason is published. Workers' names aren't.
- While a disabled clerk's entry is still waiting, its station stays in the clerks' queues. Entries
  there get 409 `first_clerk_disabled` until it's set aside or the station is recounted.
- A queue's `status` has to be `entered_once` or `disputed`, so an empty one gets 400. Like
  `GET /stations`, the queue and the holds get 404 until there's an election.

### Moves, and who has seen an entry
- A move's refusal is the first of these that applies: 400 for the role, 404 for the id, 403 for an
  administrator's account, 409 `account_disabled`. Otherwise, asking for the role that they have gets
  200 and changes nothing. Having been shown entries doesn't stop a move.
- Only a page of the station's facts that had the entry on it counts as being shown it, so a worker who
  looked over a hold may enter its recount. An entry only gets `figures_seen` if it isn't refused for
  another reason.
- The first time that a supervisor is shown an entry of a round that still takes entries, that's saved
  before the reply. If it can't be, the request fails as a write would, and shows nothing. Since a
  station's facts may save, `HEAD` gets 405 there.

### Settings and limits
- `ADMIN_NAME` is matched as a login's name is, so case doesn't matter. One that no account could have,
  such as a space, stops the start, and so does a new administrator who can't be saved. If the name and
  the password are both at fault, the error names `ADMIN_NAME`.
- An `Idempotency-Key` is remembered for a day. An account that uses over 100,000 in that time gets 429.
- The count can't open until every region has a station, and a region with stations can't be dropped.
- A code is 1 to 40 lower-case letters, digits or hyphens. A station's is unique in the country, and a
  district's in its region.
- The limits are 2 to 100 candidates, 200 regions, 5,000 stations in a district, 1,000,000 voters at a
  station, 1,000,000,000 for a figure on a sheet, 200 characters for a name and 500 for a reason.
