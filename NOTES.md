# Notes

## Open questions about the spec
None.

## Rules that must always hold
1. Every district, regional and national total is the exact sum of its accepted stations.
2. A sheet counts only when two different clerks entered all of it alike since the station's last
   recount, its figures add up, and they don't exceed the station's registered voters. It has one
   figure for each candidate.
3. A winner is declared only if no allocation of the outstanding voters could change the result. The
   same goes for declaring that nobody wins. So no further sheet changes a declared verdict.
4. However the outstanding voters vote, each candidate finishes between the best and the worst that
   observers were shown. No further sheet widens that range.
5. Nothing that was published or posted is ever changed or lost. A correction is a new fact. Finishes
   needn't be stored, but those of an earlier publication must read the same in every release.
6. Once the count is open, nobody can change the candidates, the winning rule or the register.
7. Only clerks enter sheets. Only a supervisor recounts, annuls or sees figures that haven't been
   accepted.
8. A start that adds an administrator disables every earlier one in the same step. Nothing else
   disables an administrator.
9. Once a clerk is disabled, no entry of theirs gets another sheet counted, disputed or held. A
   disabling that gets 204 has set aside each one that was waiting for a second or a third, and none is
   set aside twice.
10. A round never has more than three entries, besides any that were set aside.
11. A third clerk learns nothing about the earlier figures before entering, not even which of them
    differ.
12. Whoever was shown an entry, waiting or set aside, makes no entry at that station in that round, not
    even a first, whatever their role was then.
13. One account never counts as two clerks, however often it's moved.
14. A move changes no station's status, no fact and no total, and publishes nothing.
15. No move makes or unmakes an administrator, or lets a disabled account back in.
16. However much a clerk has entered, disabling shuts them out within seconds, and other writes don't
    wait for the whole job. So no change posts more than 500 facts.
17. A server that starts with an `ADMIN_NAME` has a working administrator of that name.

## Other rules
- A recount carries no figures. It sets the station's sheet aside, and two clerks then enter the
  recounted one. Until they do, the station's voters are outstanding.
- An annulled station's voters aren't outstanding. To have it vote again, a supervisor posts a recount.
- One supervisor is enough to annul, even if that brings about a declaration.
- A recount or an annulment may withdraw a verdict. The new one is published, and the earlier one stays
  on record.
- The administrator sets the winning rule before the count. A share is of the region's valid votes. A
  national lead is more votes than any other candidate, and needn't be a majority.
- The administrator creates the accounts, picks their first passwords, and vouches that two accounts
  are two people. They also vouch that they don't use a supervisor's account, and for a worker's new
  account, which isn't barred by what the old one was shown. There's no password reset.
- No entry can be corrected. If a round's two entries differ, the station is `disputed`, and takes one
  more from a third clerk. An outvoted entry stays among the facts.
- A sheet is only judged once two entries agree in every figure. Its doubt is the first of these that
  applies: `does_not_add_up` (votes and invalid ballots aren't `cast`), `exceeds_register`.
- Three different entries are held for `entries_differ`, even if each single figure has two clerks
  behind it.
- A held station takes no entry, and waits for a supervisor's recount or annulment. That includes one
  that an earlier release held for just two different entries.
- Invalid ballots count toward the register's limit, but not toward a share.
- An entry must give a figure for every candidate.
- An entry, a recount or an annulment that names any round but the station's current one gets 409.
- A supervisor may recount or annul a station at any stage, even one that they entered, but can't
  annul it twice in one round. The same clerks may enter a recount.
- An administrator gets 403 for a recount, an annulment and a station's facts. Any recount or
  annulment of theirs that's already on record stays in force.
- The voters of a held, disputed or once-entered station are outstanding. Each may vote for anyone or
  for nobody.
- A tie for the lead isn't a win. Candidates who tie share the better place, so a worst place of 1
  doesn't by itself mean a sure lead.
- Exactly the minimum share is enough. A region with no valid votes counts for nobody, and doesn't
  lower the number of regions that a winner needs.
- If a recount or an annulment changes the totals, its reason is published. Workers' names aren't.
- A station whose entry is set aside stays in the same round. It's `awaiting` again, or if it was
  disputed, `entered_once` with the other clerk's entry as its first. The entry stays among its facts,
  which gain a `set_aside` in the administrator's name, with the entry's `clerk`. No total changes,
  nothing is published, and accepted, held and annulled stations stay as they are.
- Disabling a clerk or a supervisor again gets 204, and sets aside whatever is still waiting. It does
  that under a repeated `Idempotency-Key` too. A start doesn't finish the job by itself.
- A disabled clerk's entry is still waiting if the disabling is under way, was cut short, or was an
  earlier release's. An entry at such a station gets 409 `first_clerk_disabled`, until theirs is set
  aside or the station is recounted. It's in the clerks' queues meanwhile.
- A clerk's queue has the `entered_once` and `disputed` stations where they have no entry in the
  current round, and haven't been shown one. Its `status` has to be one of those two, so an empty one
  gets 400.
- A supervisor's holds show each held station's entries from its current round, except those that were
  set aside.
- The queue and the holds put the most registered voters first, and break ties by code. Like
  `GET /stations`, they get 404 until there's an election.
- The administrator may move a worker between clerk and supervisor at any time, and any number of times.
  It applies from their next request, with no new login. No account is removed.
- A moved worker's waiting entries stay waiting and count as before, and their recounts and annulments
  stay in force. Disabling the account sets those entries aside, whatever its role is by then.
- A move's refusal is the first of these that applies: 400 for the role, 404 for the id, 403 for an
  administrator's account, 409 `account_disabled`. Otherwise, asking for the role that they have gets
  200 and changes nothing.
- A worker's write that's under way as they're moved either comes before the move, or gets 403.
- A worker who has been shown entries can still be moved. An entry that rule 12 forbids gets 409
  `figures_seen`, unless it's refused for another reason. Only a page of the station's facts that had
  the entry on it counts as being shown it. A recount ends the bar, so a worker who looked over a hold
  may enter its recount.
- The first time that a supervisor is shown an entry of a round that still takes entries, that's saved
  before the reply. If it can't be, the request fails as a write would, and shows nothing. Since a
  station's facts may save, `HEAD` gets 405 there.
- An earlier release didn't record who read what. So whoever was a supervisor at the upgrade is taken
  to have been shown every entry that was waiting then. Earlier releases never recorded a look at an
  entry that had already been set aside, so those looks bar nobody.
- `ADMIN_NAME` is matched as a login's name is, so case doesn't matter. One that no account could have,
  such as a space, stops the start, and so does a new administrator who can't be saved. If the name and
  the password are both at fault, the error names `ADMIN_NAME`.
- An `Idempotency-Key` is remembered for a day. An account that uses over 100,000 in that time gets 429.
- The count can't open until every region has a station, and a region with stations can't be dropped.
- A code is 1 to 40 lower-case letters, digits or hyphens. A station's is unique in the country, and a
  district's in its region.
- The limits are 2 to 100 candidates, 200 regions, 5,000 stations in a district, 1,000,000 voters at a
  station, 1,000,000,000 for a figure on a sheet, 200 characters for a name and 500 for a reason.
