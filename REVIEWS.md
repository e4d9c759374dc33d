# Reviews

## 2027-01-09, at a9bec7e
**One bug found.** This review looked where the one below didn't, on the built server and four cores.

### Bug: during the count, a clerk with very many waiting entries can't be disabled
**Input.** Open a count of 500,000 stations, with 37 regions and 18 candidates. ann makes a first entry
at every station, as a script with her stolen password could in under two minutes. bob enters one sheet
a second. Meanwhile the administrator sends `POST /accounts/:id/disable` for ann.

**The right answer** is 204, with ann shut out and her entries set aside (README.md, and rule 9 in
NOTES.md). No limit rules this size out, README.md says that other writes wait for a disabling, and
there's no other way to shut her out.

**What it did.** Three tries out of three got 503 `unavailable`, after 16 to 21 seconds each. Each held
bob up for 10 seconds. ann's token still worked, and 27 more sheets were accepted on her entries. With
nobody else writing, the same request got 204 in 16 seconds.
- ann can keep herself in. With bob idle, she sent one entry a second, each refused as `same_clerk`,
  and all three tries got 503 again.
- At 300,000 stations, three tries out of three failed while bob worked. At 1,000,000, one entry was
  enough, and the log said "a change wasn't saved, because it took more than 10 s and other writers
  that were waiting went first".
- At README.md's own 177,600 stations, it failed twice and then worked, while bob worked and 64
  observers on the same machine polled `GET /results`. With 32 or fewer, it worked in 5 seconds.

### What else was tried
- `Idempotency-Key` across accounts, routes, bodies, recounts, moves and logins, and the 100,000th key,
  before and after a kill.
- Password changes, also four at once, and logouts through a kill. Names that differ in case or
  accents, 1,000 accounts, and 200 races of a login against a disabling. No password or token was in
  the data or the log.
- The data folder or its journal removed, moved, replaced, overwritten or cut while in use, and reached
  through a link. Two earlier releases both refused the upgraded data.
- With 177,600 waiting entries: kills during the upgrade, kills and stops during a disabling, 128 reads
  of the queue at once, and memory limits from 200 MB to 1 GB.
- 1,000,000 waiting entries with 100 candidates. Their clerk's queue took 0.5 seconds, a restart 6, and
  disabling her on an idle server 53.

### For the owner to decide
1. **Setting an entry aside lifts the bar on those who read it,** as NOTES.md says. sue and sam read
   cy's waiting entry, cy is disabled, and they're moved to clerk. Both enter what they read, and it's
   accepted in the same round, though only the disabled clerk saw the sheet. Should the bar last for
   the round? This goes with the first case in the review below.
2. **A server with enough memory for the count may have too little to disable a clerk.** With 177,600
   waiting entries it used 85 MB. But with `STET_MEMORY=512M` the disabling got 507, "ask for less at a
   time", and the clerk stayed in. 1G was enough. README.md gives the cost, but not that it's refused.
3. **Copying a backup over a running server's data can lose acknowledged entries.** Once, the server
   noticed and refused writes. Another time it took four more entries, and after a kill refused its
   journal as damaged. Whenever it did refuse writes for a changed folder, `/healthz` still gave 200.
   Should README.md say how to back up and restore, and should the health check fail then?

One oddity: `POST /accounts` for a new name, under a key that made another account, gets 409
`already_done` and makes none. An entry or an annulment gets `key_reused` for that.

## 2027-01-09, at dfb9236
**No bug found.** All of this was tried on the built server.

- 120 random nights of 500 steps, with entries, recounts, annulments, moves, part-read facts,
  disablings and kills. Statuses, refusals, queues, holds and totals matched a separate model, and each
  verdict and finish matched trying every allocation. Every earlier publication read as it had.
- A move or a disabling while a request's body was still arriving, and 340 races of a read of the facts
  against a move and an entry. Nobody both read a waiting entry and entered that sheet.
- 6,000 entries from 16 callers through four kills, retried by `Idempotency-Key`. Each counted once.
- Strangers and wrong roles, odd ids, names, reasons, numbers and queries, repeated JSON keys, 2,776
  damaged or borrowed cursors, and registering districts while the count opened.
- Upgrades from three earlier releases, a second server on the same data, a disk that takes no writes,
  and data files that were cut short, altered or removed.
- 995,799 stations, 200 regions and 100 candidates with the longest codes. With 5,799 stations counted
  and one recounted 1,499 times, the slowest page took 0.05 seconds, and a restart 2.4.
- README.md's examples.

### For the owner to decide
None of these breaks SPEC.md, README.md or NOTES.md, but each could do harm.

1. **A recount lifts the bar on a worker who has seen the figures.** ann and bob dispute a station.
   sue reads both entries, orders a recount, and is moved to clerk. ann enters round 2, sue enters what
   she read of ann's, and it's accepted. She may also enter the recount of a hold that she looked over.
   A recounted sheet will often have the same figures, so she could confirm it without reading it.
   Should the bar last into the next round? This goes with the open question in NOTES.md.
2. **A new account lifts it too.** sue reads ann's waiting entry, and forgets her password. As README.md
   says to, the administrator disables her and makes a new account. As a clerk, that account confirms
   ann's entry, and it's accepted. Should such a worker be kept off the clerks' desks?
3. **A moved worker can overrule the clerks who outvoted them.** sue's entry loses to ann's and bob's.
   She's moved to supervisor, and annuls that station. Should someone else have to give an order at a
   station that she entered?
4. **A data file that's cut short after a crash loses publications, with only a line in the log.** With
   201 publications, I killed the server and cut data/state.1 in half, as a broken copy might. It
   started at publication 92 despite `DATA_THERE=1`, and logged that it had removed 107 bytes. Observers
   would then see numbers that they already have given to other totals. After a clean stop, the same
   cut is refused. This is how the store recovers, so should operators be told to compare the latest
   number with the last one announced, after any restore?
5. **An administrator who was meant to be replaced can stay in office.** If the new `ADMIN_NAME` is any
   account's name, the server starts with a warning in its log, and the old token still works.
   README.md says so. It doesn't say that, if a release before 37ad42f added a second administrator, the
   first one still works after the upgrade, until a start adds a third. Should either stop the start?

Already settled by the owner, and as NOTES.md has it: one supervisor turned `undecided` into `won` by
annulling the outstanding stations. That stood once she was disabled, until a recount withdrew it.

One oddity: `POST /login` gives `role` as a number, where the other routes give its name.
