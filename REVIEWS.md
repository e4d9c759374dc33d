# Reviews

## 2027-01-09, at dfb9236
**No bug found.** All of this was tried on the built server.

- 120 random nights of 500 steps, with entries, recounts, annulments, moves, part-read facts,
  disablings and kills. Statuses, refusals, queues, holds and totals matched a separate model, and each
  verdict and finish matched trying every allocation. Every earlier publication read as it had.
- A move or a disabling while a request's body was still arriving, and 340 races of a read of the facts
  against a move and an entry. Nobody both read a waiting entry and entered that sheet.
- 6,000 entries from 16 callers through four kills, retried by `Idempotency-Key`. Each counted once.
- Strangers and wrong roles, odd ids, names, reasons, numbers and queries, repeated JSON keys, 2,776
  damaged or borrowed cursors, and registering districts while the count opened.
- Upgrades from three earlier releases, a second server on the same data, a disk that takes no writes,
  and data files that were cut short, altered or removed.
- 995,799 stations, 200 regions and 100 candidates with the longest codes. With 5,799 stations counted
  and one recounted 1,499 times, the slowest page took 0.05 seconds, and a restart 2.4.
- README.md's examples.

### For the owner to decide
None of these breaks SPEC.md, README.md or NOTES.md, but each could do harm.

1. **A recount lifts the bar on a worker who has seen the figures.** ann and bob dispute a station.
   sue reads both entries, orders a recount, and is moved to clerk. ann enters round 2, sue enters what
   she read of ann's, and it's accepted. She may also enter the recount of a hold that she looked over.
   A recounted sheet will often have the same figures, so she could confirm it without reading it.
   Should the bar last into the next round? This goes with the open question in NOTES.md.
2. **A new account lifts it too.** sue reads ann's waiting entry, and forgets her password. As README.md
   says to, the administrator disables her and makes a new account. As a clerk, that account confirms
   ann's entry, and it's accepted. Should such a worker be kept off the clerks' desks?
3. **A moved worker can overrule the clerks who outvoted them.** sue's entry loses to ann's and bob's.
   She's moved to supervisor, and annuls that station. Should someone else have to give an order at a
   station that she entered?
4. **A data file that's cut short after a crash loses publications, with only a line in the log.** With
   201 publications, I killed the server and cut data/state.1 in half, as a broken copy might. It
   started at publication 92 despite `DATA_THERE=1`, and logged that it had removed 107 bytes. Observers
   would then see numbers that they already have given to other totals. After a clean stop, the same
   cut is refused. This is how the store recovers, so should operators be told to compare the latest
   number with the last one announced, after any restore?
5. **An administrator who was meant to be replaced can stay in office.** If the new `ADMIN_NAME` is any
   account's name, the server starts with a warning in its log, and the old token still works.
   README.md says so. It doesn't say that, if a release before 37ad42f added a second administrator, the
   first one still works after the upgrade, until a start adds a third. Should either stop the start?

Already settled by the owner, and as NOTES.md has it: one supervisor turned `undecided` into `won` by
annulling the outstanding stations. That stood once she was disabled, until a recount withdrew it.

One oddity: `POST /login` gives `role` as a number, where the other routes give its name.
