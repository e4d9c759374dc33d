# Election Night Totals
This is an HTTP service for an election's results center. Clerks type in the tally sheet from each
polling station. The service checks the sheets, adds them up by district, region and nation, and says
when the stations that are still to come can no longer change the outcome. Anyone can follow the count,
and read every total that was published earlier.

To win, a candidate needs more votes than any other, though not a majority. They also need a minimum
share of the valid votes in enough regions. SPEC.md is the owner's brief, and NOTES.md has the rules
that must always hold, and the finer points that this page leaves out.

## How a count works
The **administrator** describes the election and its winning rule, registers the stations, makes the
workers' accounts, and opens the count. Each worker is a **clerk**, who enters sheets, or a
**supervisor**, who deals with the doubtful ones. Observers need no account.

An **entry** is one clerk's copy of a sheet, and it can't be corrected. Two clerks enter each sheet
without seeing each other's figures, and a third does if they differ. An entry is **waiting** while its
station still needs that second or third. A station's status says how far it has got:

| Status | What it means |
|-|-|
| `awaiting` | It needs a first entry. |
| `entered_once` | One entry is waiting for a second. |
| `disputed` | Two entries differ, and both are waiting for a third. |
| `accepted` | Two entries agree in every figure and the sheet is sound, so its votes count. |
| `held` | The sheet is doubtful. The station takes no more entries, and a supervisor has to decide. |
| `annulled` | A supervisor has taken the station out of the count. |

A held station's **doubt** says why it's held. It's `entries_differ` if no two of the three entries
agree in every figure. If two do, it's `does_not_add_up` when the votes and the invalid ballots don't
make the sheet's own total, and otherwise `exceeds_register` when there are more ballots, valid or
not, than registered voters.

A supervisor can order an annulment or a **recount**. A recount has no figures of its own. It withdraws
the station's sheet, or its annulment, and begins a new **round**, in which the clerks enter the
recounted sheet. Every station begins in round 1.

If the administrator disables a clerk, that clerk's waiting entries are **set aside**, which means that
they no longer count toward anything. Each entry, recount, annulment and setting aside is kept for good
as one of the station's **facts**, which supervisors can read.

A station's voters are **outstanding** unless it's accepted or annulled, and each of them might have
voted for anyone or for nobody. Each change to the totals is a numbered **publication**. It shows every
candidate's best and worst possible **finish**, and a **verdict**. That's `undecided` for as long as the
outstanding voters could change the result, and then `won` or `no_winner`. A recount or an annulment
may withdraw a verdict, but the earlier publication stays on record.

## Running a count
Build the server, and start it:

    stet build
    ADMIN_NAME=admin ADMIN_PASSWORD='a long password' tmp/main

It listens on `HOST` and `PORT` (127.0.0.1:8080), and keeps one election in the folder `DATA` (data/).
After the first start, set `DATA_THERE=1`, so that a mistyped folder stops the server and doesn't begin
an empty election. `ADMIN_PASSWORD` is only used the first time, so change it by `POST /password`.

The examples on this page run in order, in one other shell, and need curl 7.82 or later. The first sets
up a country with two stations, and counts the larger one:

```sh
api=http://127.0.0.1:8080
token() {
  curl -s $api/login --json '{"name": "'$1'", "password": "a long password"}' |
    sed 's/.*"token":"\([^"]*\)".*/\1/'
}
get() { curl -s $api$2 -H "Authorization: Bearer $1"; echo; }
send() { curl -s -X $2 $api$3 -H "Authorization: Bearer $1" --json "$4"; echo; }

admin=$(token admin)
send $admin PUT /election '{"name": "President", "regions": ["north"],
  "candidates": [{"code": "ada", "name": "Ada"}, {"code": "bo", "name": "Bo"}],
  "rule": {"min_share_basis_points": 2500, "min_regions": 1}}'  # That's 25% in one region.
send $admin PUT /regions/north/districts/hills \
  '{"stations": [{"code": "n1", "registered": 100}, {"code": "n2", "registered": 30}]}'
send $admin POST /election/open '{}'

for name in ann bob cy; do
  send $admin POST /accounts '{"name": "'$name'", "password": "a long password", "role": "clerk"}'
done
ann=$(token ann) bob=$(token bob) cy=$(token cy)

for clerk in $ann $bob; do
  send $clerk POST /stations/n1/entries \
    '{"round": 1, "votes": {"ada": 70, "bo": 20}, "invalid": 2, "cast": 92}'
done

curl -s $api/results; echo         # Ada has won, since n2's 30 voters can't make up 50 votes.
curl -s "$api/results?at=1"; echo  # It was undecided when the count opened.
```

Clerks settle a typing slip themselves, and each has a queue of the stations that need them. Here Ann
types 21 for the 12 on n2's sheet:

```sh
enter() {
  send $1 POST /stations/n2/entries \
    '{"round": 1, "votes": {"ada": '$2', "bo": 15}, "invalid": 0, "cast": 27}'
}

enter $ann 21    # n2 is entered_once.
get $bob /queue  # It's in the other clerks' queues, with no figures.
enter $bob 12    # It's disputed, and nothing is published.
get $bob /queue  # This is empty, as Ann's is. Neither of them can enter n2 again.
get $cy /queue   # Cy sees n2, but not what was typed, or which figures differ.
enter $cy 12     # That's Bob's sheet in every figure, so it's accepted.

curl -s $api/results; echo  # Ada has 82 votes, in publication 3.
```

Had Cy's entry matched neither, n2 would be held for `entries_differ`. Had it matched Ann's, it would be
held for `does_not_add_up`. A supervisor finds such stations in `GET /holds`. Here Sue orders a recount
for another reason:

```sh
send $admin POST /accounts '{"name": "sue", "password": "a long password", "role": "supervisor"}'
sue=$(token sue)

get $sue /stations/n2/facts  # Ann's slip is still on record.
send $sue POST /stations/n1/recounts '{"round": 1, "reason": "A complaint"}'  # n1 is in round 2.
curl -s $api/results; echo   # It's undecided again, since n1's 100 voters are outstanding.
```

## Managing the accounts
The administrator makes every account, and picks its first password. No account is ever removed. The
service can't tell who uses one, so the administrator has to vouch for three things:
- Two accounts are two people.
- They don't use a supervisor's account themselves.
- A worker's new account is fit to enter sheets. It isn't barred by what their old one was shown.

### Moving a worker
The administrator can move a worker between `clerk` and `supervisor`, at any time and any number of
times:

```sh
id_of() { get $admin /accounts | sed 's/.*"id":"\([^"]*\)","name":"'$1'".*/\1/'; }

send $admin POST /accounts/$(id_of cy)/role '{"role": "supervisor"}'  # It replies with Cy's account.
get $cy /holds  # Cy's token now reads the holds,
get $cy /queue  # and gets 403 for the queue.
```

A move applies from the worker's next request, and their name, id and password stay the same. A write
that's under way either comes before the move, or gets 403. Their waiting entries still count, and their
recounts and annulments stay in force.

A worker who read an entry among a station's facts, whether it was waiting or set aside, can't enter
that station in that round, not even first. That gets 409 `figures_seen`, and the station isn't in their
queue. They can enter any other station. They can also enter that one after a recount, unless they've
read an entry of the new round.

### Disabling a worker
Disabling shuts a worker out for good, and sets aside their waiting entries, whatever their role is by
then. Each of those stations stays in its round, and is `awaiting` again. If it was disputed, it's
`entered_once`, with the other clerk's entry as its first. Nothing is published, and stations that are
accepted, held or annulled stay as they are.

```sh
send $ann POST /stations/n1/entries \
  '{"round": 2, "votes": {"ada": 0, "bo": 99}, "invalid": 0, "cast": 99}'
send $admin POST /accounts/$(id_of ann)/disable '{}'
curl -s $api/stations/n1; echo  # It's awaiting again, in round 2.
```

The worker is shut out first. Their entries are then set aside 500 at a time, while the count goes on,
and 204 means that all of them are. Until then, an entry at one of their stations may get 409
`first_clerk_disabled`, and can be sent again afterwards.

If you don't get the 204, as when the server stops part way, disable them again to finish the job. That
works under the same `Idempotency-Key` too. A restart doesn't finish it, though the worker stays out.

There's no password reset. If a worker forgets theirs, **disable the old account first,** and then make
a new one. In the other order, a clerk could confirm their own entries from the new account.

### Replacing the administrator
If the administrator's password is lost or stolen, restart with an `ADMIN_NAME` that has never been
used, and a new `ADMIN_PASSWORD`. That adds an administrator, and disables every earlier one and ends
their sessions. The clerks and supervisors stay, so look over `GET /accounts`, and disable any that you
can't vouch for. No route disables an administrator.

If `ADMIN_NAME` is a worker's or a disabled account's, or is new and its password is missing or refused,
the server exits before it serves. It names the setting at fault, and changes no account. So after a
replacement, take the old name out of your start script. A working administrator's name, an empty one or
none starts the server with the accounts as they are.

## Looking after the data
### Backing up and restoring
The server doesn't warn you of two things:
- **A broken copy can lose publications quietly.** If the server was killed, or was running as the copy
  was made, it can't tell a file that's been cut short from a write that never finished. It starts from
  what's left, even with `DATA_THERE=1`. With data/state.1 cut in half after publication 201, it started
  at 92. After a clean stop, the same cut is refused.
- **`/healthz` doesn't say that entries can be saved.** If the data folder is moved while the server
  runs, writes get 503 from a moment later, but `/healthz` still gives 200. So watch the log, and the
  clerks' errors.

To back up, note the `publication` in `GET /results`, which is 21 here. Stop the server with SIGTERM, and
wait until it has exited with 0. Then copy the whole folder:

    cp -a data backup-21 && diff -r data backup-21 && sync

Start the server again with `DATA_THERE=1`, and keep the copy on another machine. It has the password
hashes and the unaccepted entries, so keep it private.

**Never restore under a running server.** That can lose entries that it has acknowledged. Instead:
1. Keep the workers out, stop the server, and wait until it has exited.
2. Move the folder aside, and put the whole backup in its place:

       mv data data-before-restore && cp -a backup-21 data && diff -r backup-21 data && sync

3. Start the server with `DATA_THERE=1`.
4. **Compare the `publication` in `GET /results` with the last one that was announced.** If it's lower,
   the ones after it are lost, and their numbers will be given to other totals. Look for a later copy,
   or else tell the observers before the count goes on.
5. Redo whatever came after the backup, even if the numbers agree. That means entries and orders, and
   also disablings, moves, new passwords and a change of administrator. The record of who read which
   entry goes back too.

### Upgrading
Back up first, since a start upgrades the data, and an earlier release may then refuse it. Stop the old
release, and start this one on the same folder. What else to do depends on what the old one lacked:
- **If it didn't set entries aside,** disable each disabled clerk again, since their entries are still
  waiting. Also look over `GET /accounts`. If more than one administrator is working, they all stay in
  until you replace the administrator. Any recount or annulment that one of them ordered stays in force.
- **If it had no third entries,** a station that it held for two different ones stays held. A supervisor
  has to recount or annul it.
- **If it couldn't move workers,** it didn't record who read which entry. Its supervisors are taken to
  have read every entry that's waiting at the upgrade, so they can't enter those stations in that round.

Some earlier releases also didn't record who read an entry that had already been set aside, so that
reading bars nobody. src/older_data.stet says how the server reads each kind of older data.

### How large a count it can take
These times are from four cores. slow/national.py counts 177,600 stations with 18 candidates. The count
took 105 to 155 seconds and 225 MB of memory, and the server restarted in two or three. Before the
count, it disables a clerk who has entered every station, which took 3 seconds.

It then starts afresh, and has every station disputed and held. A page of the holds took about 0.1
seconds at most, and so did the queue of a clerk who had entered every station. A page steps over
the stations that the caller can't enter, so with 100 candidates that took up to 0.4 seconds. The queue
of a former supervisor who had read every station took up to 0.3 seconds, and a move a few milliseconds.

slow/disabling.py disables a clerk who has entered 500,000 stations, while another clerk works. The 204
took 9 seconds, and the other's slowest entry 13 milliseconds. It does the same at 177,600 stations with
`STET_MEMORY=512M`, and also kills the server as soon as the clerk is shut out.

## Routes
| Who | Route | What it does |
|-|-|-|
| Anyone | `GET /results` | Shows the verdict, the national and regional totals, and each candidate's `best` and `worst` place, votes and regions. |
| | `GET /regions/:region` | Shows a region's total, and its districts'. |
| | `GET /regions/:region/districts/:district` | Shows a district's total. |
| | `GET /publications?after=N` | Lists each publication's cause, verdict and national total. |
| | `GET /election` | Shows the candidates, the regions and the winning rule. |
| | `GET /stations/:code` | Shows a station's `round` and `status`, with its `doubt` or its accepted `sheet`. |
| | `GET /stations?status=held`, `GET /regions/:region/districts/:district/stations` | Lists stations in the same way. |
| Clerk | `POST /stations/:code/entries` | Enters a sheet. `cast` is the sheet's own total of the ballots. |
| | `GET /queue` | Lists the `entered_once` and `disputed` stations where the caller has neither made nor read an entry in this round. `?status=` picks one of the two. |
| Supervisor | `GET /holds` | Lists each held station, with its round's `entries` that weren't set aside. `differences` names the figures that differ. |
| | `POST /stations/:code/recounts` | With `{"round", "reason"}`, orders a recount. |
| | `POST /stations/:code/annulments` | With the same body, annuls the station. |
| | `GET /stations/:code/facts` | Lists every `entry`, `recount`, `annulment` and `set_aside`, and who posted it. A `set_aside` is in the administrator's name, and has the `clerk` whose entry it was. |
| Administrator | `PUT /election`, `PUT` or `DELETE /regions/:region/districts/:district` | Sets up the election and its register of stations. |
| | `POST /election/open` | Fixes those for good, and opens the count. |
| | `GET` or `POST /accounts` | Lists the accounts, or adds one whose `role` is `clerk` or `supervisor`. |
| | `POST /accounts/:id/role` | With `{"role"}`, moves a worker, and replies with the account. |
| | `POST /accounts/:id/disable` | Disables a worker, and sets their waiting entries aside. |
| Any account | `POST /login`, `POST /logout`, `POST /password` | Logs in or out, or takes `{"old_password", "new_password"}`. A login and a change of password reply with `id`, `name`, `role`, `disabled` and `token`. |

The first three routes show an earlier publication if they're given `?at=N`. A list takes a `limit` of
up to 500. For more, pass its `next` as `from`, or for publications the last number as `after`. The
queue and the holds put the station with the most registered voters first, and break ties by code.

An error looks like `{"error": "same_clerk", "message": "…"}`. A write that's repeated with the same
`Idempotency-Key` header is only done once.

## What you can rely on
What's *proved* has been shown by `stet prove` to hold for every input, within the limits that are given
below. What's *tested* has only been tried on some, by `stet test --scripts`.

### What's proved
An election official can rely on these:
- **The totals are right.** Each current district, regional and national total is the exact sum of its
  accepted stations. So are its numbers of outstanding and annulled stations and voters.
- **No one account can get a sheet counted.** Two different accounts entered each accepted sheet alike
  in the station's current round, however they've been moved. The sheet adds up, and doesn't exceed the
  station's registered voters. That two accounts are two people is up to the administrator.
- **A verdict never comes too soon.** However the outstanding voters voted, a declared winner wins, and
  after `no_winner` nobody does. Once no voter is outstanding, it isn't `undecided`.
- **Each candidate ends up between their best and worst finish,** in place, in votes and in regions.
  One whose `can_win` is false doesn't win.
- **No further sheet takes back what was announced.** Only a recount or an annulment can change a
  declared verdict, widen a candidate's range, or turn a false `can_win` true.
- **The record can't be rewritten.** Once the count is open, the setup is fixed, and a station only
  changes by a new fact. Facts never change. Nor do a publication's totals, verdict, time and cause.
- **A station is only shown with its sheet once that's accepted.** An entry that isn't accepted changes
  no total or publication. How the station is shown, and whether it takes the next fact, give away
  nothing of a waiting entry's figures, except to another clerk who enters the very same sheet. That the
  routes give nothing else away is only tested.
- **A disabled clerk's waiting entry decides nothing.** It gets no sheet counted, disputed or held.
  That a disabled clerk can't make a new entry is only tested.

The proofs also cover these finer points:
- **The setup is saved as it was given.** That goes for the election, and for a district's stations and
  voters, and no other district changes. Every station starts with no sheet.
- **Entries are judged as described above.** Each has one figure for each candidate, and a clerk with a
  waiting entry can't make another at that station. One that equals a waiting entry gets the sheet
  accepted, or held for its first fault. Otherwise a second makes a dispute, and a third a hold. A round
  never has more than three entries, besides any that were set aside.
- **A supervisor's orders take effect.** A recount begins the next round with no entries, and an
  annulment leaves the station annulled, with no voters outstanding. A held, accepted or annulled station
  takes no entry until a recount.
- **Setting aside takes only that clerk's waiting entries.** Each step takes 500, or else all that are
  left, and only says that it's done if none is left. Each of those stations stays in its round, and
  gains one fact that names the clerk. No total or publication changes, and no change by any route posts
  more than 500 facts. That the route takes every step before its 204 is only tested.
- **A worker who is on record as having seen an entry can't enter that station in that round.** The
  record that's worked out for a page of facts leaves out no entry of a round that could still take one,
  and once saved it's never lost. That the route saves it before showing the page is only tested.
- **The check on a move refuses an administrator's account and a disabled one.** That the route makes
  the check is only tested.
- **Observers are shown what was worked out.** The latest publication has the current totals, and its
  verdict is the one for the regional totals that are shown beside it. `GET /results` has the verdict,
  totals and finishes of the publication that was asked for. Each figure is entered and shown under the
  right name or candidate, and a verdict names the right winner. A station is shown with its own place,
  voters, round, status and doubt. Publications and facts name each kind of event rightly.

### Where the proofs stop
The proofs begin with an empty store, so they don't cover data that an earlier release left. They trust
the library that stores the data, and say nothing of a request that ends in an internal error (a panic).
They also leave out three jobs of the routes, which are only tested:
- A route has to do what was asked. It reads the request, refuses no good one, and saves that very
  setup, entry, recount, annulment, move or disabling.
- It has to look up the account's role, and whether it's disabled.
- It has to write its reply as JSON, and find the right rows for it. Finding them is proved for
  `GET /results` alone.

### What's only checked as it runs
The server checks these on every change, and doesn't save one that fails:
- Only an administrator sets up the election, and each fact is in its author's name and suits their
  role.
- A move changes no station, fact, total or publication, and makes no administrator.
- The election's regions cover every station, so that a verdict leaves no voter out.
- Each verdict agrees with a separate calculation, and each change to a total is published. These two
  are proved as well, in other words.

Every start also checks that `ADMIN_NAME`, if it's given, is a working administrator's.

### What's only tested
- A verdict comes as early as it can, and each best and worst finish can really happen. The tests try
  every way that some small counts could end.
- The routes do their three jobs above, and their lists are paged rightly. The whole body of each reply
  about the count is compared with a plain model's, for five stations under six winning rules.
- The queue and the holds have the right stations in the right order, and a hold has the right entries
  and differences.
- The limits on sizes are kept, each route refuses the wrong roles, and a fact is shown with the right
  names.
- No route shows anyone but a supervisor figures that haven't been accepted.
- A new administrator shuts out the earlier ones and nobody else, and a refused start names the right
  setting.
- What was acknowledged survives races, crashes and disk faults. A disabling that's cut short can be
  finished by another, and a write that races with its author's move comes before it or is refused.
- A clerk is shut out within seconds, and other writes don't wait long for the disabling.
- The steps for backing up and restoring work, with the two limits beside them. test/backup.py follows
  them.
- Data from the release before third entries still reads rightly, and its supervisors can't enter the
  sheets that it left waiting. test/upgrade.py starts on some.
- An earlier publication's finishes stay the same from one release to the next. They aren't stored, but
  are worked out from its totals when it's read. So no release may change how that's done, and a test
  has those of five publications written out.
