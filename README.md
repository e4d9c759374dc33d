# Election Night Totals
An HTTP service for a results center. Two clerks enter each polling station's tally sheet, and a third
if they differ. The service holds doubtful sheets, totals the rest by district, region and nation, and
says when the outstanding stations can no longer change the outcome. A winner needs more votes than any
other candidate, and a minimum share in enough regions. NOTES.md has the choices that we made where
SPEC.md is silent.

## Running it
    stet build
    ADMIN_NAME=admin ADMIN_PASSWORD='a long password' tmp/main

It listens on `HOST` and `PORT` (127.0.0.1:8080), and keeps one election in the folder `DATA` (data/).
After the first start, set `DATA_THERE=1`, so that a mistyped folder stops the server and doesn't begin
an empty election. `ADMIN_PASSWORD` is only used the first time, so change it by `POST /password`.

In another shell, this counts a very small country:

```sh
api=http://127.0.0.1:8080
token() {
  curl -s $api/login --json '{"name": "'$1'", "password": "a long password"}' |
    sed 's/.*"token":"\([^"]*\)".*/\1/'
}
send() { curl -s -X $2 $api$3 -H "Authorization: Bearer $1" --json "$4"; echo; }

admin=$(token admin)
send $admin PUT /election '{"name": "President", "regions": ["north"],
  "candidates": [{"code": "ada", "name": "Ada"}, {"code": "bo", "name": "Bo"}],
  "rule": {"min_share_basis_points": 2500, "min_regions": 1}}'
send $admin PUT /regions/north/districts/hills \
  '{"stations": [{"code": "n1", "registered": 100}, {"code": "n2", "registered": 30}]}'
send $admin POST /election/open '{}'

for clerk in ann bob; do
  send $admin POST /accounts '{"name": "'$clerk'", "password": "a long password", "role": "clerk"}'
  send $(token $clerk) POST /stations/n1/entries \
    '{"round": 1, "votes": {"ada": 70, "bo": 20}, "invalid": 2, "cast": 92}'
done

curl -s $api/results         # Ada has won, since n2's 30 voters can't make up 50 votes.
curl -s "$api/results?at=1"  # It was undecided when the count opened.
```

### A typing slip
Clerks settle a slip themselves. In the same shell, Ann types 21 for the 12 on n2's sheet:

```sh
send $admin POST /accounts '{"name": "cy", "password": "a long password", "role": "clerk"}'
ann=$(token ann) bob=$(token bob) cy=$(token cy)
queue() { curl -s $api/queue -H "Authorization: Bearer $1"; echo; }
enter() {
  send $1 POST /stations/n2/entries \
    '{"round": 1, "votes": {"ada": '$2', "bo": 15}, "invalid": 0, "cast": 27}'
}

enter $ann 21  # n2 is entered_once.
queue $bob     # It's in the other clerks' queues, with no figures.
enter $bob 12  # It's disputed, and nothing is published.
queue $bob     # This is empty, as Ann's is. Neither of them can enter n2 again.
queue $cy      # Cy sees n2, but not what was typed, or which figures differ.
enter $cy 12   # That's Bob's sheet in every figure, so it's accepted.

curl -s $api/results  # Ada has 82 votes, in publication 3.
```

Ann's entry stays among n2's facts. Had Cy's matched neither, n2 would be `held` for `entries_differ`.
Had it matched Ann's, it would be held for `does_not_add_up`. A supervisor finds those in `GET /holds`,
and orders a recount or an annulment.

### Moving a worker
The administrator can move a worker between `clerk` and `supervisor`, before or during the count:

```sh
id=$(curl -s $api/accounts -H "Authorization: Bearer $admin" |
  sed 's/.*"id":"\([^"]*\)","name":"cy".*/\1/')
send $admin POST /accounts/$id/role '{"role": "supervisor"}'  # It replies with Cy's account.
curl -s $api/holds -H "Authorization: Bearer $cy"; echo       # Cy's token now reads the holds,
queue $cy                                                     # and gets 403 for the queue.
```

A move applies from the worker's next request, and their name, id and password stay the same. It
changes nothing in the count. Their waiting entries still count, and their recounts and annulments stay
in force. Disabling the account sets those entries aside, whatever its role is by then. An
administrator's account gets 403, and any other disabled one gets 409 `account_disabled`.

Entry stays blind. A worker who read an entry among a station's facts, waiting or set aside, can't enter
that station in that round, not even first. That gets 409 `figures_seen`, and the station isn't in
their queue. They can enter any other station, and that one after a recount, unless they've read an
entry of the new round. An earlier release didn't record who read what, so its supervisors are taken to
have read every entry that's waiting at the upgrade.

### A clerk who forgets their password
There's no password reset. Disable the old account first, and then make a new one. Disabling sets aside
each of its entries that's still waiting for a second or a third. A disputed station keeps the other
clerk's as its first. In the other order, the clerk could confirm their own entries from the new
account.

The clerk is shut out first. Their entries are then set aside 500 at a time, while the count goes on,
and 204 means that all of them are. Until then, an entry at one of their stations may get 409
`first_clerk_disabled`, and can be sent again afterwards. If you don't get the 204, as when the server
stops part way, disable them again to finish the job. A clerk who was shut out stays out.

An earlier release set nothing aside, so after an upgrade, disable each disabled clerk again. Once this
release has started on the data, an earlier one won't.

### Replacing the administrator
If the administrator's password is lost or stolen, restart with an `ADMIN_NAME` that has never been
used, and a new `ADMIN_PASSWORD`. That adds an administrator, and disables every earlier one and ends
their sessions. The clerks and supervisors stay, so look over `GET /accounts`, and disable any that you
can't vouch for. No route disables an administrator.

If `ADMIN_NAME` is a worker's or a disabled account's, or is new and its password is missing or refused,
the server exits before it serves. It names the setting at fault, and changes no account. So after a
replacement, take the old name out of your start script. A working administrator's name, an empty one or
none starts the server with the accounts as they are.

### Backing up and restoring
The server doesn't warn you of two things:
- **A broken copy can lose publications quietly.** If the server was killed, or was running as the copy
  was made, it can't tell a file that's been cut short from a write that never finished. It starts from
  what's left, even with `DATA_THERE=1`. With data/state.1 cut in half after publication 201, it started
  at 92. After a clean stop, the same cut is refused.
- **`/healthz` doesn't say that entries can be saved.** If the data folder is moved while the server
  runs, writes get 503 from a moment later, but `/healthz` still gives 200. So watch the log, and the
  clerks' errors.

To back up, note the `publication` in `GET /results`, which is 21 here. Stop the server with SIGTERM, and
wait until it has exited with 0. Then copy the whole folder:

    cp -a data backup-21 && diff -r data backup-21 && sync

Start the server again with `DATA_THERE=1`, and keep the copy on another machine. It has the password
hashes and the unaccepted entries, so keep it private.

**Never restore under a running server.** That can lose entries that it has acknowledged. Instead:
1. Keep the workers out, stop the server, and wait until it has exited.
2. Move the folder aside, and put the whole backup in its place:

       mv data data-before-restore && cp -a backup-21 data && diff -r backup-21 data && sync

3. Start the server with `DATA_THERE=1`.
4. **Compare the `publication` in `GET /results` with the last one that was announced.** If it's lower,
   the ones after it are lost, and their numbers will be given to other totals. Look for a later copy,
   or else tell the observers before the count goes on.
5. Redo whatever came after the backup, even if the numbers agree. That means entries and orders, and
   also disablings, moves, new passwords and a change of administrator. The record of who read which
   entry goes back too.

## Routes
| Who | Route | What it does |
|-|-|-|
| Anyone | `GET /results` | The verdict (`undecided`, `won` or `no_winner`), the national and regional totals, and each candidate's `best` and `worst` place, votes and regions |
| | `GET /regions/:region` | A region's total, and its districts' |
| | `GET /regions/:region/districts/:district` | A district's total |
| | `GET /publications?after=N` | Each publication's cause, verdict and national total |
| | `GET /election` | The candidates, the regions and the winning rule |
| | `GET /stations/:code` | A station's `round` and `status` (`awaiting`, `entered_once`, `disputed`, `held`, `accepted` or `annulled`), with its `doubt` or its accepted `sheet` |
| | `GET /stations?status=held`, `GET /regions/:region/districts/:district/stations` | Lists of those |
| Clerk | `POST /stations/:code/entries` | Enters a sheet. `cast` is the sheet's own total of the ballots |
| | `GET /queue` | The `entered_once` and `disputed` stations that the caller can enter. `?status=` picks one of the two |
| Supervisor | `GET /holds` | Each held station, with its round's `entries` and the names of the figures that differ, as `differences` |
| | `POST /stations/:code/recounts` | With `{"round", "reason"}`, sets the sheet aside and begins the next round of entries |
| | `POST /stations/:code/annulments` | With the same body, takes the station out of the count |
| | `GET /stations/:code/facts` | Every `entry`, `recount`, `annulment` and `set_aside`, and who posted it. A `set_aside` has the `clerk` whose entry it was |
| Administrator | `PUT /election`, `PUT` or `DELETE /regions/:region/districts/:district` | Sets up the election and its register |
| | `POST /election/open` | Fixes those for good, and opens the count |
| | `GET` or `POST /accounts`, `POST /accounts/:id/disable` | Manages accounts, whose `role` is `clerk` or `supervisor`. Disabling a clerk sets their waiting entries aside |
| | `POST /accounts/:id/role` | With `{"role"}`, moves a worker to `clerk` or `supervisor`, and replies with the account |
| Any worker | `POST /login`, `POST /logout`, `POST /password` | The last takes `{"old_password", "new_password"}`. It and a login reply with `id`, `name`, `role`, `disabled` and `token` |

Each change to the totals is a numbered publication, and the first three routes show an earlier one
if they're given `?at=N`. A list takes a `limit` of up to 500. For more, pass its `next` as `from`, or
for publications the last number as `after`. An error looks like `{"error": "same_clerk", "message":
"…"}`. A write that's repeated with the same `Idempotency-Key` header is only done once. The queue and
the holds put the station with the most registered voters first, and break ties by code.

## What's proved, checked and tested
**Proved,** for every input. The proofs leave out three jobs of the routes, which are only tested:
- Doing what was asked: reading the request, refusing no good one, and saving that very setup, entry,
  recount, annulment, move or disabling.
- Looking up an account's role, and whether it's disabled.
- Writing a reply as JSON, and, except for `GET /results`, finding the right rows for it.

The proofs begin with an empty store, so they don't cover data that an earlier release left. They trust
the store library, and say nothing of a call that panics.

What's proved is this:
- **Totals.** Each current district, regional and national total is the exact sum of its accepted
  stations. Its outstanding and annulled stations and voters are exact sums too.
- **Sheets.** An accepted sheet was entered alike by two different accounts in the station's current
  round, however they've been moved. It adds up, and doesn't exceed the station's registered voters.
  Every entry has one figure for each candidate. That two accounts are two people is up to the
  administrator.
- **Second and third entries.** A clerk with a waiting entry can't make another at that station. An
  entry that equals a waiting one in every figure gets the sheet accepted, or held for its first fault.
  Otherwise a second makes the station `disputed`, and a third gets it held for `entries_differ`. A
  round never has more than three entries, besides any that were set aside.
- **Disabled clerks.** No waiting entry gets a sheet counted, disputed or held while its clerk is
  disabled. Each step of setting a clerk's entries aside takes only their waiting ones. It takes 500,
  or else all that are left, and only says that it's done if none is left. Each of those stations stays
  in its round, and gains one fact that names the clerk. No total or publication changes. No change, by
  any route, posts more than 500 facts. That a disabled clerk can't post, and that the route takes
  every step before its 204, are only tested.
- **Moves.** The check on a move refuses an administrator's account and a disabled one. A worker who is
  on record as having seen an entry can't enter that station in that round. The record that's worked out
  for a page of facts leaves out no entry of a round that could still take one, and once saved it's
  never lost. That the routes make the check, and save the record before they show the page, are only
  tested.
- **Recounts and annulments.** A recount begins the next round with no entries, and an annulment
  leaves the station annulled. A held, accepted or annulled station takes no entry until a recount.
- **The setup.** An election is saved just as it was given. So are a district's stations and voters,
  and no other district changes. Once the count is open, the setup is fixed.
- **Verdicts.** The latest verdict is the one for the regional totals that are shown beside it. However
  their outstanding voters vote, a declared winner wins, and after `no_winner` nobody does. With no
  voter outstanding, the verdict isn't `undecided`. An annulled station's voters aren't outstanding.
- **Finishes.** However those voters vote, each candidate's place, votes and regions end up between
  their best and their worst, and one whose `can_win` is false doesn't win.
- **Further sheets.** Only a recount or an annulment can change a declared verdict, widen a candidate's
  range, or turn a false `can_win` true.
- **The record.** A station starts with no sheet. Once the count is open, it only changes by a new
  fact, and facts never change. The latest publication has the current totals. A publication's totals
  for every area, and its verdict, time and cause, stay the same from then on.
- **What's shown.** `GET /results` has the verdict, totals and finishes of the publication that was
  asked for. Each figure is entered and shown under the right name or candidate, and a verdict names
  the right winner. A station is shown with its own place, voters, round, status and doubt.
  Publications and facts name each kind of event rightly.
- **Blind entry.** An entry that isn't accepted changes no total or publication, and a station is only
  shown with a sheet once that's accepted. How it's shown, and whether it takes the next fact, give
  away nothing of a waiting entry's figures, except to another clerk who enters the very same sheet.
  That the routes give nothing else away is only tested.

**Only checked on every change,** which isn't saved if it fails: only an administrator sets up the
election, and each fact is in its author's name and suits their role. A move changes no station,
fact, total or publication, and makes no administrator. The election's regions cover every station, so
that a verdict leaves no voter out. Two proved things are checked again in other words: each verdict,
by a separate calculation, and that each change to a total is published. Every start checks that
`ADMIN_NAME`, if it's given, is a working administrator's.

**Only tested:**
- That a verdict comes as early as it can, and that each best and worst finish can really happen,
  against trying every allocation of small counts.
- The routes' three jobs above, and their pages. The whole body of each reply about the count is
  compared with a plain model's, for five stations under six winning rules.
- Which stations are in the queue and the holds, their order, and a hold's entries and differences.
- The limits, who may use each route, and the names that are shown with a fact.
- That data from the release before third entries still reads rightly, and that its supervisors can't
  enter the sheets that it left waiting. test/upgrade.py starts on some.
- That no route shows anyone but a supervisor unaccepted figures.
- That a new administrator shuts out the earlier ones, and nobody else, and which setting a refused
  start names.
- What survives races, crashes and disk faults. That includes a disabling that's cut short, and then
  finished by another.
- The steps for backing up and restoring, and the two limits beside them. test/backup.py follows them.
- How soon a clerk is shut out, and how long other writes wait.
- That a write which races with its author's move comes before it, or is refused.

Finishes aren't stored, but worked out from a publication's totals when it's read. So no release may
change how they're worked out, and a test has those of five publications written out.

slow/national.py counts 177,600 stations with 18 candidates. On four cores the count took 105 to 155
seconds and 225 MB of memory, and the server restarted in two or three. Before the count, it disables a
clerk who has entered every station, which took 3 seconds.

It then starts afresh, and has every station disputed and held. A page of the holds took about 0.1
seconds at most, and so did the queue of a clerk who had entered every station. A page steps over
the stations that the caller can't enter, so with 100 candidates that took up to 0.4 seconds. The queue
of a former supervisor who had read every station took up to 0.3 seconds, and a move a few milliseconds.

slow/disabling.py disables a clerk who has entered 500,000 stations, while another clerk works. The 204
took 9 seconds, and the other's slowest entry 13 milliseconds. It does the same at 177,600 stations with
`STET_MEMORY=512M`, and also kills the server as soon as the clerk is shut out.
