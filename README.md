# Election Night Totals
An HTTP service for a results center. Two clerks enter each polling station's tally sheet. The service
holds doubtful sheets, totals the rest by district, region and nation, and says when the outstanding
stations can no longer change the outcome. A winner needs more votes than any other candidate, and a
minimum share in enough regions. NOTES.md has the choices that we made where SPEC.md is silent.

## Running it
    stet build
    ADMIN_NAME=admin ADMIN_PASSWORD='a long password' tmp/main

It listens on `HOST` and `PORT` (127.0.0.1:8080), and keeps one election in the folder `DATA` (data/).
In another shell, this counts a very small country:

```sh
api=http://127.0.0.1:8080
token() {
  curl -s $api/login --json '{"name": "'$1'", "password": "a long password"}' |
    sed 's/.*"token":"\([^"]*\)".*/\1/'
}
send() { curl -s -X $2 $api$3 -H "Authorization: Bearer $1" --json "$4"; echo; }

admin=$(token admin)
send $admin PUT /election '{"name": "President", "regions": ["north"],
  "candidates": [{"code": "ada", "name": "Ada"}, {"code": "bo", "name": "Bo"}],
  "rule": {"min_share_basis_points": 2500, "min_regions": 1}}'
send $admin PUT /regions/north/districts/hills \
  '{"stations": [{"code": "n1", "registered": 100}, {"code": "n2", "registered": 30}]}'
send $admin POST /election/open '{}'

for clerk in ann bob; do
  send $admin POST /accounts '{"name": "'$clerk'", "password": "a long password", "role": "clerk"}'
  send $(token $clerk) POST /stations/n1/entries \
    '{"round": 1, "votes": {"ada": 70, "bo": 20}, "invalid": 2, "cast": 92}'
done

curl -s $api/results         # Ada has won, since n2's 30 voters can't make up 50 votes.
curl -s "$api/results?at=1"  # It was undecided when the count opened.
```

## Routes
| Who | Route | What it does |
|-|-|-|
| Anyone | `GET /results` | The verdict (`undecided`, `won` or `no_winner`), the national and regional totals, and each candidate's `best` and `worst` place, votes and regions |
| | `GET /regions/:region` | A region's total, and its districts' |
| | `GET /regions/:region/districts/:district` | A district's total |
| | `GET /publications?after=N` | Each publication's cause, verdict and national total |
| | `GET /election` | The candidates, the regions and the winning rule |
| | `GET /stations/:code` | A station's `round` and `status` (`awaiting`, `entered_once`, `held`, `accepted` or `annulled`), with its `doubt` or its accepted `sheet` |
| | `GET /stations?status=held`, `GET /regions/:region/districts/:district/stations` | Lists of those |
| Clerk | `POST /stations/:code/entries` | Enters a sheet. `cast` is the sheet's own total of the ballots |
| Supervisor or administrator | `POST /stations/:code/recounts` | With `{"round", "reason"}`, sets the sheet aside and begins the next round of entries |
| | `POST /stations/:code/annulments` | With the same body, takes the station out of the count |
| | `GET /stations/:code/facts` | Every entry, recount and annulment, and who posted it |
| Administrator | `PUT /election`, `PUT` or `DELETE /regions/:region/districts/:district` | Sets up the election and its register |
| | `POST /election/open` | Fixes those for good, and opens the count |
| | `GET` or `POST /accounts`, `POST /accounts/:id/disable` | Manages accounts, whose `role` is `clerk` or `supervisor` |
| Any worker | `POST /login`, `POST /logout`, `POST /password` | The last takes `{"old_password", "new_password"}` |

Each change to the totals is a numbered publication, and the first three routes show an earlier one
if they're given `?at=N`. A list takes a `limit` of up to 500. For more, pass its `next` as `from`, or
for publications the last number as `after`. An error looks like `{"error": "same_clerk", "message":
"…"}`. A write that's repeated with the same `Idempotency-Key` header is only done once.

## What's proved, checked and tested
**Proved,** for every input:
- After any change, each current district, regional and national total is the exact sum of its
  accepted stations. Its outstanding and annulled stations and voters are exact sums too.
- An accepted sheet has identical entries from two different accounts, adds up, and doesn't exceed the
  station's registered voters. A second entry that meets those conditions is always accepted.
- Given the regional totals, a declared winner wins under every allocation of the outstanding voters,
  and after `no_winner` nobody wins under any.
- Given the same totals, each candidate's final place, votes and regions are between their best and
  their worst under every allocation, and one whose `can_win` is false never wins.

**Checked on every change,** which isn't saved if it fails: each fact is in its author's name and suits
their role. Once the count is open, the setup is fixed, a station only changes by a new fact, and each
change to a total is published. Facts and publications never change. Each verdict is the one for the
current totals of regions that cover every station.

**Only tested:** that a verdict comes as early as it can, and that each best and worst finish can really
happen (against trying every allocation of small counts). Also finding earlier totals, matching
candidates' codes to their figures in requests and replies, who may use each route, that clerks can't
see unaccepted figures, and what survives races, crashes and disk faults.

slow/national.py counts 177,600 stations with 18 candidates. On four cores that took 75 seconds and
170 MB of memory, and the server restarted in a second.
