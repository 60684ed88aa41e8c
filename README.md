# Gossip Membership Fault Lab

An HTTP service that runs seeded simulations of a gossip membership protocol (SWIM) under message loss, one-way link failures, pauses and crashes. It counts how often live nodes are declared dead, how often real deaths are missed, and how long they take to detect. Teams submit single runs or parameter sweeps, which take turns on shared workers.

## Running it

    stet build && tmp/main

| Variable | Default | What it sets |
|-|-|-|
| `HOST`, `PORT` | 127.0.0.1, 8080 | Where it listens |
| `DATA` | data | The folder for its data |
| `WORKERS` | 4 | How many simulations compute at once |
| `MAX_RUN_EVENTS` | 100000000 | The longest log of one run, at about 7 bytes an event |
| `MAX_TEAM_LOG_BYTES` | 20000000000 | The size of all of one team's logs |

A run of 512 nodes takes about 10 MB while it's in progress, or up to about 100 MB if most of them are paused, and three times that during its turn. `STET_MEMORY`, as in `STET_MEMORY=4G`, limits the whole server. Runs that don't fit together wait for room, and take at most about three times as long as they would one after another. A full 512 of them need about 30 MB while they wait. Requests may be refused while memory is full.

## A first session

```sh
URL=http://127.0.0.1:8080
field() { python3 -c "import json, sys; print(json.load(sys.stdin)['$1'])"; }
TOKEN=$(curl -s $URL/join --json '{"name": "ann", "password": "a long password"}' | field token)
api() { curl -s -H "Authorization: Bearer $TOKEN" "$@"; }
TEAM=$URL/teams/$(api $URL/teams --json '{"name": "storage"}' | field id)

# One run, of an hour of cluster time.
RUN=$TEAM/runs/$(api $TEAM/runs --json '{
  "seed": 1, "duration_ms": 3600000,
  "parameters": {"cluster_size": 20, "probe_interval_ms": 1000, "fanout": 3,
                 "suspicion_timeout_ms": 5000, "indirect_probes": 3, "loss_rate": 0.05},
  "faults": [{"type": "pause", "node": 4, "from_ms": 60000, "until_ms": 75000},
             {"type": "crash", "node": 9, "at_ms": 1800000}]}' | field id)
sleep 1
api $RUN/report
api $RUN/detection
api "$RUN/events?kind=false_death"
api "$RUN/timeline?node=0&member=4&until_ms=90000"

# A sweep, which runs every combination with every seed.
SWEEP=$(api $TEAM/sweeps --json '{
  "name": "timeouts", "seeds": [1, 2, 3, 4, 5], "duration_ms": 600000,
  "parameters": {"cluster_size": [20], "probe_interval_ms": [1000], "fanout": [3],
                 "suspicion_timeout_ms": [1000, 2000, 4000], "indirect_probes": [0, 3],
                 "loss_rate": [0.2]},
  "faults": [{"type": "crash", "node": 9, "at_ms": 590000}]}' | field id)
sleep 1
api "$TEAM/comparison.csv?sweep=$SWEEP"
api "$TEAM/ranking?sweep=$SWEEP&deadline_ms=8000"

# A key for a test rig, which sends it as its bearer token.
api $TEAM/keys --json '{"label": "nightly", "password": "a long password"}'
```

## Routes
Accounts use `POST /join`, `POST /login`, `POST /logout` and `GET /me`. `POST /teams` creates a team, and `GET /teams` lists yours. The rest are under `/teams/:team`.

| Route | What it does | Who may |
|-|-|-|
| `POST /runs`, `POST /sweeps` | Queues a run or a sweep. Send an `Idempotency-Key` to make a retry safe for a day | Members, keys |
| `GET /runs`, `GET /sweeps`, each also with `/:id` | Shows settings and status: `queued`, `running`, `finished`, `failed` or `cancelled` | Members, keys |
| `GET /runs/:id/report` | The counts, each falsely dead node, and each real death | Members, keys |
| `GET /runs/:id/detection` | How long each real death took to detect | Members, keys |
| `GET /runs/:id/events` | The event log. Narrow it by `kind`, `node`, `member`, `from_ms` and `until_ms` | Members, keys |
| `GET /runs/:id/timeline` | Each change to a node's view of a member, with the same filters | Members, keys |
| `GET /runs/:id/views?at_ms=` | Every node's whole view at that time, or else at the end | Members, keys |
| `GET /sweeps/:id/runs`, `/runs.csv` | A sweep's runs | Members, keys |
| `GET /comparison?sweep=A&sweep=B`, `/comparison.csv` | Up to 20 sweeps side by side, with a row for each set of parameters | Members, keys |
| `GET /ranking?sweep=A&sweep=B&deadline_ms=D` | The settings of up to 20 sweeps in order, and the `best` | Members, keys |
| `GET /runs/:id/updates`, `/sweeps/:id/updates` | A server-sent event named `changed`, whenever a run starts or ends | Members, keys |
| `POST /sweeps/:id/cancel` | Stops the runs that haven't ended, keeps the others, and returns the sweep | Members |
| `DELETE /runs/:id`, `/sweeps/:id` | Stops it, and removes its results | Members |
| `GET /members` | Lists the team | Members |
| `PUT /members/:id`, `DELETE /members/:id` | Gives the account with that id (from its `GET /me`) the `role` of `owner` or `member`, or removes it. Anyone may remove themselves | Owners |
| `POST /keys`, `GET /keys`, `DELETE /keys/:id` | Creates, lists and revokes API keys | Owners |

A key belongs to its team, and keeps working after its maker has left. So when an owner goes, review `GET /keys`, which shows who made each, and revoke any that they may have a copy of.

Lists of teams, runs, sweeps, events and view changes come in pages of up to `limit` items. Pass a page's `next` as `cursor`, until it's null.

## Cancelling a sweep
Each of its queued or running runs becomes `cancelled` for good, and the sweep is then `finished`. A cancelled run stays in the sweep's list and sheet, and has its own count wherever runs are counted by status. It keeps no results and uses no log quota, so its report, detection, events, timeline and views get 409 `run_cancelled`. Runs that have ended stay as they are, so cancelling again changes nothing.

The team's next sweep starts once the cancelled runs have left its line, which takes a second or two for 2,000 of them. While any cancelled run is stored, an earlier release won't start on the data.

## Detection, and choosing a setting
Each real death has two times, counted from its `crashed_at_ms`. `first_detection_ms` is to the first moment when some running node sees it as dead. `detection_ms` is to the first when some node is running, and every running node does. Paused and crashed nodes aren't running. Moments go from the crash's own millisecond to the last before the run's end, and each is judged after all of its events. A time is null if its moment never comes, and a death with no `detection_ms` is *undetected*.

Every set of totals has `undetected_deaths`, `median_detection_ms` and `max_detection_ms`, over the real deaths of its finished runs. An undetected death is slower than any other, and a time that falls on one is null, as both are without a real death. Of two middle values, the median is the faster.

A ranking has an item for each *setting*, which is a `probe_interval_ms`, `fanout`, `suspicion_timeout_ms` and `indirect_probes`. Its `totals` pool the setting's runs over all of the sweeps, cluster sizes, loss rates and seeds, and a repeated sweep counts once. The deadline is from 0 to 86,400,000. `late_deaths` counts those with a `detection_ms` over it, and undetected ones whose `crashed_at_ms` plus the deadline is less than their run's `duration_ms`. Any other undetected death needs a longer run. `slowest_run` has its slowest death, late or not, and ties go to the sweep named first, then the run listed first. Verdicts and the order pass over cancelled runs, and a setting that has no others has no item.

| `verdict` | When |
|-|-|
| `too_slow` | A death is late |
| `unproven` | None is, but one is undetected, one of its runs is queued, running or failed, one of the sweeps didn't try it, or it has no real death without a head start |
| `meets` | Otherwise |

A death had a *head start* if its `first_detection_ms` is less than its run's `suspicion_timeout_ms`, which means that the node was suspected or thought dead before it crashed. It can still be late. A slight lead can pass unnoticed: if the node was suspected before it crashed, but its first detection still took the whole timeout, it counts as having had none.

Items go `meets`, `unproven`, `too_slow`, and then ascend by `false_deaths_per_node_hour`, `max_detection_ms` and the setting's four fields, with nulls last. `best` is the setting of the first item that meets the deadline and has no cancelled run, once no run of those sweeps is queued or running. So a setting that was cut short by a cancel is never `best`, though it may be listed first. The largest ranking, of 20 million deaths, takes about 1.5 seconds and 170 MB.

Runs that finished under an earlier release are measured from their logs, in the background, at about 20 million events a second. Until one is, its detection and any ranking with it get 409 `not_measured`, and totals with it have null for those three figures.

## When a run waits
A single run is *quick* if `cluster_size` × `duration_ms` ÷ `probe_interval_ms` is at most 100,000, as with 20 nodes that probe each second for 83 minutes. A sweep's runs are never quick, however small.

A run holds a place from when it starts until it ends. There are 256 places for quick runs and 256 for all others, so neither kind waits for the other to end, and at most 512 runs are in memory. These can still make a run wait:
- **Turns.** All runs in progress share the workers, in turns of some tens of milliseconds that go by team. A team's own runs share its turns.
- **Its team's runs of the same kind.** A team has as many quick runs in progress as there are workers, as many longer single runs, and as many from its sweeps.
- **Other teams' runs in the same 256 places.** Once 192 are taken, a team that has none of a kind in progress gets one, and once all are, runs wait for one to end. So a quick run can wait for other quick runs, which may take a while if they have a wide fanout or many indirect probes.
- **Short memory, or a full or failing disk.** Memory isn't set aside for quick runs, so give the server enough for its places. If longer runs fill it, a quick run waits or is refused with 507.

## What's simulated
Nodes are numbered from 0, and all start out alive at incarnation 0 in every view. A message takes 1 to 5 ms.

In each probe interval, a node pings the next member in its own shuffled order. If there's no ack after a third of the interval, it asks `indirect_probes` others to try, and if there's none by the end, it suspects the member. Each node that holds a suspicion for `suspicion_timeout_ms` declares the member dead. A node that hears that it's suspect or dead refutes that at once, with a higher incarnation. While a node has changed reports to spread, it writes to `fanout` random peers in each interval. Each report rides on a limited number of its messages, such as 15 with 20 nodes and 21 with 100, so a fanout above that spreads it no further.

| Fault's `type` | Fields | Effect |
|-|-|-|
| `loss` | `rate`, `from_ms`?, `until_ms`? | Loses that share of messages, on top of `loss_rate` |
| `link` | `sender`, `receiver`, `from_ms`?, `until_ms`? | Loses every message in that one direction |
| `pause` | `node`, `from_ms`, `until_ms`? | Freezes the node, which catches up when it resumes |
| `crash` | `node`, `at_ms` | Ends the node for good, which is a real death |

An event has `at_ms`, the `node` where it happened, a `kind`, and the `member` and `incarnation` that it's about. The kinds are `paused`, `resumed`, `crashed`, `probe_failed`, `suspected`, `declared_dead`, `refuted`, `heard_alive`, `heard_suspect`, `heard_dead` and `false_death`.

A run can have 2 to 512 nodes, a probe interval from 50 ms, 24 hours and 500 faults. A sweep can have 2,000 runs. An hour of 100 nodes with 10% loss takes about a second.

## What's proved, and what's tested
### Proved
Several of these rules rely on steps that are only tested: starting and ending each fault when the script says, recording what the simulation did in the log, timeline and views, saving and fetching results, and writing out the JSON and the CSV.

The protocol:
- Of two reports, the higher incarnation wins, and at equal incarnation dead outranks suspect, which outranks alive. Merging reports in any order gives the same result.
- A suspicion turns back to alive only by an alive report with a higher incarnation.
- No incarnation decreases, in any view, over a whole run. A message or a timer changes only its own node's view, and a node's own incarnation rises only when it refutes a report.
- Once a running node has read a message that says it's suspect or dead, its incarnation is higher than that report's. That it's told in time, and that its answer gets back, is only tested.
- Nobody holds an incarnation that its member hasn't reached. That's checked on every report that a node is given.
- A paused or crashed node learns nothing and sends nothing. The step that sends a message drops it on a cut link or during a total loss. That every message goes through that step is only tested.

The counts:
- A node that's dead in any view before it has crashed is recorded as a false death, and stays on the record. That's "while paused" just if the node was paused at the first declaration.
- The report lists each such node once, with both of its counts, and no other node. It lists each crashed node once, as missed unless someone survives and every survivor sees it as dead. The report's four totals add those up.
- A finished run's reply has its stored counts.
- Adding a finished run to a comparison's or a ranking's totals adds each of its counts to the total of that name. That each run is added just once, and to the right row, is only tested. So are the rates, and the counts of runs that didn't finish.
- A sheet shows the counts and times that it's given in the order of their headings. They're blank if unknown, and deaths and times are blank where no run has finished. Lining those cells up with the sheet's other columns is only tested.

Detection and ranking:
- When a moment is judged, a death gets its `first_detection_ms` just if some running node sees it as dead, and its `detection_ms` just if they all do. Both count from the crash, and a time that's known stays. Working out from the log who is running and what they see, and judging each moment after its last event, are only tested.
- Totals count every undetected death of the runs that they're given, and have no detection figures if one isn't measured. If they have a longest time, every death was detected within it. The median, and that the longest time is no more than it has to be, are only tested.
- A setting is `best` only if all of its runs finished, with every death detected within the deadline, one of those deaths had no head start, and no run in the ranking is queued or running. That the ranking is given all of the sweeps' runs is only tested.
- An item is `too_slow` just if one of its runs had a death still undetected at the deadline. That it's given the right runs, and the exact count of `late_deaths`, are only tested.
- The rest of a ranking is only tested: that `best` has the lowest false-death rate of the settings that qualify, that every sweep tried it, that there's a `best` whenever there should be, and the order and the other verdicts.

Teams, trusting the library's sign-in and store:
- A request opens a team's runs and results only for one of its members or keys.
- An owner is allowed every action, a member all but managing the team, and a key only submitting and reading. That each route asks for the right action is only tested.
- An outsider who asks for a run, its report, its detection or its updates gets the same answer, whatever runs and results another team has. The proof is of the functions behind those four routes, and trusts the routes to pass on the real caller. It says nothing of timing, and the other routes are only tested.
- Before a retry of a submission, a cancel, a deletion or a change of members gets its stored reply, the caller is checked for being in that team, unless it's their own departure. That a retry gets its first reply whatever happens in other teams, and makes no second run, is only tested.
- No route or job overwrites a stored script or report, or names someone else as a team's creator.

Cancelling:
- Cancelling one run marks it `cancelled` if it's queued or running, and otherwise changes nothing. It touches no other run, and no run's results. That cancelling a sweep picks just its own runs, and that the cancelled runs' logs are later removed, are only tested.
- Once a run is cancelled, a worker can't start it, add to its log, finish it or fail it. That it then leaves the workers is only tested.

The workers:
- Failing to get a turn is never mistaken for a worker's report of a bug in the simulation. That the run is then tried again, and fails with `internal_error` only after a real bug, is only tested.
- A request for memory never tells the run that has been going longest to give way. That runs then keep finishing is only tested.

The compiler also checks that a simulation uses no clock, system randomness or other outside input.

### Checked on every change to the stored data
- Only a team adds or removes its runs and sweeps, and only an owner changes its members, though anyone may leave. That only an owner creates or revokes its keys is only tested.
- A run's settings never change, and nor does a run that has ended. A finished run's script, report and log stay as they are until it's deleted.
- Only a member cancels a run. No run of its sweep is then queued or running, and its log counts toward no quota.
- A run has a report just when it's finished, and its stored counts are that report's.
- A run's detection times are for just the real deaths in its report, and stay as they are until it's deleted.

### Only tested
- **Generated runs' logs** are audited by separate code. Every report that a node hears was held by a running node that could reach it just then. A suspicion times out just when it's due, and is refuted within the time that NOTES.md gives. The log matches the views and the report.
- **Generated runs' messages** are audited one at a time. None crosses a cut link or a total loss. Each says what its sender believes, and is read and answered on time. A probe fails just when no ack came. Partial loss rates are tested in fixed scenes.
- **The numbers that users read** are worked out again from the event logs, and compared with the run, the report, the sweep's list, the comparison and both sheets.
- **Detection times** of generated runs are compared with a look at every view at every millisecond, and **rankings** of generated runs are audited by separate code.
- That a cancel's answer stands, whatever step its runs had reached, beside other cancels and a deletion, and through crashes and disk faults.
- That old runs get the same times as new ones, despite crashes, disk faults and deletions while they're measured.
- **Outsiders** get the same replies whether or not another team has a sweep and its run, in a test that finds the routes by itself. That run is tiny, so a second test has a fuller one, and finds every route but the ranking. Scenes check that another team's member or key is refused a stream just as for a missing id, and that a removed member or a revoked key loses an open one.
- That a seed gives the same log however the run is divided into turns, after a restart, and from one release to the next.
- That quick and longer runs don't wait for each other's places, beside generated crowds whose runs never end, and on the built server beside 60 busy teams.
- That a team's limits on members, runs and keys don't change an outsider's answer.
- That removing, demoting and leaving work on a full disk and in short memory, over generated changes of members. They draw on a small reserve, whose limit is in NOTES.md.
- That runs in short memory take at most three times as long as one after another, both for generated sweeps on a model of memory and on the built server. With enough memory, none of the model's runs waits.
- Storing and serving logs and timelines, that turns are fair and short, and that an accepted run survives crashes, disk faults and short memory.

## Where things are
src/gossip/ is the simulation, which knows nothing of the server. src/workers.stet shares out the turns, src/room.stet says which runs stay in memory when it's short, and src/runner.stet takes each run through them. src/backfill.stet measures old runs, and src/samples.stet fetches runs for comparisons and rankings. src/state.stet has the stored data, src/access.stet says who may do what, and src/privacy.stet has the proof about outsiders. The other files in src/ have the routes.

slow/memory.stet tries short memory with more teams and workers than test/run.stet does. To run it:

    stet build && stet build slow/memory.stet --dev -o tmp/memory
    (top=$PWD; cd "$(mktemp -d)"; PROGRAM=$top/tmp/main PORT=8099 URL=http://127.0.0.1:8099 $top/tmp/memory)
