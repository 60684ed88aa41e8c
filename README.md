# Gossip Membership Fault Lab

An HTTP service that runs seeded simulations of a gossip membership protocol (SWIM) under message loss, one-way link failures, pauses and crashes. It counts how often live nodes are declared dead, and how often real deaths are missed. Teams submit single runs or parameter sweeps, which take turns on shared workers.

## Running it

    stet build && tmp/main

| Variable | Default | What it sets |
|-|-|-|
| `HOST`, `PORT` | 127.0.0.1, 8080 | Where it listens |
| `DATA` | data | The folder for its data |
| `WORKERS` | 4 | How many simulations compute at once |
| `MAX_RUN_EVENTS` | 100000000 | The longest log of one run, at about 7 bytes an event |
| `MAX_TEAM_LOG_BYTES` | 20000000000 | The size of all of one team's logs |

## A first session

```sh
URL=http://127.0.0.1:8080
field() { python3 -c "import json, sys; print(json.load(sys.stdin)['$1'])"; }
TOKEN=$(curl -s $URL/join --json '{"name": "ann", "password": "a long password"}' | field token)
api() { curl -s -H "Authorization: Bearer $TOKEN" "$@"; }
TEAM=$URL/teams/$(api $URL/teams --json '{"name": "storage"}' | field id)

# One run, of an hour of cluster time.
RUN=$TEAM/runs/$(api $TEAM/runs --json '{
  "seed": 1, "duration_ms": 3600000,
  "parameters": {"cluster_size": 20, "probe_interval_ms": 1000, "fanout": 3,
                 "suspicion_timeout_ms": 5000, "indirect_probes": 3, "loss_rate": 0.05},
  "faults": [{"type": "pause", "node": 4, "from_ms": 60000, "until_ms": 75000},
             {"type": "crash", "node": 9, "at_ms": 1800000}]}' | field id)
sleep 1
api $RUN/report
api "$RUN/events?kind=false_death"
api "$RUN/timeline?node=0&member=4&until_ms=90000"

# A sweep, which runs every combination with every seed.
SWEEP=$(api $TEAM/sweeps --json '{
  "name": "timeouts", "seeds": [1, 2, 3, 4, 5], "duration_ms": 600000,
  "parameters": {"cluster_size": [20], "probe_interval_ms": [1000], "fanout": [3],
                 "suspicion_timeout_ms": [1000, 2000, 4000], "indirect_probes": [0, 3],
                 "loss_rate": [0.2]},
  "faults": [{"type": "crash", "node": 9, "at_ms": 590000}]}' | field id)
sleep 1
api "$TEAM/comparison.csv?sweep=$SWEEP"

# A key for a test rig, which sends it as its bearer token.
api $TEAM/keys --json '{"label": "nightly", "password": "a long password"}'
```

## Routes
Accounts use `POST /join`, `POST /login`, `POST /logout` and `GET /me`. `POST /teams` creates a team, and `GET /teams` lists yours. The rest are under `/teams/:team`.

| Route | What it does | Who may |
|-|-|-|
| `POST /runs`, `POST /sweeps` | Queues a run or a sweep. Send an `Idempotency-Key` to make a retry safe | Members, keys |
| `GET /runs`, `GET /sweeps`, each also with `/:id` | Shows settings and status: `queued`, `running`, `finished` or `failed` | Members, keys |
| `GET /runs/:id/report` | The counts, each falsely dead node, and each real death | Members, keys |
| `GET /runs/:id/events` | The event log. Narrow it by `kind`, `node`, `member`, `from_ms` and `until_ms` | Members, keys |
| `GET /runs/:id/timeline` | Each change to a node's view of a member, with the same filters | Members, keys |
| `GET /runs/:id/views?at_ms=` | Every node's whole view at that time, or else at the end | Members, keys |
| `GET /sweeps/:id/runs`, `/runs.csv` | A sweep's runs | Members, keys |
| `GET /comparison?sweep=A&sweep=B`, `/comparison.csv` | Up to 20 sweeps side by side, with a row for each set of parameters | Members, keys |
| `GET /runs/:id/updates`, `/sweeps/:id/updates` | A server-sent event named `changed`, whenever a run starts or ends | Members, keys |
| `DELETE /runs/:id`, `/sweeps/:id` | Stops it, and removes its results | Members |
| `GET /members` | Lists the team | Members |
| `PUT /members/:id`, `DELETE /members/:id` | Gives the account with that id (from its `GET /me`) the `role` of `owner` or `member`, or removes it. Anyone may remove themselves | Owners |
| `POST /keys`, `GET /keys`, `DELETE /keys/:id` | Creates, lists and revokes API keys | Owners |

Lists of teams, runs, sweeps, events and view changes come in pages of up to `limit` items. Pass a page's `next` as `cursor`, until it's null.

## What's simulated
Nodes are numbered from 0, and all start out alive at incarnation 0 in every view. A message takes 1 to 5 ms.

In each probe interval, a node pings the next member in its own shuffled order. If there's no ack after a third of the interval, it asks `indirect_probes` others to try, and if there's none by the end, it suspects the member. Each node that holds a suspicion for `suspicion_timeout_ms` declares the member dead. A node that hears that it's suspect or dead refutes that at once, with a higher incarnation. Changed reports ride on every message, and go to `fanout` random peers in each interval.

| Fault's `type` | Fields | Effect |
|-|-|-|
| `loss` | `rate`, `from_ms`?, `until_ms`? | Loses that share of messages, on top of `loss_rate` |
| `link` | `sender`, `receiver`, `from_ms`?, `until_ms`? | Loses every message in that one direction |
| `pause` | `node`, `from_ms`, `until_ms`? | Freezes the node, which catches up when it resumes |
| `crash` | `node`, `at_ms` | Ends the node for good, which is a real death |

An event has `at_ms`, the `node` where it happened, a `kind`, and the `member` and `incarnation` that it's about. The kinds are `paused`, `resumed`, `crashed`, `probe_failed`, `suspected`, `declared_dead`, `refuted`, `heard_alive`, `heard_suspect`, `heard_dead` and `false_death`.

A run can have 2 to 512 nodes, a probe interval from 50 ms, 24 hours and 500 faults. A sweep can have 2,000 runs. An hour of 100 nodes with 10% loss takes about a second.

## What's proved, and what's tested
Proved, in src/gossip/:
- Of two reports, the higher incarnation wins, and at equal incarnation dead outranks suspect, which outranks alive. The order that reports arrive in doesn't matter.
- A suspicion turns back to alive only by an alive report with a higher incarnation.
- No incarnation decreases, in any view. A node's own rises only when that node refutes a report. Once it's given a report that it's suspect or dead, its incarnation is higher than that report's.
- Nobody holds an incarnation that its member hasn't reached. That rests on a check of each report, on every call.
- A node that's dead in any view before it has crashed is recorded as a false death, stays on the record, and is listed in the report that's made from it.

The compiler checks that a simulation uses no clock, system randomness or other outside input. It's also proved that a request opens a team's runs and results only for one of its members or keys, trusting the library's sign-in and store.

Checked on every change to the stored data: only a team adds or removes its runs, only an owner manages it, and a run's settings, its script and its finished report never change.

Only tested:
- The simulation's timers, messages and faults, the counts of missed deaths, and that the log and the timeline match the views. Generated scenarios are audited against the spec by separate code.
- That a seed gives the same log however the run is divided into turns, after a restart, and from one release to the next.
- Storing and serving results, rates and downloads, what each role may do, fair turns, and that an accepted run survives crashes and disk faults.

## Where things are
src/gossip/ is the simulation, which knows nothing of the server. src/workers.stet shares out the turns, and src/runner.stet takes each run through them. src/state.stet has the stored data, and src/access.stet says who may do what. The other files in src/ have the routes.
