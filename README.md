# Gossip Membership Fault Lab

This HTTP service helps a team tune a gossip membership protocol (SWIM), in which nodes probe each other to find out which of them have died. Impatient settings declare healthy nodes dead, which is a *false death*. Patient ones are slow to detect a crash, which is a *real death*.

The lab measures both, by simulating a cluster under the message loss, one-way link failures, pauses and crashes that you script. One simulation is a *run*, and the same seed always gives the same run. A *sweep* has a run for every combination of the parameters and seeds that you list. A *ranking* then tells you which setting had the fewest false deaths while detecting every real one in time.

## Choosing a setting
Start the server, which keeps its data in the folder `data`:

    stet build && tmp/main

The steps below go in another terminal, and need `curl` (7.82 or later) and `jq`. First, create an account and a team.

```sh
URL=http://127.0.0.1:8080
TOKEN=$(curl -s $URL/join --json '{"name": "ann", "password": "a long password"}' | jq -r .token)
api() { curl -s -H "Authorization: Bearer $TOKEN" "$@"; }
TEAM=$URL/teams/$(api $URL/teams --json '{"name": "storage"}' | jq -r .id)
```

Say that you have 20 nodes on a network that loses a fifth of its messages, and have to choose how long a suspected node gets to prove that it's alive. This sweep tries four timeouts with five seeds each. Every run simulates ten minutes, and crashes node 9 halfway through. The sweep takes a second or two.

```sh
SWEEP=$(api $TEAM/sweeps --json '{
  "name": "timeouts", "seeds": [1, 2, 3, 4, 5], "duration_ms": 600000,
  "parameters": {"cluster_size": [20], "loss_rate": [0.2],
                 "probe_interval_ms": [1000], "fanout": [3], "indirect_probes": [3],
                 "suspicion_timeout_ms": [1000, 2000, 4000, 16000]},
  "faults": [{"type": "crash", "node": 9, "at_ms": 300000}]}' | jq -r .id)
while api $TEAM/sweeps/$SWEEP | jq -e '.runs.queued + .runs.running > 0' > /dev/null; do sleep 1; done
```

Now rank the settings. The deadline is how soon every running node has to know of a crash, which here is 10 seconds.

```sh
api "$TEAM/ranking?sweep=$SWEEP&deadline_ms=10000" | jq -c '{best}, (.items[] | {
  timeout: .setting.suspicion_timeout_ms, verdict,
  false_deaths: .totals.false_deaths, max_detection_ms: .totals.max_detection_ms})'
```

```json
{"best":{"probe_interval_ms":1000,"fanout":3,"suspicion_timeout_ms":4000,"indirect_probes":3}}
{"timeout":4000,"verdict":"meets","false_deaths":0,"max_detection_ms":7046}
{"timeout":2000,"verdict":"meets","false_deaths":288,"max_detection_ms":5654}
{"timeout":1000,"verdict":"meets","false_deaths":2796,"max_detection_ms":3579}
{"timeout":16000,"verdict":"too_slow","false_deaths":0,"max_detection_ms":19118}
```

The first line is the answer: choose the timeout of 4 seconds. In its five runs no live node was declared dead, and the crash took at most 7,046 ms to detect, so it `meets` the deadline. The two shorter timeouts meet it too, but they declared live nodes dead hundreds or thousands of times. The longest is `too_slow`, since it took up to 19 seconds.

The third possible verdict is `unproven`, which means that the runs can't tell, as when nothing crashed or a run ended too soon after its crash. `best` is null if no setting qualifies. A ranking speaks only for the faults and seeds that you tried, so script the trouble that you expect.

## What's proved, and what's only tested
NOTES.md lists the rules that must always hold. `stet prove` checks what's proved below for every input, and `stet test --scripts` runs the tests.

### The protocol
These rules are proved:
- Of two reports about a member, the higher incarnation wins. At equal incarnation, dead outranks suspect, which outranks alive. The order of merging makes no difference.
- A suspicion is cleared only by an alive report with a higher incarnation.
- No incarnation ever decreases. A message or a timer changes only its own node's view, and a node's own incarnation rises only when it refutes a report.
- Once a running node has read that it's suspect or dead, its incarnation is higher than that report's.
- A paused or crashed node learns nothing and sends nothing. The step that sends a message drops it on a cut link or during a total loss.

The compiler checks that a simulation uses no clock, system randomness or other outside input. That nobody holds an incarnation which its member hasn't reached is checked on every report.

The rest is only tested, mostly by separate code that audits the messages and logs of generated runs. It checks that faults start and end when the script says, that no message gets around them, and that each message says what its sender believes. It also checks that probes, timeouts and refutations happen on time, and that the log matches the views. Partial loss is tested in fixed scenes. Other tests check that a seed gives the same log however the run is divided into turns, after a restart, and from one release to the next.

### The counts
These rules are proved:
- A node that's dead in any view before it has crashed is recorded as a false death for good. That's "while paused" just if the node was paused at the first declaration.
- The report lists each such node once with its counts, and no other. It lists each crashed node once, as *missed* unless some node survives and every survivor sees it as dead at the end. Its totals add those up.
- A finished run's reply has its stored counts, and adding the run to a comparison or a ranking adds each count to the total of that name.
- A sheet's cells have the counts and times that they're given, in the order of their headings. An unknown figure is blank, and so are deaths and times where no run has finished.

It's only tested that each run is added once and to the right row, that the rates and the counts of unfinished runs are right, and that results are stored and written out faithfully. Those tests work the figures out again from the event logs.

### Detection and ranking
These rules are proved:
- When a moment is judged, a death gets each of its two detection times just if that time's condition holds. A time that's known stays.
- Totals count every undetected death of their runs, and have no detection figures if a run isn't measured. If they have a longest time, every death was detected within it.
- A setting is `best` only if all of its runs finished, every death in them was detected within the deadline, one of those deaths had no head start, and no run in the ranking is queued or running.
- A setting is `too_slow` just if one of its runs had a death still undetected at the deadline.

Working out from the log what each node sees at each moment is only tested, against a look at every millisecond. So is fetching the right runs and deaths for a ranking. An audit of generated rankings tests the rest: the order, the other verdicts, the exact figures, that there's a `best` whenever there should be, that every sweep tried it, and that no qualifying setting has a lower false-death rate.

### Teams
These rules are proved, trusting the library's sign-in and store:
- A request opens a team's runs and results only for one of its members or keys.
- An owner may take every action, a member all but managing the team, and a key only submitting and reading.
- An outsider who asks for a run, its report, its detection or its updates gets the same answer, whatever runs and results another team has. This trusts the routes to pass on the real caller, and says nothing of timing.
- A retry of a submission, a cancel, a deletion or a change of members gets its stored reply only if the caller is still in that team, or the request was to leave it.
- No route or job overwrites a stored script or report, or names someone else as a team's creator.

It's only tested that each route asks for the right action, that only owners manage keys, and that a removed member or a revoked key loses its open streams. The same goes for outsiders learning nothing from the other routes or from a team's limits, for a retry getting its first reply and making no second run, and for removing people when the disk or memory is full.

### Cancelling and the workers
These rules are proved:
- Cancelling a run marks it `cancelled` if it's queued or running, and otherwise changes nothing. It touches no other run, and no results.
- A worker can't start a cancelled run, add to its log, finish it or fail it.
- Failing to get a turn is never mistaken for a worker's report of a bug.
- A request for memory never tells the run that has been going longest to give way.

It's only tested that a cancel picks just its sweep's runs, frees their workers and removes their logs. Tests with crashes, disk faults and racing requests check that a cancel's answer stands, that an accepted run finishes, and that old runs get the same detection times as new ones. It's also only tested that turns are fair and short, that quick and longer runs don't wait for each other's places, and that runs keep finishing in time when memory is short.

### The stored data
These rules aren't proved, but are checked on every change, which is refused if it breaks one:
- Only a team adds or removes its runs and sweeps. Only an owner changes its members, though anyone may leave.
- A run's settings never change, and nor does a run that has ended. Its script and results stay as they are until it's deleted.
- Only a member cancels a run. No run of its sweep is then queued or running, and its log counts toward no quota.
- A run has a report just when it's finished. Its counts are that report's, and its detection times are for just that report's real deaths.

## Reference
NOTES.md has the finer points, such as retries, a team's limits and upgrades.

### The server's settings
| Variable | Default | What it sets |
|-|-|-|
| `HOST`, `PORT` | 127.0.0.1, 8080 | Where it listens |
| `DATA` | data | The folder for its data |
| `WORKERS` | 4 | How many simulations compute at once |
| `MAX_RUN_EVENTS` | 100000000 | The longest log of one run, at about 7 bytes an event |
| `MAX_TEAM_LOG_BYTES` | 20000000000 | The size of all of one team's logs |
| `STET_MEMORY` | | A limit on the whole server's memory, such as `4G` |

A run of 512 nodes takes about 10 MB while it's in progress, or up to about 100 MB if most of them are paused, and three times that during its turn. A full 512 runs need about 30 MB just to wait for room. The largest ranking, of 20 million deaths, takes about a second and 200 MB.

### Routes
Accounts use `POST /join`, `POST /login`, `POST /logout` and `GET /me`. `POST /teams` creates a team, and `GET /teams` lists yours. The rest are under `/teams/:team`.

| Route | What it's for | Who may |
|-|-|-|
| `POST /sweeps` | Queuing a sweep. Send an `Idempotency-Key` to make a retry safe | Members, keys |
| `POST /runs` | The same for one run, which has a `seed` and one value for each parameter | Members, keys |
| `GET /runs`, `GET /sweeps`, each also with `/:id` | Settings and status: `queued`, `running`, `finished`, `failed` or `cancelled` | Members, keys |
| `GET /runs/:id/report` | The counts, each falsely dead node, and each real death and whether it was missed | Members, keys |
| `GET /runs/:id/detection` | How long each real death took to detect | Members, keys |
| `GET /runs/:id/events` | The event log. Narrow it by `kind`, `node`, `member`, `from_ms` and `until_ms` | Members, keys |
| `GET /runs/:id/timeline` | Each change to a node's view of a member, with the same filters | Members, keys |
| `GET /runs/:id/views?at_ms=` | Every node's whole view at that time, or else at the end | Members, keys |
| `GET /sweeps/:id/runs`, `/runs.csv` | A sweep's runs | Members, keys |
| `GET /comparison?sweep=A&sweep=B`, `/comparison.csv` | Up to 20 sweeps side by side, with a row for each set of parameters | Members, keys |
| `GET /ranking?sweep=A&sweep=B&deadline_ms=D` | The settings of up to 20 sweeps in order, for a deadline of 0 to 86,400,000 | Members, keys |
| `GET /runs/:id/updates`, `/sweeps/:id/updates` | A server-sent event named `changed`, whenever a run starts or ends | Members, keys |
| `POST /sweeps/:id/cancel` | Stopping the runs that haven't ended, and keeping the others. It returns the sweep | Members |
| `DELETE /runs/:id`, `/sweeps/:id` | Stopping it, and removing its results | Members |
| `GET /members` | Who is in the team | Members |
| `PUT /members/:id`, `DELETE /members/:id` | Giving the account with that id (from its `GET /me`) the `role` of `owner` or `member`, or removing it. Anyone may remove themselves | Owners |
| `POST /keys`, `GET /keys`, `DELETE /keys/:id` | Creating an API key, given a `label` and your `password`, and listing and revoking them | Owners |

A test rig sends a key as its bearer token. A key belongs to its team, and keeps working after its maker has left. So when an owner goes, review `GET /keys`, which shows who made each, and revoke any that they may have a copy of.

Lists of teams, runs, sweeps, events and view changes come in pages of up to `limit` items. Pass a page's `next` as `cursor`, until it's null.

### What's simulated
Each node has a *view*, with a report that each member is alive, suspect or dead at some *incarnation* number. Nodes are numbered from 0, and all start out alive at incarnation 0 in every view. A message takes 1 to 5 ms.

In each probe interval, a node pings the next member in its own shuffled order. If there's no ack after a third of the interval, it asks `indirect_probes` others to try, and if there's none by the end, it suspects the member. Each node that holds a suspicion for `suspicion_timeout_ms` declares the member dead. A node that hears that it's suspect or dead refutes that at once, with a higher incarnation. While a node has changed reports to spread, it writes to `fanout` random peers in each interval.

| Fault's `type` | Fields (? if optional) | Effect |
|-|-|-|
| `loss` | `rate`, `from_ms`?, `until_ms`? | Loses that share of messages, on top of `loss_rate` |
| `link` | `sender`, `receiver`, `from_ms`?, `until_ms`? | Loses every message in that one direction |
| `pause` | `node`, `from_ms`, `until_ms`? | Freezes the node, which catches up when it resumes |
| `crash` | `node`, `at_ms` | Ends the node for good |

An event has `at_ms`, the `node` where it happened, a `kind`, and the `member` and `incarnation` that it's about. The kinds are `paused`, `resumed`, `crashed`, `probe_failed`, `suspected`, `declared_dead`, `refuted`, `heard_alive`, `heard_suspect`, `heard_dead` and `false_death`.

A run can have 2 to 512 nodes, a probe interval of 50 ms or more, and up to 24 hours and 500 faults. A sweep can have 2,000 runs. An hour of 100 nodes with 10% loss takes about a second.

### Detection times
Each real death has two times, counted from its `crashed_at_ms`. `first_detection_ms` is the time until some running node sees it as dead. `detection_ms` is the time until every running node does, and there is at least one. Paused and crashed nodes aren't running. Each millisecond from the crash's own to the last before the run's end is judged after all of its events. A time is null if its moment never comes, and a death with no `detection_ms` is *undetected*.

Every set of totals has `undetected_deaths`, `median_detection_ms` and `max_detection_ms`, over the real deaths of its finished runs. An undetected death is slower than any other. A time is null if it falls on one, or if there's no real death. Of two middle values, the median is the faster.

### Rankings
A ranking has an item for each *setting*, which is a `probe_interval_ms`, `fanout`, `suspicion_timeout_ms` and `indirect_probes`. Its `totals` pool the setting's runs over all of the sweeps, cluster sizes, loss rates and seeds. Its `slowest_run` is the run with its slowest death, and ties go to the sweep named first, and then to the run listed first.

A death is *late* if its `detection_ms` is over the deadline, or if it's undetected and its `crashed_at_ms` plus the deadline is less than its run's `duration_ms`. `late_deaths` counts those. A death had a *head start* if its `first_detection_ms` is less than the suspicion timeout, which means that the node was already doubted when it crashed.

| `verdict` | When |
|-|-|
| `too_slow` | A death is late |
| `unproven` | None is, but a death is undetected, a run is queued, running or failed, one of the sweeps didn't try the setting, or there's no real death without a head start |
| `meets` | Otherwise |

Items that are `meets` come first, then `unproven`, and then `too_slow`. Within a verdict, they ascend by `false_deaths_per_node_hour`, `max_detection_ms` and the setting's four fields, with nulls last. `best` is the first setting that meets the deadline and has no cancelled run. It's null while any run of those sweeps is queued or running.

### When a run waits
A single run is *quick* if `cluster_size` × `duration_ms` ÷ `probe_interval_ms` is at most 100,000, as with 20 nodes that probe each second for 83 minutes. A sweep's runs are never quick, however small.

A run holds a place from when it starts until it ends. There are 256 places for quick runs and 256 for all others, so neither kind waits for the other to end. A run can still wait for these reasons:
- All runs in progress share the workers, in turns of some tens of milliseconds that go by team. A team's own runs share its turns.
- A team can have only as many quick runs in progress as there are workers, as many longer single runs, and as many from its sweeps.
- Once 192 of a kind's places are taken, the rest are for teams that have no such run in progress. Once all are taken, runs wait for one to end. Even a quick run may take a while, if it has a wide fanout or many indirect probes.
- Runs that don't fit in memory together wait for room, and take at most about three times as long as they would one after another. Memory isn't set aside for quick runs, and a request may be refused with 507 while it's full, so give the server enough for its places.
- The disk is full or failing.

## Where things are
| In src/ | What's there |
|-|-|
| main.stet | The start-up, and the list of routes |
| gossip/ | The simulation, which knows nothing of the server |
| state.stet, state_rules.stet | The stored data, and the rules for changing it |
| access.stet, privacy.stet | Who may do what, and the proof about outsiders |
| runner.stet | Adding, cancelling and removing runs |
| runner/ | The runs' queues, and the jobs that simulate runs and purge logs. unsorted.stet and backfill.stet take over what earlier releases left |
| workers.stet, room.stet | Sharing out the turns, and the memory when it's short |
| grid.stet, paging.stet | A sweep's combinations, and the pages of a list |
| samples.stet, verdicts.stet | Fetching runs for comparisons and rankings, and the rules of a verdict |
| The other .stet files | The routes |
| clients.tests, servers.tests, census.tests | The tests' shared helpers, their stand-in server, and their count of stored rows |

test/run.stet checks the built server. slow/memory.stet tries short memory with more teams and workers, and takes a few minutes. To run it:

    stet build && stet build slow/memory.stet --dev -o tmp/memory
    (top=$PWD; cd "$(mktemp -d)"; PROGRAM=$top/tmp/main PORT=8099 URL=http://127.0.0.1:8099 $top/tmp/memory)
