// Cancelling a sweep. Simulating takes no time in a scene, so these have workers that take a second
// over each turn, and log it.
import tasks
import server/scenarios { Reply, TestClient, becomes_true }
import ./census { row_counts }
import ./clients {
  add_member, add_rig, create_team, id_of, long_run, ranking_of, runs_of, sign_up, small_sweep,
  submit_run, submit_sweep, wait_for_status,
}
import ./runner { Capacity }
import ./servers { StandIn, two_workers }

fn serve_or_count(capacity: Capacity) -> u8 {
  if not Env.args().is_empty() { return census.count_rows() }
  servers.serve(StandIn { capacity, turns: :paced })
}

fn with_paced_server(capacity: Capacity = two_workers, scene: fn()) {
  scenarios.run(() => serve_or_count(capacity), scene)
}

fn are_workers_idle() -> Bool {
  since = scenarios.checkpoint()
  scenarios.wait(20s)
  not since.was_logged(servers.paced_turn_line)
}

fn cancel(client: TestClient, sweep: Str) -> Reply { client.post("{sweep}/cancel", "") }

// A run's own reply, and then its five kinds of result.
fn results_of(client: TestClient, run: Str) -> List<Reply> {
  parts: List<Text> = ["", "/report", "/detection", "/events", "/timeline", "/views"]
  parts.map(part => client.get("{run}{part}"))
}

fn bodies_of(client: TestClient, runs: [Text]) -> List<Text> {
  runs.flat_map(run => results_of(client, run).map(reply => copy reply.body))
}

fn expect_cancelled(client: TestClient, run: Str) {
  replies = results_of(client, run)
  expect replies[0].text_at("status") == "cancelled" and replies[0].int_at("event_count") == 0
  expect not replies[0].contains(`"counts"`)
  for refusal in replies[1..] {
    expect refusal.status() == 409 and refusal.text_at("error") == "run_cancelled"
  }
}

// Its first three runs take a few turns, and the others take thousands.
const uneven_sweep = """
  \{"seeds": [1, 2, 3], "duration_ms": 86400000,
   "parameters": \{"cluster_size": [200], "probe_interval_ms": [60000, 50], "fanout": [3],
                  "suspicion_timeout_ms": [5000], "indirect_probes": [3]},
   "faults": [\{"type": "crash", "node": 9, "at_ms": 60000}]}
  """

// Returns the path of an `uneven_sweep`, once its short runs have finished and two long ones are
// running.
fn half_finished(client: TestClient, team: Str) -> Text {
  sweep = submit_sweep(client, team, uneven_sweep)
  wanted = `{"queued":1,"running":2,"finished":3,"failed":0,"cancelled":0}`
  expect becomes_true(5m, () => client.get(sweep).json_at("runs") == wanted)
  sweep
}

// Every death in a finished run of `uneven_sweep` is detected within this.
const deadline_ms = 600_000

// Settings are named by their probe intervals.
fn verdicts(ranking: Reply) -> List<Text> {
  List.filled_by(ranking.int_at("items.size"), at => {
    "{ranking.int_at("items.{at}.setting.probe_interval_ms")} {ranking.text_at("items.{at}.verdict")}"
  })
}

// `kept` is what its first three runs showed before the cancel.
fn expect_half_cancelled(client: TestClient, team: Str, sweep: Str, kept: [Text]) {
  runs = runs_of(client, team, sweep)
  expect runs.size == 6 and bodies_of(client, runs[..3]) == kept
  expect runs[..3].map(run => client.get("{run}/detection").int_at("deaths.0.detection_ms"))
    == [273_809, 244_306, 241_547]

  rows = client.get("{sweep}/runs.csv").body.lines()
  for at in 3..6 {
    expect_cancelled(client, runs[at])
    expect rows[at + 1] == "200,50,3,5000,3,0,{at - 2},86400000,cancelled,,,,,{id_of(runs[at])}"
  }

  expect client.get("{team}/comparison.csv?sweep={id_of(sweep)}").body.lines()[1..] == [
    "200,50,3,5000,3,0,0,0,0,3,,,,,,,,,",
    "200,60000,3,5000,3,0,3,0,0,0,0,0,0,3,0,0,0,244306,273809",
  ]

  ranking = ranking_of(client, team, [sweep], deadline_ms)
  expect verdicts(ranking) == ["60000 meets"] and ranking.int_at("best.probe_interval_ms") == 60_000
}

test "a cancel ends a sweep and keeps what has finished, even if the server is killed just after"
    with scenarios {
  set_time_limit(5m)
  is_killed = each(false, true)
  with_paced_server(scene: () => {
    (ann, bo) = (sign_up("ann"), sign_up("bo"))
    team = create_team(ann, "red")
    _ = add_member(ann, team, bo)
    sweep = half_finished(ann, team)
    runs = runs_of(ann, team, sweep)
    kept = bodies_of(ann, runs[..3])
    expect ranking_of(ann, team, [sweep], deadline_ms).json_at("best") == "null"
    expect not are_workers_idle()

    streams = ([copy sweep] + runs[3..]).map(path => ann.stream("{path}/updates"))
    for stream in streams { expect stream.next(2s).contains("changed") }
    reply = cancel(bo, sweep)
    if is_killed {
      scenarios.kill()
      scenarios.start([])
    } else {
      for stream in streams { expect stream.next(2s).contains("changed") }
    }

    expect are_workers_idle()
    expect reply.status() == 200 and reply.text_at("status") == "finished"
    expect reply.json_at("runs") == `{"queued":0,"running":0,"finished":3,"failed":0,"cancelled":3}`
    expect ann.get(sweep).body == reply.body and cancel(bo, sweep).body == reply.body
    expect_half_cancelled(ann, team, sweep, kept)
  })
}

test "the next sweep doesn't wait for cancelled runs, and a ranking passes over them"
    with scenarios {
  set_time_limit(5m)
  with_paced_server(scene: () => {
    ann = sign_up("ann")
    team = create_team(ann, "red")
    cancelled = half_finished(ann, team)
    next = submit_sweep(ann, team, uneven_sweep.replace("86400000", "600000"))
    expect cancel(ann, cancelled).status() == 200
    wait_for_status(ann, next)

    before = ann.get(next)
    expect before.json_at("runs")
      == `{"queued":0,"running":0,"finished":6,"failed":0,"cancelled":0}`
    reply = cancel(ann, next)
    expect reply.status() == 200 and reply.body == before.body
    expect ranking_of(ann, team, [next], deadline_ms).int_at("best.probe_interval_ms") == 50

    both = ranking_of(ann, team, [cancelled, next], deadline_ms)
    expect verdicts(both) == ["60000 meets", "50 unproven"]
    expect both.int_at("best.probe_interval_ms") == 60_000
  })
}

// Each of its runs takes thousands of turns.
const slow_sweep = uneven_sweep.replace("[60000, 50]", "[50]")

test "a sweep that's cancelled at once has nothing to rank, and can be deleted" with scenarios {
  with_paced_server(scene: () => {
    ann = sign_up("ann")
    team = create_team(ann, "red")
    sweep = submit_sweep(ann, team, slow_sweep)
    reply = cancel(ann, sweep)
    expect reply.text_at("status") == "finished" and reply.int_at("runs.cancelled") == 3
    expect ranking_of(ann, team, [sweep], deadline_ms).body == `{"best":null,"items":[]}`

    runs = runs_of(ann, team, sweep)
    expect ann.delete(sweep).status() == 204
    expect runs.map(run => ann.get(run).status()) == [404, 404, 404]
  })
}

test "only a member can cancel, and only a sweep of their team" with scenarios {
  with_paced_server(scene: () => {
    (ann, bo) = (sign_up("ann"), sign_up("bo"))
    (red, blue) = (create_team(ann, "red"), create_team(bo, "blue"))
    (rig, _) = add_rig(ann, red, "rig")
    sweep = submit_sweep(ann, red, slow_sweep)
    expect cancel(rig, sweep).status() == 403

    missing = cancel(ann, "{red}/sweeps/missing")
    run_as_sweep = runs_of(ann, red, sweep)[0].replace("/runs/", "/sweeps/")
    for refusal in [
      cancel(bo, sweep),
      cancel(bo, sweep.replace(red, blue)),
      cancel(ann, run_as_sweep),
    ] {
      expect refusal.status() == 404 and refusal.body == missing.body
    }

    expect not are_workers_idle()
    expect ann.get(sweep).json_at("runs")
      == `{"queued":1,"running":2,"finished":0,"failed":0,"cancelled":0}`
  })
}

// This logs about 250,000 events in 1.7 MB, over several turns.
const noisy_run = long_run.replace("300000", "900000")

// Its first run is `noisy_run`.
const noisy_sweep = """
  \{"seeds": [9, 10], "duration_ms": 900000,
   "parameters": \{"cluster_size": [10], "probe_interval_ms": [100], "fanout": [2],
                  "suspicion_timeout_ms": [500], "indirect_probes": [1], "loss_rate": [0.2]}}
  """

fn wait_for_events(client: TestClient, run: Str, count: Int) {
  while client.get(run).int_at("event_count") < count { scenarios.wait(100ms) }
}

test "whatever step its runs have reached, they stay as the cancel's answer says" with scenarios {
  set_time_limit(5m)

  // Each run finishes, fails as its turn ends, or fails as it saves its log.
  capacity = each(
    two_workers,
    Capacity { ..two_workers, events_per_run: 1 },
    Capacity { ..two_workers, log_bytes_per_team: 1 },
  )

  with_paced_server(capacity, () => {
    ann = sign_up("ann")
    team = create_team(ann, "red")
    since = scenarios.checkpoint()
    var cancelled_counts = Set<Int>(), finished = 0

    // Each change and each turn takes a second, so the cancels fall before and after each of them.
    scenarios.set_disk_fault(:slow(1s))
    for step in 0..30 {
      sweep = submit_sweep(ann, team, small_sweep.replace("[4000, 60000]", "[4000]"))
      scenarios.wait(250ms * step)
      reply = cancel(ann, sweep)
      scenarios.wait(20s)
      expect reply.text_at("status") == "finished" and ann.get(sweep).body == reply.body
      cancelled_counts.add(reply.int_at("runs.cancelled"))
      finished += reply.int_at("runs.finished")
    }

    // A job that tried to change a cancelled run would break a rule, and be tried again for good.
    expect cancelled_counts.has(0) and cancelled_counts.has(2)
    expect since.log_lines().all(line => not line.contains("rule"))

    scenarios.set_disk_fault(:ok)
    results = ["outcomes", "detections", "logs"].map(table_name => " {table_name}={finished}")
    expect row_counts()
      == "sweeps=30 runs=60 scripts=30{if finished > 0 { results.join("") } else { "" }}"
  })
}

// This runs many times, each with a crash, a power loss or a disk fault at a different step.
test "whatever fails, a cancel is whole or not made, and one that was answered lasts"
    with scenarios {
  set_time_limit(5m)
  with_paced_server(scene: () => {
    ann = sign_up("ann")
    team = create_team(ann, "red")
    sweep = submit_sweep(ann, team, small_sweep)
    expect becomes_true(1m, () => ann.get(sweep).int_at("runs.finished") == 2)
    runs = runs_of(ann, team, sweep)
    kept = bodies_of(ann, runs[..2])
    first = simulate(() => {
      reply = cancel(ann, sweep)
      scenarios.wait(2s)
      reply
    })

    wait_for_status(ann, sweep)
    expect are_workers_idle()
    after = ann.get(sweep)
    if first.end is :status(200) { expect after.body == first.body }
    expect after.int_at("runs.finished") + after.int_at("runs.cancelled") == 4
    expect bodies_of(ann, runs[..2]) == kept
  })
}

test "cancels that race with each other and with a deletion agree, and leave nothing behind"
    with scenarios {
  set_time_limit(5m)
  with_paced_server(scene: () => {
    ann = sign_up("ann")
    sweep = submit_sweep(ann, create_team(ann, "red"))
    replies = simulate(only: [], () => {
      tasks.map_index(3, i => if i == 2 { ann.delete(sweep) } else { cancel(ann, sweep) })
    })

    answered = replies[..2].filter(reply => reply.status() != 404)
    expect answered.all(reply => reply.status() == 200 and reply.body == answered[0].body)
    expect replies[2].status() == 204
    scenarios.wait(1m)
    expect row_counts() == ""
  })
}

test "a cancel leaves alone the team's other runs, and another team's" with scenarios {
  set_time_limit(5m)
  with_paced_server(scene: () => {
    ann = sign_up("ann")
    (red, blue) = (create_team(ann, "red"), create_team(ann, "blue"))
    sweep = submit_sweep(ann, red, noisy_sweep)
    others = [
      submit_run(ann, red, noisy_run),
      runs_of(ann, red, submit_sweep(ann, red, noisy_sweep))[0],
      runs_of(ann, blue, submit_sweep(ann, blue, noisy_sweep))[0],
    ]

    wait_for_events(ann, runs_of(ann, red, sweep)[0], 1)
    expect others.map(run => ann.get(run).text_at("status")) == ["running", "queued", "running"]
    expect cancel(ann, sweep).int_at("runs.cancelled") == 2

    later = submit_run(ann, red, noisy_run)
    for run in others[..] + [later] { wait_for_status(ann, run) }
    for run in others {
      expect bodies_of(ann, [run])[1..] == bodies_of(ann, [later])[1..]
    }
  })
}

test "a cancelled run's log is removed and frees its quota, once the cancel can be saved"
    with scenarios {
  set_time_limit(5m)

  // This has room for the log of one `noisy_run`, but not for one and a half.
  with_paced_server(Capacity { ..two_workers, log_bytes_per_team: 2_000_000 }, () => {
    ann = sign_up("ann")
    team = create_team(ann, "red")
    sweep = submit_sweep(ann, team, noisy_sweep.replace("[9, 10]", "[9]"))
    run = runs_of(ann, team, sweep)[0]
    wait_for_events(ann, run, 125_000)

    // A scene's full disk refuses every write, even one that may use the store's reserve.
    scenarios.set_disk_fault(:full)
    expect cancel(ann, sweep).status() == 507 and ann.get(run).text_at("status") == "running"
    scenarios.set_disk_fault(:ok)
    expect becomes_true(1m, () => cancel(ann, sweep).status() == 200)
    expect_cancelled(ann, run)
    scenarios.wait(1m)
    expect row_counts() == "sweeps=1 runs=1 scripts=1"
    wait_for_status(ann, submit_run(ann, team, noisy_run))
    half = submit_run(ann, team, noisy_run.replace("900000", "450000"))
    wait_for_status(ann, half, "failed")
  })
}
