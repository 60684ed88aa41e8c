// A check of the built server, for what a simulation can't show: real sockets and files, speed and
// memory. It runs in an empty folder, with the program's path in PROGRAM and its address in URL.
import exec
import json
import tasks
import unix
import web
import ./hungry { Crowd }
import ./lab {
  check, Counts, Crash, create_team, Created, join, Page, Pause, Run, RunCounts, start, Sweep,
}

fn wait_for_counts(api: web.Client, team: Str, id: Str, patience: Duration) -> Counts {
  deadline = Clock.monotonic() + patience
  loop {
    run = api.get_json<Run>("/teams/{team}/runs/{id}")
    if run.counts is some(counts) { return counts }
    check(run.status != "failed" and Clock.monotonic() < deadline, "the run finishes in time")
    _ = tasks.sleep(50ms)
  }
}

// The largest sweep: 2,000 runs of a day each, on 512 nodes at the shortest interval, with 500
// faults. Each of its runs takes many minutes.
fn largest_sweep() -> Text {
  parameters = json.object()
    .put("cluster_size", [512])
    .put("probe_interval_ms", [50])
    .put("fanout", [3])
    .put("suspicion_timeout_ms", [500])
    .put("indirect_probes", [3])

  pauses = List.filled_by(500, node => {
    Pause { kind: "pause", node, from_ms: node * 60_000, until_ms: node * 60_000 + 900 }
  })

  json
    .object()
    .object("parameters", parameters)
    .put("seeds", List.filled_by(2000, seed => seed))
    .put("duration_ms", 86_400_000)
    .put("faults", pauses)
    .finish()
}

const two_hours = """
  \{"seed": 1, "duration_ms": 7200000,
   "parameters": \{"cluster_size": 100, "probe_interval_ms": 1000, "fanout": 3,
                  "suspicion_timeout_ms": 2000, "indirect_probes": 3, "loss_rate": 0.1},
   "faults": [\{"type": "crash", "node": 7, "at_ms": 3600000}]}
  """

const long_run = """
  \{"seed": 1, "duration_ms": 86400000,
   "parameters": \{"cluster_size": 100, "probe_interval_ms": 1000, "fanout": 3,
                  "suspicion_timeout_ms": 5000, "indirect_probes": 3, "loss_rate": 0.01}}
  """

const long_sweep = """
  \{"seeds": [1, 2, 3, 4, 5, 6, 7, 8], "duration_ms": 86400000,
   "parameters": \{"cluster_size": [100], "probe_interval_ms": [1000], "fanout": [3],
                  "suspicion_timeout_ms": [5000], "indirect_probes": [3], "loss_rate": [0.01]}}
  """

// Runs 20 nodes, one of which crashes so that there's something to log, and returns the log.
fn log_of_check(api: web.Client, team: Str, duration_ms: Int, patience: Duration) -> List<u8> {
  body: Text = """
    \{"seed": 1, "duration_ms": {duration_ms},
     "parameters": \{"cluster_size": 20, "probe_interval_ms": 1000, "fanout": 3,
                    "suspicion_timeout_ms": 5000, "indirect_probes": 3},
     "faults": [\{"type": "crash", "node": 9, "at_ms": {duration_ms - 30_000}}]}
    """

  id = api.post_json<Created>("/teams/{team}/runs", body).id
  check(wait_for_counts(api, team, id, patience).real_deaths == 1, "the check sees the crash")
  api.get("/teams/{team}/runs/{id}/events?limit=10000").body
}

// Sixty teams ask for 720 long runs, which is far more than can be in progress at once.
fn check_crowded_server() {
  server = start([exec.EnvVar { name: "DATA", value: "crowded" }])
  (dee, own) = join("dee")
  idle_log = log_of_check(dee, own, 5_000_000, 1m)

  crowd = ["ann", "bo", "cy"].map(name => {
    (api, first) = join(name)
    teams = [first] + List.filled_by(19, _ => create_team(api))
    for team in teams {
      for _ in 0..4 { _ = api.post_json<Created>("/teams/{team}/runs", long_run) }
      _ = api.post_json<Created>("/teams/{team}/sweeps", long_sweep)
    }

    (api, teams)
  })

  _ = log_of_check(dee, own, 60_000, 10s)
  check(log_of_check(dee, own, 5_000_000, 1m) == idle_log, "a crowd doesn't change a log")
  for (api, teams) in crowd {
    for team in teams {
      singles = api.get_json<Page<Run>>("/teams/{team}/runs").items
      swept = api.get_json<Page<Sweep>>("/teams/{team}/sweeps").items[0].runs
      check(
        singles.count(run => run.status is "queued" | "running") + swept.queued + swept.running
          == 12,
        "the quick checks finish before any long run ends",
      )
    }
  }

  _ = exec.stop(server, :kill, 0s)
}

// The most deaths that a sweep can have: 500 in each of 2,000 runs, which end too soon to detect
// any.
fn deadliest_sweep() -> Text {
  parameters = json.object()
    .put("cluster_size", [500])
    .put("probe_interval_ms", [1000])
    .put("fanout", [3])
    .put("suspicion_timeout_ms", [5000])
    .put("indirect_probes", [3])

  json
    .object()
    .object("parameters", parameters)
    .put("seeds", List.filled_by(2000, seed => seed))
    .put("duration_ms", 1)
    .put("faults", List.filled_by(500, node => Crash { kind: "crash", node, at_ms: 0 }))
    .finish()
}

fn check_most_deaths() {
  server = start([exec.EnvVar { name: "DATA", value: "deadly" }])
  (api, team) = join("eve")
  id = api.post_json<Created>("/teams/{team}/sweeps", deadliest_sweep()).id
  deadline = Clock.monotonic() + 5m
  while api.get_json<Sweep>("/teams/{team}/sweeps/{id}").runs.finished < 2000 {
    check(Clock.monotonic() < deadline, "the sweep finishes in time")
    _ = tasks.sleep(200ms)
  }

  var comparison: Url = "/teams/{team}/comparison"
  for _ in 0..20 { comparison = comparison.add_query_param("sweep", id) }
  compared = json.parse(api.get(comparison).body)
  check(
    compared.at("sweeps").item(19).at("totals").at("undetected_deaths").int() == 1_000_000,
    "a comparison of 20 million deaths counts them all",
  )

  for (deadline_ms, late_deaths) in [(0, 1_000_000), (86_400_000, 0)] {
    ranked = json.parse(api.get("/teams/{team}/ranking?sweep={id}&deadline_ms={deadline_ms}").body)
    check(
      ranked.at("items").item(0).at("late_deaths").int() == late_deaths,
      "every death is late, unless its run ended before the deadline",
    )
  }

  _ = exec.stop(server, :kill, 0s)
}

fn cancel(api: web.Client, team: Str, id: Str) -> RunCounts {
  reply = api.request("/teams/{team}/sweeps/{id}/cancel", web.Request { method: "POST" })
  json.decode<Sweep>(reply.body).runs
}

fn wait_for_runs(api: web.Client, team: Str, id: Str, wanted: RunCounts) {
  deadline = Clock.monotonic() + 2m
  while api.get_json<Sweep>("/teams/{team}/sweeps/{id}").runs != wanted {
    check(Clock.monotonic() < deadline, "the sweep gets there in time")
    _ = tasks.sleep(100ms)
  }
}

// Over a day, its first three runs take about a second, and the others take minutes.
fn uneven_sweep(duration_ms: Int) -> Text {
  """
    \{"seeds": [1, 2, 3], "duration_ms": {duration_ms},
     "parameters": \{"cluster_size": [200], "probe_interval_ms": [60000, 50], "fanout": [3],
                    "suspicion_timeout_ms": [5000], "indirect_probes": [3]},
     "faults": [\{"type": "crash", "node": 9, "at_ms": 60000}]}
    """
}

const no_runs = RunCounts { queued: 0, running: 0, finished: 0, failed: 0, cancelled: 0 }

fn check_cancel_outlasts_kill() {
  variables: List<exec.EnvVar> = [
    exec.EnvVar { name: "DATA", value: "cancelled" },
    exec.EnvVar { name: "WORKERS", value: "2" },
  ]

  var server = start(variables)
  (api, team) = join("fay")
  long = api.post_json<Created>("/teams/{team}/sweeps", uneven_sweep(86_400_000)).id
  wait_for_runs(api, team, long, RunCounts { ..no_runs, queued: 1, running: 2, finished: 3 })
  short = api.post_json<Created>("/teams/{team}/sweeps", uneven_sweep(600_000)).id
  answer = cancel(api, team, long)
  _ = exec.stop(server, :kill, 0s)
  check(answer == RunCounts { ..no_runs, finished: 3, cancelled: 3 }, "the rest is cancelled")

  server = start(variables)
  wait_for_runs(api, team, short, RunCounts { ..no_runs, finished: 6 })
  check(api.get_json<Sweep>("/teams/{team}/sweeps/{long}").runs == answer, "the cancel lasts")
  _ = exec.stop(server, :kill, 0s)
}

fn main() {
  var server = start()
  ((ann, red), (bo, blue)) = (join("ann"), join("bo"))

  // Ann's sweep takes every worker, and Bo's check finishes before any of her runs does.
  sweep = ann.post_json<Created>("/teams/{red}/sweeps", largest_sweep()).id
  _ = tasks.sleep(1s)
  first = bo.post_json<Created>("/teams/{blue}/runs", two_hours).id
  counts = wait_for_counts(bo, blue, first, 2m)
  check(
    counts.false_deaths > 0 and counts.real_deaths == 1 and counts.missed_deaths == 0,
    "deaths are counted",
  )
  runs = ann.get_json<Sweep>("/teams/{red}/sweeps/{sweep}").runs
  check(
    runs == RunCounts { queued: 1996, running: 4, finished: 0, failed: 0, cancelled: 0 },
    "the sweep is still on its first runs",
  )
  check(cancel(ann, red, sweep).cancelled == 2000, "the largest sweep can be cancelled")
  next = ann.post_json<Created>("/teams/{red}/sweeps", uneven_sweep(61_000)).id
  wait_for_runs(ann, red, next, RunCounts { ..no_runs, finished: 6 })

  // It's also the largest to delete, whether its runs have ended or not.
  for id in [sweep, ann.post_json<Created>("/teams/{red}/sweeps", largest_sweep()).id] {
    _ = ann.request("/teams/{red}/sweeps/{id}", web.Request { method: "DELETE" })
  }

  // A run that's cut off by a kill begins again, and ends just as it would have.
  second = bo.post_json<Created>("/teams/{blue}/runs", two_hours).id
  _ = tasks.sleep(300ms)
  _ = exec.stop(server, :kill, 0s)
  server = start()
  check(wait_for_counts(bo, blue, second, 2m) == counts, "the same seed gives the same counts")
  [one, other] = [first, second].map(id => {
    bo.get("/teams/{blue}/runs/{id}/events?from_ms=7000000&limit=10000").body
  }) else panic("there are two runs")

  check(one.size > 100_000 and one == other, "the same seed gives the same log")

  // On Windows, :term is a kill.
  stopped = exec.stop(server, :term, 30s)
  check(stopped is :exited(0) or Process.system() is :windows, "the server stops cleanly")

  hungry.check_short_memory(16, [Crowd { folder: "sweep", workers: "4" }])
  check_crowded_server()
  check_most_deaths()
  check_cancel_outlasts_kill()
}
