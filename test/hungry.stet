// Runs that each fit in the built server's memory, but not all at once.
import backoff
import error
import exec
import json
import tasks
import ./lab { check, create_team, Created, join, Page, Pause, Run, start, Sweep }

// Runs in which 300 paused nodes fill their buffers. Each fits in 320 MB, but not all at once.
fn hungry_sweep(seeds: List<Int>) -> Text {
  parameters = json.object()
    .put("cluster_size", [512])
    .put("probe_interval_ms", [200])
    .put("fanout", [10])
    .put("suspicion_timeout_ms", [60_000])
    .put("indirect_probes", [3])
    .put("loss_rate", [0.3])

  pauses = List.filled_by(300, node => Pause { kind: "pause", node, from_ms: 0, until_ms: 20_000 })
  json
    .object()
    .object("parameters", parameters)
    .put("seeds", seeds)
    .put("duration_ms", 20_000)
    .put("faults", pauses)
    .finish()
}

// It needs little memory, and takes many minutes.
const endless_run = """
  \{"seed": 1, "duration_ms": 86400000,
   "parameters": \{"cluster_size": 200, "probe_interval_ms": 50, "fanout": 3,
                  "suspicion_timeout_ms": 5000, "indirect_probes": 3}}
  """

// README.md allows a request to be refused while memory is full.
fn despite_refusals<T>(call: fn() -> T fails error.Error) -> T {
  backoff.retry(call, should_retry: _ => true, max_attempts: 10, max_delay: 1s)
}

// The hungry runs are shared out among `teams`.
pub data Crowd { folder: Literal, workers: Literal, teams: Int = 1, has_endless_run: Bool = false }

// Returns how long the hungry runs take in 320 MB, and their results.
fn run_hungry(run_count: Int, crowd: Crowd, patience: Duration) -> (Duration, List<Run>) {
  server = start([
    exec.EnvVar { name: "DATA", value: "hungry-{crowd.folder}" },
    exec.EnvVar { name: "STET_MEMORY", value: "320M" },
    exec.EnvVar { name: "WORKERS", value: "{crowd.workers}" },
  ])

  (api, first) = join("gil")
  teams = [first] + List.filled_by(crowd.teams - 1, _ => create_team(api))
  if crowd.has_endless_run {
    _ = api.post_json<Created>("/teams/{first}/runs", endless_run)
  }

  began = Clock.monotonic()
  share = run_count / crowd.teams
  sweeps = List.filled_by(crowd.teams, at => {
    seeds = List.filled_by(share, seed => at * share + seed + 1)
    sweep = despite_refusals(
      () => api.post_json<Created>("/teams/{teams[at]}/sweeps", hungry_sweep(seeds))
    )
    (copy teams[at], sweep.id)
  })

  for (team, id) in sweeps {
    loop {
      runs = despite_refusals(() => api.get_json<Sweep>("/teams/{team}/sweeps/{id}")).runs
      check(runs.failed == 0, "no run is lost because others took the memory")
      if runs.finished == share { break }
      check(Clock.monotonic() - began < patience, "runs that don't fit together finish in time")
      _ = tasks.sleep(200ms)
    }
  }

  elapsed = Clock.monotonic() - began
  results = sweeps.flat_map(((team, id)) => {
    api.get_json<Page<Run>>("/teams/{team}/sweeps/{id}/runs").items
  })

  _ = exec.stop(server, :kill, 0s)
  (elapsed, results)
}

// Each crowd has to get one worker's results, in at most three times its time.
pub fn check_short_memory(run_count: Int, crowds: [Crowd]) {
  (one_by_one, expected) = run_hungry(run_count, Crowd { folder: "alone", workers: "1" }, 3m)
  for crowd in crowds {
    check(
      run_hungry(run_count, crowd, one_by_one * 3).1 == expected,
      "short memory changes no result",
    )
  }
}
