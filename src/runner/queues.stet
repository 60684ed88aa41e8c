// Where a run's job waits: in one of two queues, and there in one of its team's lines.
part of runner

// A run keeps its place until it ends. So quick runs have a queue with places of its own, and meet
// the others only in taking turns on the workers.
data QuickRuns {}

QuickRuns is jobs.Queue {
  name = "quick_runs"
  Value = RunId
}

// Longer single runs, and all of a sweep's.
data LongRuns {}

LongRuns is jobs.Queue {
  name = "long_runs"
  Value = RunId
}

// A quick run has at most this many probe intervals, added up over its nodes.
const max_quick_probes = 100_000

fn is_quick(order: Order) -> Bool {
  Parameters { cluster_size, probe_interval_ms, .. } = order.parameters
  order.sweep is none and cluster_size * order.duration_ms <= max_quick_probes * probe_interval_ms
}

// A deleted or cancelled run's job stays until its turn comes, so the limit on runs doesn't bound
// the jobs.
const max_jobs_per_line = 50_000

// Sweeps wait in a line of their own, so they don't hold up their own team's single runs.
fn line_for(team: Str, order: Order) -> Text {
  if order.sweep is none { team } else { "{team}/sweeps" }
}

fn is_line_full(tx: Tx, team: Str, order: Order) -> Bool {
  line = line_for(team, order)
  QuickRuns {}.count_for(tx, line) + LongRuns {}.count_for(tx, line) >= max_jobs_per_line
}

fn add_job(edit tx: Tx, id: RunId, order: Order) {
  line = line_for(id.team, order)
  if is_quick(order) {
    QuickRuns {}.add(edit tx, line, id)
  } else {
    LongRuns {}.add(edit tx, line, id)
  }
}
