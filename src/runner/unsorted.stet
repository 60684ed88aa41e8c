// Releases before quick runs kept every run in one queue. Nothing is added to it now, and each job
// that's left only moves its run to one of today's queues.
part of runner

data UnsortedRuns {}

UnsortedRuns is jobs.Queue {
  name = "simulations"
  Value = RunId
}

// Moving one at a time keeps each line in its order.
fn sort_runs(capacity: Capacity) {
  options = jobs.Options {
    ..long_job_options,
    max_concurrent: capacity.places,
    max_concurrent_per_owner: 1,
  }

  UnsortedRuns {}.run(database, :exact, _ => (), sort_run, options)
}

fn sort_run(edit state: State, edit tx: Tx, id: RunId, _answer: ()) {
  viewer = access.viewer_for_job(id.team)
  stored = state.runs.get(viewer.key(id.run)) else return
  add_job(edit tx, id, viewer.open(stored).order)
}
