// Takes each run through the workers' turns, and saves its log and its results.
//
// The workers' queue is in memory, so a run also has a saved job. After a restart or a failure the
// job begins again from the seed, and writes the same log over the part that it had saved.
part of runner

// A run is `unwanted` once it has been deleted or cancelled.
type Ending = finished(Outcome, Detections) | failed(Failure) | unwanted

// Runs the jobs of both queues, which share the memory, and has `save` save each one's ending.
fn simulate_runs(
  capacity: Capacity,
  save: pure fn(edit State, edit Tx, RunId, Ending) fails error.Error allowing marks.InTx,
) {
  with Room = Occupancy() {
    _ = tasks.all(
      () => simulate_queue(QuickRuns {}, capacity, save),
      () => simulate_queue(LongRuns {}, capacity, save),
    )
  }
}

fn simulate_queue(
  queue: any jobs.Queue of RunId,
  capacity: Capacity,
  save: pure fn(edit State, edit Tx, RunId, Ending) fails error.Error allowing marks.InTx,
) {
  options = jobs.Options {
    ..long_job_options,
    max_concurrent: capacity.places,
    max_concurrent_per_owner: capacity.workers,
  }

  queue.run(database, :exact, job => simulate_run(job.value, capacity), save, options)
}

fn simulate_run(id: RunId, capacity: Capacity) -> Ending {
  size = wanted_run(database.state(), id)?.order.parameters.cluster_size else return :unwanted
  room.occupy(
    id.team,
    size,
    () => wanted_run(database.state(), id) is not none,
    seat => simulate_from_seed(seat, id, capacity),
  ) else :unwanted
}

// Whatever takes much memory has to be in one of the seat's steps.
fn simulate_from_seed(seat: Seat, id: RunId, capacity: Capacity) -> Ending {
  var work = seat.take_step(() => {
    scenario = try database.change(rules.no_caller(), (state, _) => begin(edit state, id))
    some(Frozen.of(Work(scenario)))
  }) else return :unwanted

  var saved = Saved {}
  while not work.simulation.is_over() {
    work = seat.take_step(() => take_turn(id.team, work)) else return :failed(:internal_error)
    if wanted_run(database.state(), id) is none { return :unwanted }
    if work.event_count > capacity.events_per_run { return :failed(:too_many_events) }
    if work.chunks.is_empty() { continue }

    saved = seat.take_step(() => database.change(rules.no_caller(), (state, _) => {
      save_chunks(edit state, id, work, saved, capacity)
    })) catch Stop(stop) {
      return stop.ending
    }
  }

  seat.take_step(() => {
    deaths = (copy work.detector).finish()
    Ending.finished(Outcome.of(work.simulation.cluster), Detections { deaths })
  })
}

// A failed turn says nothing against the run, and its error doesn't say whether memory was the
// cause. Calling it a Shortage is right for a shutdown too, since `take_step` looks for a cancel
// before it asks for room. The job then fails, and is tried again after the restart.
fn take_turn(team: Str, work: Frozen<Work>) -> Frozen<Work>? {
  workers.take_turn(team, work) catch _ { fail Shortage {} }
}

spec fn is_cancelled(state: State, id: RunId) -> Bool {
  state.run(id.team, id.run)?.progress == :cancelled
}

// Returns none if the run has been deleted or cancelled.
fn wanted_run(state: State, id: RunId) -> Run? {
  viewer = access.viewer_for_job(id.team)
  run = viewer.open(try state.runs.get(viewer.key(id.run)))
  if run.progress is :cancelled { none } else { run }
}

// Changes nothing, and returns none, if the run has been deleted or cancelled.
fn update_run(edit state: State, id: RunId, change: fn(edit Run)) -> Run? {
  viewer = access.viewer_for_job(id.team)
  var run = try wanted_run(state, id)
  change(edit run)
  state.runs.put(viewer.key(id.run), viewer.seal(run))
  run
}

fn begin(edit state: State, id: RunId) -> Scenario? {
  claim if is_cancelled(old state, id) {
    succeeds and result is none and identical(state, old state)
  }

  viewer = access.viewer_for_job(id.team)
  run = try update_run(edit state, id, run => run.progress = :running)
  run.order.scenario(viewer.open(state.scripts.get(viewer.key(run.order.script_id(id.run)))))
}

// How much of its log this try has saved.
data Saved { chunks: Size = 0, bytes: Size = 0 }

data Stop { ending: Ending }

// Fails with a Stop, which undoes the change, if the run can't go on.
fn save_chunks(
  edit state: State,
  id: RunId,
  work: Work,
  saved: Saved,
  capacity: Capacity,
) -> Saved {
  claim if is_cancelled(old state, id) { fails and identical(state, old state) }

  viewer = access.viewer_for_job(id.team)
  bytes = saved.bytes + work.chunks.sum(packed => packed.size)
  _ = update_run(edit state, id, run => {
    run.event_count = work.event_count - work.unpacked.size
    run.log_bytes = bytes
  }) else fail Stop { ending: :unwanted }

  if state.runs.sum_by(it => it.log_bytes, id.team) > capacity.log_bytes_per_team {
    fail Stop { ending: :failed(:over_quota) }
  }

  for at, packed in work.chunks {
    state.logs.put((id.team, id.run, saved.chunks + at), viewer.seal(Chunk { packed }))
  }

  Saved { chunks: saved.chunks + work.chunks.size, bytes }
}

fn save_ending(edit state: State, edit tx: Tx, id: RunId, ending: Ending) {
  claim if is_cancelled(old state, id) { identical(state, old state) }

  viewer = access.viewer_for_job(id.team)
  match ending {
    :unwanted => {}
    :failed(failure) => {
      _ = update_run(edit state, id, run => run = Run {
        order: run.order,
        progress: :failed(failure),
      })

      Purges {}.add(edit tx, id.team, id)
    }
    :finished(outcome, detections) => {
      _ = update_run(edit state, id, run => run.progress = :finished(outcome.counts())) else return
      state.outcomes.insert(viewer.key(id.run), viewer.seal(outcome))
      save_detections(edit state, viewer, id.run, detections)
    }
  }
}

fn save_detections(edit state: State, viewer: Viewer, id: Str, detections: Detections) {
  if detections.deaths.is_empty() { return }
  state.detections.insert(viewer.key(id), viewer.seal(detections))
}
