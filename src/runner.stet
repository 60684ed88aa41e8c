// Adds, cancels and removes runs, and starts the saved jobs that do the rest. Each part has one
// kind of job, apart from queues.stet, which says where a run waits.
part runner/queues, runner/simulating, runner/purging, runner/unsorted, runner/backfill

import error
import json { Json }
import tasks
import server/http
import server/jobs
import server/marks
import server/rules
import server/saved_state { Tx }
import server/store
import ./access { Viewer }
import ./gossip/detection { Detector }
import ./gossip/outcome { Outcome }
import ./gossip/scenario { Parameters, Scenario }
import ./results
import ./room { Occupancy, Room, Seat, Shortage }
import ./state { Chunk, database, Detections, Failure, Key, Order, Run, State }
import ./workers { events_per_chunk, Work }

// `places` is how many quick runs may be in progress, and as many others may. Each keeps its
// simulation in memory. That's about 10 MB for the largest cluster, and up to about 100 MB if most
// of its nodes are paused with full buffers.
pub data Capacity { workers: Int, places: Int = 256, events_per_run: Int, log_bytes_per_team: Int }

data RunId { team: Text, run: Text }
RunId is Json { is_saved = true }

// Saves a new run, and returns it. Its script has to be saved in the same change.
pub fn add(edit state: State, edit tx: Tx, viewer: Viewer, id: Str, order: Order) -> ignorable Run {
  if is_line_full(tx, viewer.team(), order) {
    fail error.conflict("the team has too many runs waiting", "queue_full")
  }

  add_job(edit tx, RunId { team: viewer.team(), run: id }, order)
  run = Run { order }
  state.runs.insert(viewer.key(id), viewer.seal(run))
  run
}

// Removes a run and its results. If it's in progress, it stops after its current turn.
pub fn remove(edit state: State, edit tx: Tx, viewer: Viewer, id: Str) {
  run = viewer.open(state.runs.get(viewer.key(id)))
  tx.allow_when_full()
  state.runs.remove(viewer.key(id))
  state.outcomes.remove(viewer.key(id))
  state.detections.remove(viewer.key(id))
  discard_log(edit tx, viewer, id, run)
}

// Cancels a run, unless it has ended. If it's in progress, it stops after its current turn.
pub fn cancel(edit state: State, edit tx: Tx, viewer: Viewer, id: Str) {
  spec was = (old state).run(viewer.team(), id)?.progress
  claim if was is some(:queued | :running) {
    succeeds and state.run(viewer.team(), id)?.progress == :cancelled
  } else {
    identical(state, old state)
  }

  // No other run changes, and no report, log or detection time does.
  claim identical(state, State { ..old state, runs: state.runs })
  claim every other: Key {
    other == viewer.key(id) or identical(state.runs.row(other), (old state).runs.row(other))
  }

  run = viewer.open(state.runs.get(viewer.key(id)))
  if run.has_ended() { return }
  tx.allow_when_full()
  state.runs.put(viewer.key(id), viewer.seal(Run { order: run.order, progress: :cancelled }))
  discard_log(edit tx, viewer, id, run)
}

// For jobs that may compute for a long time, and are never given up. Those that failed together
// come back together, so longer waits would leave the workers idle.
const long_job_options = jobs.Options {
  waits: [1s, 5s, 15s],
  give_up: :not_ever,
  try_timeout: forever,
  limits: tasks.Limits { cpu: :per_slice(10s) },
}

pub fn start(edit router: http.Router<Text>, capacity: Capacity) {
  router.background(() => simulate_runs(capacity, save_ending))
  router.background(() => sort_runs(capacity))
  router.background(() => purge_logs())
  start_backfill(edit router)
}
