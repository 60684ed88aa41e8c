// Takes each submitted run through the workers' turns, and saves its log and its results.
//
// The workers' queue is in memory, so a run also has a saved job. After a restart or a failure the
// job begins again from the seed, and writes the same log over the part that it had saved.
part backfill

import error
import json { Json }
import tasks
import server/http
import server/jobs
import server/rules
import server/saved_state { Tx }
import server/store
import ./access { Viewer }
import ./gossip/detection { Detector }
import ./gossip/outcome { Outcome }
import ./gossip/scenario { Parameters, Scenario }
import ./results
import ./room { Occupancy, Room, Seat, Shortage }
import ./state { Chunk, database, Detections, Failure, Key, Order, Run, State }
import ./workers { events_per_chunk, Work }

// `places` is how many quick runs may be in progress, and as many others may. Each keeps its
// simulation in memory. That's about 10 MB for the largest cluster, and up to about 100 MB if most
// of its nodes are paused with full buffers.
pub data Capacity { workers: Int, places: Int = 256, events_per_run: Int, log_bytes_per_team: Int }

data RunId { team: Text, run: Text }
RunId is Json { is_saved = true }

// A run keeps its place until it ends. So quick runs have a queue with places of its own, and meet
// the others only in taking turns on the workers.
data QuickRuns {}

QuickRuns is jobs.Queue {
  name = "quick_runs"
  Value = RunId
}

// Longer single runs, and all of a sweep's.
data LongRuns {}

LongRuns is jobs.Queue {
  name = "long_runs"
  Value = RunId
}

// Earlier releases kept every run here. Nothing is added now, and a job only moves its run to one
// of the queues above.
data UnsortedRuns {}

UnsortedRuns is jobs.Queue {
  name = "simulations"
  Value = RunId
}

// A quick run has at most this many probe intervals, added up over its nodes.
const max_quick_probes = 100_000

fn is_quick(order: Order) -> Bool {
  Parameters { cluster_size, probe_interval_ms, .. } = order.parameters
  order.sweep is none and cluster_size * order.duration_ms <= max_quick_probes * probe_interval_ms
}

// A log can be too large to remove in one change, so these jobs remove it a part at a time.
data Purges {}

Purges is jobs.Queue {
  name = "purges"
  Value = RunId
}

const chunks_per_purge = 100

// A deleted or cancelled run's job stays until its turn comes, so the limit on runs doesn't bound
// the jobs.
const max_jobs_per_line = 50_000

// Sweeps wait in a line of their own, so they don't hold up their own team's single runs.
fn line_for(team: Str, order: Order) -> Text {
  if order.sweep is none { team } else { "{team}/sweeps" }
}

fn add_job(edit tx: Tx, id: RunId, order: Order) {
  line = line_for(id.team, order)
  if is_quick(order) {
    QuickRuns {}.add(edit tx, line, id)
  } else {
    LongRuns {}.add(edit tx, line, id)
  }
}

fn sort_run(edit state: State, edit tx: Tx, id: RunId, _answer: ()) {
  viewer = access.viewer_for_job(id.team)
  stored = state.runs.get(viewer.key(id.run)) else return
  add_job(edit tx, id, viewer.open(stored).order)
}

// Saves a new run, and returns it. Its script has to be saved in the same change.
pub fn add(edit state: State, edit tx: Tx, viewer: Viewer, id: Str, order: Order) -> ignorable Run {
  line = line_for(viewer.team(), order)
  if QuickRuns {}.count_for(tx, line) + LongRuns {}.count_for(tx, line) >= max_jobs_per_line {
    fail error.conflict("the team has too many runs waiting", "queue_full")
  }

  add_job(edit tx, RunId { team: viewer.team(), run: id }, order)
  run = Run { order }
  state.runs.insert(viewer.key(id), viewer.seal(run))
  run
}

// Removes a run and its results. If it's in progress, it stops after its current turn.
pub fn remove(edit state: State, edit tx: Tx, viewer: Viewer, id: Str) {
  run = viewer.open(state.runs.get(viewer.key(id)))
  tx.allow_when_full()
  state.runs.remove(viewer.key(id))
  state.outcomes.remove(viewer.key(id))
  state.detections.remove(viewer.key(id))
  discard_log(edit tx, viewer, id, run)
}

// Cancels a run, unless it has ended. If it's in progress, it stops after its current turn.
pub fn cancel(edit state: State, edit tx: Tx, viewer: Viewer, id: Str) {
  spec was = (old state).run(viewer.team(), id)?.progress
  claim if was is some(:queued | :running) {
    succeeds and state.run(viewer.team(), id)?.progress == :cancelled
  } else {
    identical(state, old state)
  }

  // No other run changes, and no report, log or detection time does.
  claim identical(state, State { ..old state, runs: state.runs })
  claim every other: Key {
    other == viewer.key(id) or identical(state.runs.row(other), (old state).runs.row(other))
  }

  run = viewer.open(state.runs.get(viewer.key(id)))
  if run.has_ended() { return }
  tx.allow_when_full()
  state.runs.put(viewer.key(id), viewer.seal(Run { order: run.order, progress: :cancelled }))
  discard_log(edit tx, viewer, id, run)
}

fn discard_log(edit tx: Tx, viewer: Viewer, id: Str, run: Run) {
  if run.event_count > 0 {
    Purges {}.add(edit tx, viewer.team(), RunId { team: viewer.team(), run: id })
  }
}

pub fn start(edit router: http.Router<Text>, capacity: Capacity) {
  // Jobs that failed together come back together, so longer waits would leave the workers idle.
  options = jobs.Options {
    waits: [1s, 5s, 15s],
    give_up: :not_ever,
    max_concurrent: capacity.places,
    max_concurrent_per_owner: capacity.workers,
    try_timeout: forever,
    limits: tasks.Limits { cpu: :per_slice(10s) },
  }

  router.background(() => {
    with Room = Occupancy() {
      _ = tasks.all(
        () => QuickRuns {}.run(
          database,
          :exact,
          job => simulate_run(job.value, capacity),
          save_ending,
          options,
        ),
        () => LongRuns {}.run(
          database,
          :exact,
          job => simulate_run(job.value, capacity),
          save_ending,
          options,
        ),
      )
    }
  })

  // Moving one at a time keeps each line in its order.
  router.background(() => {
    in_order = jobs.Options { ..options, max_concurrent_per_owner: 1 }
    UnsortedRuns {}.run(database, :exact, _ => (), sort_run, in_order)
  })

  router.background(() => {
    Purges {}.run(database, :one_peer, _ => (), purge, jobs.Options { give_up: :not_ever })
  })

  start_backfill(edit router)
}

// A run is `unwanted` once it has been deleted or cancelled.
type Ending = finished(Outcome, Detections) | failed(Failure) | unwanted

fn simulate_run(id: RunId, capacity: Capacity) -> Ending {
  size = wanted_run(database.state(), id)?.order.parameters.cluster_size else return :unwanted
  room.occupy(
    id.team,
    size,
    () => wanted_run(database.state(), id) is not none,
    seat => simulate_from_seed(seat, id, capacity),
  ) else :unwanted
}

// Whatever takes much memory has to be in one of the seat's steps.
fn simulate_from_seed(seat: Seat, id: RunId, capacity: Capacity) -> Ending {
  var work = seat.take_step(() => {
    scenario = try database.change(rules.no_caller(), (state, _) => begin(edit state, id))
    some(Frozen.of(Work(scenario)))
  }) else return :unwanted

  var saved = Saved {}
  while not work.simulation.is_over() {
    work = seat.take_step(() => workers.take_turn(id.team, work) catch _ { fail Shortage {} })
      else return :failed(:internal_error)
    if wanted_run(database.state(), id) is none { return :unwanted }
    if work.event_count > capacity.events_per_run { return :failed(:too_many_events) }
    if work.chunks.is_empty() { continue }

    saved = seat.take_step(() => database.change(rules.no_caller(), (state, _) => {
      save_chunks(edit state, id, work, saved, capacity)
    })) catch Stop(stop) {
      return stop.ending
    }
  }

  seat.take_step(() => {
    deaths = (copy work.detector).finish()
    Ending.finished(Outcome.of(work.simulation.cluster), Detections { deaths })
  })
}

spec fn is_cancelled(state: State, id: RunId) -> Bool {
  state.run(id.team, id.run)?.progress == :cancelled
}

// Returns none if the run has been deleted or cancelled.
fn wanted_run(state: State, id: RunId) -> Run? {
  viewer = access.viewer_for_job(id.team)
  run = viewer.open(try state.runs.get(viewer.key(id.run)))
  if run.progress is :cancelled { none } else { run }
}

// Changes nothing, and returns none, if the run has been deleted or cancelled.
fn update_run(edit state: State, id: RunId, change: fn(edit Run)) -> Run? {
  viewer = access.viewer_for_job(id.team)
  var run = try wanted_run(state, id)
  change(edit run)
  state.runs.put(viewer.key(id.run), viewer.seal(run))
  run
}

fn begin(edit state: State, id: RunId) -> Scenario? {
  claim if is_cancelled(old state, id) {
    succeeds and result is none and identical(state, old state)
  }

  viewer = access.viewer_for_job(id.team)
  run = try update_run(edit state, id, run => run.progress = :running)
  run.order.scenario(viewer.open(state.scripts.get(viewer.key(run.order.script_id(id.run)))))
}

// How much of its log this try has saved.
data Saved { chunks: Size = 0, bytes: Size = 0 }

data Stop { ending: Ending }

// Fails with a Stop, which undoes the change, if the run can't go on.
fn save_chunks(
  edit state: State,
  id: RunId,
  work: Work,
  saved: Saved,
  capacity: Capacity,
) -> Saved {
  claim if is_cancelled(old state, id) { fails and identical(state, old state) }

  viewer = access.viewer_for_job(id.team)
  bytes = saved.bytes + work.chunks.sum(packed => packed.size)
  _ = update_run(edit state, id, run => {
    run.event_count = work.event_count - work.unpacked.size
    run.log_bytes = bytes
  }) else fail Stop { ending: :unwanted }

  if state.runs.sum_by(it => it.log_bytes, id.team) > capacity.log_bytes_per_team {
    fail Stop { ending: :failed(:over_quota) }
  }

  for at, packed in work.chunks {
    state.logs.put((id.team, id.run, saved.chunks + at), viewer.seal(Chunk { packed }))
  }

  Saved { chunks: saved.chunks + work.chunks.size, bytes }
}

fn save_ending(edit state: State, edit tx: Tx, id: RunId, ending: Ending) {
  claim if is_cancelled(old state, id) { identical(state, old state) }

  viewer = access.viewer_for_job(id.team)
  match ending {
    :unwanted => {}
    :failed(failure) => {
      _ = update_run(edit state, id, run => run = Run {
        order: run.order,
        progress: :failed(failure),
      })

      Purges {}.add(edit tx, id.team, id)
    }
    :finished(outcome, detections) => {
      _ = update_run(edit state, id, run => run.progress = :finished(outcome.counts())) else return
      state.outcomes.insert(viewer.key(id.run), viewer.seal(outcome))
      save_detections(edit state, viewer, id.run, detections)
    }
  }
}

fn save_detections(edit state: State, viewer: Viewer, id: Str, detections: Detections) {
  if detections.deaths.is_empty() { return }
  state.detections.insert(viewer.key(id), viewer.seal(detections))
}

fn purge(edit state: State, edit tx: Tx, id: RunId, _answer: ()) {
  tx.allow_when_full()
  removed = state.logs.remove_range(:under((id.team, id.run)), limit: chunks_per_purge)
  if removed.size == chunks_per_purge { Purges {}.add(edit tx, id.team, id) }
}
