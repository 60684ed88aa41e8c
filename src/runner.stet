// Takes each submitted run through the workers' turns, and saves its log and its report.
//
// The workers' queue is in memory, so a run also has a saved job. After a restart the job begins
// again from the seed, and writes the same log over the part that it had saved.
import json { Json }
import tasks
import server/http
import server/jobs
import server/rules
import server/saved_state { Tx }
import ./access
import ./gossip/outcome { Outcome }
import ./gossip/scenario { Scenario }
import ./state { Chunk, database, Failure, Key, Run, State }
import ./workers { events_per_chunk, Work }

pub data Capacity { workers: Int }

// Each run in progress keeps its simulation in memory, which is up to about 10 MB.
const max_runs_in_progress = 128

// A simulation that fails this often has met a bug, and not a passing shortage.
const max_tries = 3

data RunId { team: Text, run: Text }
RunId is Json { is_saved = true }

data Simulations {}

Simulations is jobs.Queue {
  name = "simulations"
  Value = RunId
}

// Call this in the change that adds the run.
pub fn enqueue(edit tx: Tx, key: Key) {
  (team, run) = key
  Simulations {}.add(edit tx, team, RunId { team, run })
}

pub fn start(edit router: http.Router<Text>, capacity: Capacity) {
  options = jobs.Options {
    give_up: :not_ever,
    max_concurrent: max_runs_in_progress,
    max_concurrent_per_owner: capacity.workers,
    try_timeout: forever,
    limits: tasks.Limits { cpu: :per_slice(10s) },
  }

  router.background(() => workers.serve(capacity.workers))
  router.background(() => Simulations {}.run(database, :exact, simulate_run, save_ending, options))
}

type Ending = finished(Outcome) | failed(Failure) | deleted

fn simulate_run(job: jobs.Job<RunId>) -> Ending {
  id = job.value
  scenario =
    database.change(rules.no_caller(), (state, _) => begin(edit state, id)) else return :deleted

  var work = Frozen.of(Work(scenario)), chunks_saved = 0
  while not work.simulation.is_over() {
    work = workers.take_turn(id.team, work) catch e {
      if tasks.is_canceled() or job.earlier_tries + 1 < max_tries { fail e }
      Log.line("run {id.run} has failed for good: {e}")
      return :failed(:internal_error)
    }

    if work.chunks.is_empty() { continue }
    is_saved = database.change(rules.no_caller(), (state, _) => {
      save_chunks(edit state, id, work, chunks_saved)
    })

    if not is_saved { return :deleted }
    chunks_saved += work.chunks.size
  }

  :finished(Outcome.of(work.simulation.cluster))
}

// Returns none if the run has been deleted.
fn update_run(edit state: State, id: RunId, change: fn(edit Run)) -> Run? {
  viewer = access.viewer_for_job(id.team)
  var run = viewer.open(try state.runs.get(viewer.key(id.run)))
  change(edit run)
  state.runs.put(viewer.key(id.run), viewer.seal(run))
  run
}

fn begin(edit state: State, id: RunId) -> Scenario? {
  viewer = access.viewer_for_job(id.team)
  run = try update_run(edit state, id, run => run.progress = :running)
  run.order.scenario(viewer.open(state.scripts.get(viewer.key(id.run))))
}

// Returns false if the run has been deleted.
fn save_chunks(edit state: State, id: RunId, work: Work, first_position: Int) -> Bool {
  viewer = access.viewer_for_job(id.team)
  _ = update_run(edit state, id, run => run.event_count = work.event_count) else return false
  for at, packed in work.chunks {
    state.logs.put((id.team, id.run, first_position + at), viewer.seal(Chunk { packed }))
  }

  true
}

fn save_ending(edit state: State, edit _tx: Tx, id: RunId, ending: Ending) {
  viewer = access.viewer_for_job(id.team)
  match ending {
    :deleted => {}
    :failed(failure) => _ = update_run(edit state, id, run => run.progress = :failed(failure))
    :finished(outcome) => {
      _ = update_run(edit state, id, run => run.progress = :finished(outcome.counts())) else return
      state.outcomes.insert(viewer.key(id.run), viewer.seal(outcome))
    }
  }
}
