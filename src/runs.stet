// Submitting a run, and seeing how it's doing.
import error
import json { Json }
import server/http { Accepted, Reply, Request, Response, SignedIn }
import server/verbs { Verbs }
import ./access { Viewer }
import ./gossip/outcome { Counts }
import ./gossip/scenario { LengthMs, Parameters, Script }
import ./paging { Page, Wanted }
import ./runner
import ./state { State, database, Failure, Name, no_sweep, Order, Run, StoredScript }

pub fn add_routes(edit router: http.Router<Text>) {
  router.write("POST /teams/:team/runs", submit)
  router.read("GET /teams/:team/runs", list)
  router.read("GET /teams/:team/runs/:id", show)
  router.write("DELETE /teams/:team/runs/:id", delete)
}

pub type Status = queued | running | finished | failed | cancelled

// Lists leave out `faults`. `event_count` is how much of the log has been saved.
pub data RunReply is Json {
  id: Text,
  name: Text?,
  sweep: Text?,
  parameters: Parameters,
  seed: Int,
  duration_ms: Int,
  faults: Script? = none,
  submitted_at: Moment,
  submitted_by: Text,
  status: Status,
  event_count: Int,
  counts: Counts? = none,
  failure: Failure? = none,
}

pub fn RunReply.of(id: Str, run: Run) -> RunReply {
  claim if run.progress is :finished(counts) {
    result.status is :finished and result.counts == counts
  } else {
    result.status is not :finished and result.counts is none
  }

  Order { name, sweep, parameters, seed, duration_ms, submitted_at, submitted_by } = run.order
  queued = RunReply {
    id,
    name,
    sweep,
    parameters,
    seed,
    duration_ms,
    submitted_at,
    submitted_by,
    status: :queued,
    event_count: run.event_count,
  }

  match run.progress {
    :queued => queued
    :running => RunReply { ..queued, status: :running }
    :finished(counts) => RunReply { ..queued, status: :finished, counts }
    :failed(failure) => RunReply { ..queued, status: :failed, failure }
    :cancelled => RunReply { ..queued, status: :cancelled }
  }
}

// Fails with 400 if one of the faults has a `Flaw`.
pub fn check_script(faults: Script, parameters: Parameters, duration_ms: LengthMs) {
  (at, flaw) = scenario.first_flaw(faults, parameters.cluster_size, duration_ms) else return
  fail error.bad_request(
    match flaw {
      :unknown_node => "faults[{at}] names a node that isn't in the cluster"
      :link_to_itself => "faults[{at}] is a link from a node to itself"
      :ends_before_it_begins => "faults[{at}] has to end after it begins"
      :begins_after_the_run => "faults[{at}] has to begin before the run ends"
    },
    "bad_fault",
  )
}

data NewRun is Json {
  name: Name?,
  parameters: Parameters,
  seed: Int,
  duration_ms: LengthMs,
  faults: Script = [],
}

fn submit(caller: SignedIn<Text>, request: Request, team: Str, new: NewRun) -> Response {
  access.write(caller, request, team, :submit, (state, tx, viewer) => {
    NewRun { name, parameters, seed, duration_ms, faults } = new
    check_script(faults, parameters, duration_ms)

    id = tx.new_id()
    order = Order {
      name,
      sweep: none,
      parameters,
      seed,
      duration_ms,
      submitted_at: tx.now,
      submitted_by: tx.user_id,
    }

    state.scripts.insert(viewer.key(id), viewer.seal(StoredScript { faults }))
    run = runner.add(edit state, edit tx, viewer, id, order)
    Accepted(RunReply.of(id, run)).respond()
  })
}

// Lists the runs that aren't in a sweep, newest first.
fn list(caller: SignedIn<Text>, request: Request, team: Str, wanted: Wanted) -> Page<RunReply> {
  access.read(caller, request, team, :see_runs, (state, viewer) => {
    rows = state.runs.all_with_key(it => it.sweep, viewer.key(no_sweep)).reversed()
    Page.of(rows.page(wanted.cursor, wanted.limit, ((_, id), stored) => {
      RunReply.of(id, viewer.open(stored))
    }))
  })
}

pub fn describe(state: State, viewer: Viewer, id: Str) -> RunReply {
  run = viewer.open(state.runs.get(viewer.key(id)))
  script = viewer.open(state.scripts.get(viewer.key(run.order.script_id(id))))
  RunReply { ..RunReply.of(id, run), faults: script.faults }
}

fn show(caller: SignedIn<Text>, request: Request, team: Str, id: Str) -> RunReply {
  access.read(caller, request, team, :see_runs, (state, viewer) => describe(state, viewer, id))
}

fn delete(caller: SignedIn<Text>, request: Request, team: Str, id: Str) -> Response {
  access.write(caller, request, team, :cancel_or_delete, (state, tx, viewer) => {
    if viewer.open(state.runs.get(viewer.key(id))).order.sweep is not none {
      fail error.conflict("a sweep's runs are deleted with the sweep", "in_sweep")
    }

    runner.remove(edit state, edit tx, viewer, id)
    state.scripts.remove(viewer.key(id))
    http.empty(204)
  })
}
