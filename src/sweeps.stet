// Sweeps, each of which runs one fault script over a grid of parameters and seeds.
import json { Json }
import server/http { Accepted, Reply, Request, Response, SignedIn }
import server/verbs { Verbs }
import ./access { Viewer }
import ./gossip/scenario { LengthMs, Script }
import ./grid { Grid }
import ./paging { Page, Wanted }
import ./runner
import ./runs { RunReply, Status }
import ./state { database, Name, Order, Run, State, StoredScript, Sweep }

pub fn add_routes(edit router: http.Router<Text>) {
  router.write("POST /teams/:team/sweeps", submit)
  router.read("GET /teams/:team/sweeps", list)
  router.read("GET /teams/:team/sweeps/:id", show)
  router.read("GET /teams/:team/sweeps/:id/runs", list_runs)
  router.write("POST /teams/:team/sweeps/:id/cancel", cancel)
  router.write("DELETE /teams/:team/sweeps/:id", delete)
}

// Returns a sweep's runs and their ids, in the order of its grid.
pub fn runs_of(state: State, viewer: Viewer, id: Str) -> List<(Text, Run)> {
  rows = state.runs.all_with_key(it => it.sweep, viewer.key(id)).to_list()
  rows.map((((_, run_id), stored)) => (copy run_id, viewer.open(stored)))
}

pub data RunCounts {
  queued: Size = 0,
  running: Size = 0,
  finished: Size = 0,
  failed: Size = 0,
  cancelled: Size = 0,
}

pub fn RunCounts.add(edit self, run: Run) {
  match run.progress {
    :queued => @queued += 1
    :running => @running += 1
    :finished(_) => @finished += 1
    :failed(_) => @failed += 1
    :cancelled => @cancelled += 1
  }
}

// A sweep has finished once all of its runs have ended, even if some failed or were cancelled.
fn RunCounts.status(self) -> Status {
  if @queued + @running == 0 { return :finished }
  if @running + @finished + @failed == 0 { :queued } else { :running }
}

// Lists leave out `faults`.
data SweepReply is Json {
  id: Text,
  name: Text?,
  parameters: Grid,
  seeds: List<Int>,
  duration_ms: Int,
  faults: Script? = none,
  submitted_at: Moment,
  submitted_by: Text,
  status: Status,
  runs: RunCounts,
}

fn describe(state: State, viewer: Viewer, id: Str) -> SweepReply {
  Sweep { name, grid, seeds, duration_ms, submitted_at, submitted_by } =
    viewer.open(state.sweeps.get(viewer.key(id)))

  var counts = RunCounts {}
  for (_, run) in runs_of(state, viewer, id) { counts.add(run) }
  SweepReply {
    id,
    name,
    parameters: grid,
    seeds,
    duration_ms,
    submitted_at,
    submitted_by,
    status: counts.status(),
    runs: counts,
  }
}

data NewSweep is Json {
  name: Name?,
  parameters: Grid,
  seeds: List<Int>,
  duration_ms: LengthMs,
  faults: Script = [],
}

fn submit(caller: SignedIn<Text>, request: Request, team: Str, new: NewSweep) -> Response {
  access.write(caller, request, team, :submit, (state, tx, viewer) => {
    NewSweep { name, parameters: grid, seeds, duration_ms, faults } = new
    (id, submitted_at, submitted_by) = (tx.new_id(), tx.now, copy tx.user_id)
    for (parameters, seed) in grid.runs(seeds) {
      runs.check_script(faults, parameters, duration_ms)
      order = Order { name, sweep: id, parameters, seed, duration_ms, submitted_at, submitted_by }
      run_id = tx.new_id()
      runner.add(edit state, edit tx, viewer, run_id, order)
    }

    sweep = Sweep { name, grid, seeds, duration_ms, submitted_at, submitted_by }
    state.sweeps.insert(viewer.key(id), viewer.seal(sweep))
    state.scripts.insert(viewer.key(id), viewer.seal(StoredScript { faults }))
    Accepted(describe(state, viewer, id)).respond()
  })
}

fn list(caller: SignedIn<Text>, request: Request, team: Str, wanted: Wanted) -> Page<SweepReply> {
  access.read(caller, request, team, :see_runs, (state, viewer) => {
    rows = state.sweeps.all().under(viewer.team()).reversed()
    Page.of(rows.page(wanted.cursor, wanted.limit, ((_, id), _) => describe(state, viewer, id)))
  })
}

fn describe_with_faults(state: State, viewer: Viewer, id: Str) -> SweepReply {
  summary = describe(state, viewer, id)
  SweepReply { ..summary, faults: viewer.open(state.scripts.get(viewer.key(id))).faults }
}

fn show(caller: SignedIn<Text>, request: Request, team: Str, id: Str) -> SweepReply {
  access.read(
    caller,
    request,
    team,
    :see_runs,
    (state, viewer) => describe_with_faults(state, viewer, id),
  )
}

fn list_runs(
  caller: SignedIn<Text>,
  request: Request,
  team: Str,
  id: Str,
  wanted: Wanted,
) -> Page<RunReply> {
  access.read(caller, request, team, :see_runs, (state, viewer) => {
    _ = viewer.open(state.sweeps.get(viewer.key(id)))
    rows = state.runs.all_with_key(it => it.sweep, viewer.key(id))
    Page.of(rows.page(wanted.cursor, wanted.limit, ((_, run_id), stored) => {
      RunReply.of(run_id, viewer.open(stored))
    }))
  })
}

fn cancel(caller: SignedIn<Text>, request: Request, team: Str, id: Str) -> Response {
  access.write(caller, request, team, :cancel_or_delete, (state, tx, viewer) => {
    _ = viewer.open(state.sweeps.get(viewer.key(id)))
    for (run_id, _) in runs_of(state, viewer, id) {
      runner.cancel(edit state, edit tx, viewer, run_id)
    }

    Reply.respond(describe_with_faults(state, viewer, id))
  })
}

fn delete(caller: SignedIn<Text>, request: Request, team: Str, id: Str) -> Response {
  access.write(caller, request, team, :cancel_or_delete, (state, tx, viewer) => {
    _ = viewer.open(state.sweeps.get(viewer.key(id)))
    for (run_id, _) in runs_of(state, viewer, id) {
      runner.remove(edit state, edit tx, viewer, run_id)
    }

    state.sweeps.remove(viewer.key(id))
    state.scripts.remove(viewer.key(id))
    http.empty(204)
  })
}
