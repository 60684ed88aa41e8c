// These tests break each rule in `State.rules` on purpose. The routes never do, so nothing else
// would notice if a rule were weakened or removed.
import ./gossip/cluster { NodeId }
import ./gossip/scenario { TimeMs }

fn team_of(creator: Str) -> Team {
  Team { name: "red", creator, roles: Map.of_pairs([(creator, :owner)]) }
}

fn set_role(edit state: State, member: Str, role: Role) {
  _ = state.teams.update("red", team => { team.roles[member] = role })
}

fn remove(edit state: State, member: Str) {
  _ = state.teams.update("red", team => { _ = team.roles.swap_remove(member) })
}

const parameters = Parameters {
  cluster_size: 2,
  probe_interval_ms: 1000,
  fanout: 1,
  suspicion_timeout_ms: 1000,
  indirect_probes: 0,
}

const queued = Run {
  order: Order {
    name: none,
    sweep: none,
    parameters,
    seed: 1,
    duration_ms: 1,
    submitted_at: Moment.epoch(),
    submitted_by: "ann",
  },
}

fn put_run(edit state: State, id: Str, run: Run = queued) {
  state.runs.put(("red", id), Private("red", run))
}

fn in_sweep(sweep: Text?, progress: Progress) -> Run {
  Run { order: Order { ..queued.order, sweep }, progress }
}

const one_false_death = Outcome {
  false_deaths: [outcome.FalseDeaths { node: 0, count: 1, while_paused: 0 }],
  real_deaths: [],
}

fn finish(edit state: State, id: Str, counts: Counts = Counts { false_deaths: 1 }) {
  put_run(edit state, id, Run { ..queued, progress: :finished(counts) })
  state.outcomes.put(("red", id), Private("red", one_false_death))
}

// Node 1 has crashed, and `timed` are the nodes that get detection times.
fn finish_with_death(edit state: State, id: Str, timed: [NodeId]) {
  death = outcome.RealDeath { node: 1, aware: 1, unaware: 0, is_missed: false }
  put_run(edit state, id, Run { ..queued, progress: :finished(Counts { real_deaths: 1 }) })
  state.outcomes.put(("red", id), Private("red", Outcome {
    false_deaths: [],
    real_deaths: [death],
  }))

  put_detections(edit state, id, timed)
}

fn put_chunk(edit state: State, id: Str, position: Int, owner: Str = "red") {
  state.logs.put(("red", id, position), Private(owner, Chunk { packed: [] }))
}

// Returns whether the rules let `user_id` make this edit, starting from a State in which Ann owns
// the team "red", and Bo and Cy are members. It has a run named for each status, and a chunk
// of each one's log. The runs "measured" and "unmeasured" have a real death. "s1" and "s2" are a
// sweep's two runs, which haven't ended.
fn is_allowed(user_id: Str, make_edit: fn(edit State)) -> Bool {
  var before = State {}
  before.teams.put("red", team_of("ann"))
  for member in ["bo", "cy"] { set_role(edit before, member, :member) }
  put_run(edit before, "queued")
  put_run(edit before, "running", Run { ..queued, progress: :running })
  put_run(edit before, "finished", Run { ..queued, progress: :finished(Counts {}) })
  before.outcomes.put(("red", "finished"), Private("red", Outcome {
    false_deaths: [],
    real_deaths: [],
  }))

  finish_with_death(edit before, "measured", [1])
  finish_with_death(edit before, "unmeasured", [1])
  before.detections.remove(("red", "unmeasured"))
  put_run(edit before, "failed", Run { ..queued, progress: :failed(:over_quota) })
  put_run(edit before, "cancelled", in_sweep("stopped", :cancelled))
  put_run(edit before, "s1", in_sweep("going", :running))
  put_run(edit before, "s2", in_sweep("going", :queued))
  for id in ["queued", "running", "finished", "failed", "cancelled"] {
    put_chunk(edit before, id, 0)
  }

  before.scripts.put(("red", "queued"), Private("red", StoredScript { faults: [] }))
  var after = copy before, tx = saved_state.fake_tx(user_id, Moment.epoch())
  make_edit(edit after)
  saved_state.run_rules(before, after, edit tx)
  tx.broken_rule is none
}

test "a team's creator is the member who made it" {
  expect is_allowed("bo", state => state.teams.put("blue", team_of("bo")))
  expect not is_allowed("bo", state => state.teams.put("blue", team_of("ann")))
}

test "a member creates at most 20 teams" {
  expect is_allowed("ann", state => for i in 1..20 { state.teams.put("{i}", team_of("ann")) })
  expect not is_allowed("ann", state => for i in 1..21 { state.teams.put("{i}", team_of("ann")) })
}

test "only an owner changes a team, though anyone may leave" {
  expect is_allowed("ann", state => set_role(edit state, "bo", :owner))
  expect is_allowed("bo", state => remove(edit state, "bo"))
  expect not is_allowed("bo", state => set_role(edit state, "bo", :owner))
  expect not is_allowed("bo", state => remove(edit state, "cy"))
  expect not is_allowed("di", state => set_role(edit state, "di", :member))
}

test "a team has an owner, and at most 1,000 members" {
  expect not is_allowed("ann", state => remove(edit state, "ann"))
  expect is_allowed("ann", state => for i in 3..1000 { set_role(edit state, "{i}", :member) })
  expect not is_allowed("ann", state => for i in 3..1001 { set_role(edit state, "{i}", :member) })
}

test "only a team adds or removes its runs" {
  expect is_allowed("bo", state => put_run(edit state, "new"))
  expect not is_allowed(each("di", "key:unknown", ""), state => put_run(edit state, "new"))
  expect not is_allowed(
    each("di", "key:unknown", ""),
    state => state.runs.remove(("red", "queued")),
  )
  expect not is_allowed("bo", state => state.runs.put(("red", "new"), Private("blue", queued)))
}

test "a fault script or a report never changes" {
  script = Private("red", StoredScript { faults: [:crash(scenario.Crash { node: 0, at_ms: 0 })] })
  expect is_allowed("ann", state => state.scripts.put(("red", "new"), script))
  expect not is_allowed("ann", state => state.scripts.put(("red", "queued"), script))

  // This one has the same counts as the report that it would replace.
  no_deaths = outcome.FalseDeaths { node: 0, count: 0, while_paused: 0 }
  report = Private("red", Outcome { false_deaths: [no_deaths], real_deaths: [] })
  expect is_allowed("", state => finish(edit state, "running"))
  expect not is_allowed("", state => state.outcomes.put(("red", "finished"), report))
}

test "a fault script goes only with its run or its sweep" {
  expect not is_allowed("ann", state => state.scripts.remove(("red", "queued")))
  expect is_allowed("ann", state => {
    state.runs.remove(("red", "queued"))
    state.scripts.remove(("red", "queued"))
  })
}

test "a run has a report once it's finished, and shows its counts" {
  finished = Run { ..queued, progress: :finished(Counts {}) }
  report = Private("red", one_false_death)
  miscounted = Counts { false_deaths: 1, false_deaths_while_paused: 1 }
  expect not is_allowed("", state => finish(edit state, "running", miscounted))
  expect not is_allowed("", state => put_run(edit state, "running", finished))
  expect not is_allowed("", state => state.outcomes.put(("red", "running"), report))
  expect not is_allowed("ann", state => state.outcomes.remove(("red", "finished")))
  expect not is_allowed("ann", state => state.runs.remove(("red", "finished")))
  expect is_allowed("ann", state => {
    state.runs.remove(("red", "finished"))
    state.outcomes.remove(("red", "finished"))
  })
}

fn put_detections(
  edit state: State,
  id: Str,
  nodes: [NodeId],
  crashed_at_ms: TimeMs = 0,
  owner: Str = "red",
) {
  deaths = nodes.map(node => Detection { node, crashed_at_ms })
  state.detections.put(("red", id), Private(owner, Detections { deaths }))
}

test "detection times are for every real death in a report, and are fixed until it goes" {
  id = each("queued", "running", "finished", "unmeasured", "failed", "cancelled", "deleted")
  expect is_allowed("", state => put_detections(edit state, id, [1])) == (id == "unmeasured")
  expect not is_allowed("", state => put_detections(edit state, id, []))
  expect not is_allowed("", state => put_detections(edit state, id, [1], owner: "blue"))
  expect not is_allowed("", state => put_detections(edit state, "measured", [1], crashed_at_ms: 5))
  expect not is_allowed("", state => state.detections.remove(("red", "measured")))

  removes_times = each(true, false)
  expect removes_times == is_allowed("ann", state => {
    state.runs.remove(("red", "measured"))
    state.outcomes.remove(("red", "measured"))
    if removes_times { state.detections.remove(("red", "measured")) }
  })

  expect is_allowed("", state => finish_with_death(edit state, "running", [1]))
  expect not is_allowed("", state => finish_with_death(edit state, "running", [0]))
  expect not is_allowed("", state => finish_with_death(edit state, "running", []))
}

test "a log is written while its run is running, and stays unless that fails, is cancelled or goes" {
  id = each("queued", "running", "finished", "failed", "cancelled")
  expect is_allowed("", state => put_chunk(edit state, id, 1)) == (id == "running")
  expect is_allowed("", state => state.logs.remove(("red", id, 0)))
    == (id is "failed" | "cancelled")
  expect not is_allowed("", state => put_chunk(edit state, id, 1, owner: "blue"))
  expect not is_allowed("", state => put_chunk(edit state, "deleted", 0))
  expect is_allowed("ann", state => {
    state.runs.remove(("red", id))
    state.outcomes.remove(("red", id))
    state.logs.remove(("red", id, 0))
  })
}

test "a team keeps at most 50,000 runs" {
  total = each(50_000, 50_001)
  expect is_allowed("ann", state => for i in 9..total { put_run(edit state, "{i}") })
    == (total == 50_000)
}

test "a run only moves forward, and is fixed once it has ended" {
  failed = Run { ..queued, progress: :failed(:internal_error) }
  reseeded = Run { order: Order { ..queued.order, seed: 2 } }
  longer = Run { ..queued, progress: :finished(Counts {}), event_count: 1 }
  expect is_allowed("", state => finish(edit state, "running"))
  expect not is_allowed("", state => finish(edit state, "finished"))
  expect not is_allowed("", state => put_run(edit state, "finished", longer))
  expect not is_allowed("", state => put_run(edit state, "failed", failed))
  expect not is_allowed("", state => put_run(edit state, "running", queued))
  expect not is_allowed("ann", state => put_run(edit state, "queued", reseeded))
}

test "a cancelled run never starts, finishes or fails" {
  progress =
    each(Progress.queued, :running, :finished(Counts { false_deaths: 1 }), :failed(:over_quota))
  id = each("s1", "cancelled")
  sweep = if id == "s1" { "going" } else { "stopped" }
  expect (id == "s1" and progress is not :queued) == is_allowed("", state => {
    put_run(edit state, id, in_sweep(sweep, progress))
    if progress is :finished(_) {
      state.outcomes.put(("red", id), Private("red", one_false_death))
    }
  })
}

fn put_runs(edit state: State, ids: [Str], run: Run) {
  for id in ids { put_run(edit state, id, run) }
}

test "only a member cancels a run, with the rest of its sweep, and it then counts no log" {
  cancelled = in_sweep("going", :cancelled)
  user = each("bo", "di", "")
  expect is_allowed(user, state => put_runs(edit state, ["s1", "s2"], cancelled)) == (user == "bo")
  for id in ["s1", "s2"] {
    expect not is_allowed(user, state => put_run(edit state, id, cancelled))
  }

  for with_log in [Run { ..cancelled, event_count: 1 }, Run { ..cancelled, log_bytes: 1 }] {
    expect not is_allowed(user, state => put_runs(edit state, ["s1", "s2"], with_log))
  }

  single = in_sweep(none, :cancelled)
  expect not is_allowed(user, state => put_runs(edit state, ["queued", "running"], single))
}

fn put_sweep(edit state: State, id: Str) {
  grid = Grid {
    cluster_size: [2],
    probe_interval_ms: [1000],
    fanout: [1],
    suspicion_timeout_ms: [1000],
    indirect_probes: [0],
  }

  sweep = Sweep {
    name: none,
    grid,
    seeds: [1],
    duration_ms: 1,
    submitted_at: Moment.epoch(),
    submitted_by: "ann",
  }

  state.sweeps.put(("red", id), Private("red", sweep))
}

test "only a team adds or removes its sweeps, along with their runs" {
  user = each("bo", "di")
  expect (user == "bo") == is_allowed(user, state => {
    put_sweep(edit state, "s")
    put_run(edit state, "new", Run { order: Order { ..queued.order, sweep: "s" } })
  })

  expect not is_allowed(user, state => put_sweep(edit state, "s"))
}
