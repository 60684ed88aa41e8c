import server/scenarios { becomes_true }
import ./census { row_counts, with_census }
import ./clients {
  create_team, long_run, sign_up, small_run, submit_run, wait_for_status, with_server, with_setting,
}

const small_counts =
  `{"false_deaths":1,"false_deaths_while_paused":1,"real_deaths":1,"missed_deaths":0}`

test "a submitted run is queued, and then finishes with its counts" with scenarios {
  with_server(() => {
    ann = sign_up("ann")
    team = create_team(ann, "red")
    reply = ann.post("{team}/runs", small_run)
    expect reply.status() == 202 and reply.text_at("status") == "queued"

    run = "{team}/runs/{reply.text_at("id")}"
    wait_for_status(ann, run)
    expect ann.get(run).json_at("counts") == small_counts
  })
}

// This runs many times, each with a crash, a power loss or a disk fault at a different step.
test "whatever fails, an accepted run finishes, and a retry doesn't add another" with scenarios {
  set_time_limit(5m)
  with_server(() => {
    ann = sign_up("ann")
    team = create_team(ann, "red")
    rig = ann.with_header("idempotency-key", "k")
    first = simulate(() => {
      reply = rig.post("{team}/runs", small_run)
      scenarios.wait(1s)
      reply
    })

    run = submit_run(rig, team)
    if first.end is :status(202) { expect run.ends_with(first.text_at("id")) }
    wait_for_status(ann, run)
    expect ann.get(run).json_at("counts") == small_counts
    expect ann.get("{team}/runs").int_at("items.size") == 1
  })
}

test "deleting a run removes all of it, even while it's being simulated" with scenarios {
  set_time_limit(5m)
  with_census(() => {
    ann = sign_up("ann")
    team = create_team(ann, "red")
    finished = submit_run(ann, team)
    wait_for_status(ann, finished)
    expect row_counts() == "runs=1 scripts=1 outcomes=1 detections=1 logs=1"
    expect ann.delete(finished).status() == 204
    expect ann.get(finished).status() == 404 and ann.delete(finished).status() == 404

    scenarios.set_disk_fault(:slow(1s))
    running = submit_run(ann, team, long_run.replace("300000", "86400000"))
    expect becomes_true(1m, () => ann.get(running).int_at("event_count") > 0)
    expect ann.delete(running).status() == 204
    scenarios.set_disk_fault(:ok)
    scenarios.wait(1m)
    expect row_counts() == ""
  })
}

test "a run with too many events fails, and keeps no part of its log" with scenarios {
  set_time_limit(5m)
  with_census(["MAX_RUN_EVENTS=20000"], () => {
    ann = sign_up("ann")
    run = submit_run(ann, create_team(ann, "red"), long_run.replace("300000", "86400000"))
    wait_for_status(ann, run, "failed")
    expect ann.get(run).text_at("failure") == "too_many_events"
    expect ann.get("{run}/events").status() == 409
    refusal = ann.get("{run}/detection")
    expect refusal.status() == 409 and refusal.contains("run_failed")
    scenarios.wait(1m)
    expect row_counts() == "runs=1 scripts=1"
  })
}

test "a team whose logs fill its quota can run again once it deletes some" with scenarios {
  with_setting("MAX_TEAM_LOG_BYTES=300", () => {
    (ann, bo) = (sign_up("ann"), sign_up("bo"))
    team = create_team(ann, "red")
    first = submit_run(ann, team)
    wait_for_status(ann, first)

    second = submit_run(ann, team)
    wait_for_status(ann, second, "failed")
    expect ann.get(second).text_at("failure") == "over_quota"
    wait_for_status(bo, submit_run(bo, create_team(bo, "blue")))

    expect ann.delete(first).status() == 204
    wait_for_status(ann, submit_run(ann, team))
  })
}

test "a purge that leaves some of a log behind is followed by another" {
  var state = State {}, tx = saved_state.fake_tx("", Moment.epoch())
  chunk = access.viewer_for_job("red").seal(Chunk { packed: [] })
  for position in 0..150 { state.logs.put(("red", "a", position), chunk) }
  state.logs.put(("red", "ab", 0), chunk)

  for left in [51, 1] {
    purge(edit state, edit tx, RunId { team: "red", run: "a" }, ())
    expect state.logs.size() == left and Purges {}.count_for(tx, "red") == 1
  }
}

test "a run that's deleted at any step of its job leaves nothing behind" with scenarios {
  set_time_limit(5m)
  brief = """
    \{"seed": 1, "duration_ms": 1, "faults": [\{"type": "crash", "node": 0, "at_ms": 0}],
     "parameters": \{"cluster_size": 2, "probe_interval_ms": 50, "fanout": 1,
                    "suspicion_timeout_ms": 50, "indirect_probes": 0}}
    """

  with_census(() => {
    ann = sign_up("ann")
    team = create_team(ann, "red")

    // Each of the job's three changes takes a second, so these fall before and after each of them.
    scenarios.set_disk_fault(:slow(1s))
    for delay in [0s, 500ms, 1500ms, 2500ms, 3500ms] {
      run = submit_run(ann, team, brief)
      scenarios.wait(delay)
      expect ann.delete(run).status() == 204
      scenarios.wait(20s)
    }

    scenarios.set_disk_fault(:ok)
    expect row_counts() == ""
  })
}

fn save_unmeasured(edit state: State, edit tx: Tx, id: RunId, ending: Ending) {
  save_ending(edit state, edit tx, id, ending)
  state.detections.remove((id.team, id.run))
}

// Finishes runs as the release before detection times did, and never measures them. Beside today's
// routes, it also shows what they answer until a run is measured. It's for backfill.tests, but is
// here because servers.tests can't import a part.
pub fn start_without_measuring(edit router: http.Router<Text>, capacity: Capacity) {
  router.background(() => simulate_runs(capacity, save_unmeasured))
}
