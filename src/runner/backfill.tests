import server/saved_state_disk
import server/scenarios { Reply, TestClient, becomes_true }
import ../clients {
  create_team, long_run, plain_detection, plain_run, ranking_of, sign_up, small_run, submit_run,
  submit_sweep, wait_for_status,
}
import ../main
import ../servers { StandIn }

// Leaves the job of a backfill that had got past the newest run, before going back dropped its
// times.
fn leave_bookmarks() {
  with saved_state.Store = saved_state_disk.open(database) {
    database.upkeep().run(() => database.change(rules.no_caller(), (state, tx) => {
      for (team, newest) in state.runs.all().reversed().limit(1).keys() {
        Measurements {}.add(edit tx, team, Bookmark { team, before: newest })
      }
    }))
  }
}

fn either_release() -> u8 {
  if not Env.args().is_empty() {
    leave_bookmarks() catch e { panic("the store can't be changed: {e}") }
    return 0
  }

  if Env.get("RELEASE") == "new" {
    main.main()
  } else {
    servers.serve(StandIn { measures_deaths: false })
  }
}

fn upgrade() {
  scenarios.kill()
  scenarios.start(["RELEASE=new"])
}

// Nothing is measured until the scene sets another state for the disk.
fn upgrade_with_full_disk() {
  scenarios.set_disk_fault(:full)
  upgrade()
}

fn is_not_measured(reply: Reply) -> Bool {
  reply.status() == 409 and reply.contains("not_measured")
}

fn wait_until_measured(client: TestClient, path: Str) -> ignorable Text {
  expect becomes_true(5m, () => not is_not_measured(client.get(path)))
  expect client.get(path).status() == 200
  client.get(path).body
}

test "old runs get the times of new ones, in every team, and keep their reports and logs"
    with scenarios {
  set_time_limit(5m)
  crashes = `"faults": [{"type":"crash","node":1,"at_ms":0},{"type":"crash","node":2,"at_ms":290000}], "seed"`
  bodies: List<Text> = [plain_run, long_run.replace(`"seed"`, crashes), small_run]
  scenarios.run(either_release, () => {
    ann = sign_up("ann")
    (red, blue) = (create_team(ann, "red"), create_team(ann, "blue"))
    olds = bodies.map(body => submit_run(ann, red, body)) + [submit_run(ann, blue, plain_run)]
    calm = submit_run(ann, red, plain_run.cut_text(`"faults"`).0 + `"faults": []}`)
    for run in olds + [calm] { wait_for_status(ann, run) }
    expect olds.all(run => is_not_measured(ann.get("{run}/detection")))
    expect ann.get("{calm}/detection").body == `{"deaths":[]}`
    expect ann.get(olds[1]).int_at("event_count") > 2 * events_per_chunk

    kept = olds.flat_map(run => [copy run, "{run}/report", "{run}/events"])
    before = kept.map(path => ann.get(path).body)
    upgrade()
    for at, body in bodies {
      new = submit_run(ann, red, body)
      wait_for_status(ann, new)
      expect wait_until_measured(ann, "{olds[at]}/detection") == ann.get("{new}/detection").body
    }

    expect wait_until_measured(ann, "{olds[3]}/detection") == plain_detection
    expect kept.map(path => ann.get(path).body) == before
  })
}

test "whatever fails after the upgrade, every old run is measured" with scenarios {
  set_time_limit(5m)
  scenarios.run(either_release, () => {
    ann = sign_up("ann")
    team = create_team(ann, "red")
    olds = List.filled_by(2, _ => submit_run(ann, team, plain_run))
    for run in olds { wait_for_status(ann, run) }

    upgrade_with_full_disk()
    expect is_not_measured(ann.get("{olds[0]}/detection"))
    scenarios.set_disk_fault(:ok)
    simulate(() => scenarios.wait(10s))
    for run in olds {
      expect wait_until_measured(ann, "{run}/detection") == plain_detection
    }
  })
}

test "old runs are measured though an earlier upgrade's job has passed them" with scenarios {
  scenarios.run(either_release, () => {
    ann = sign_up("ann")
    team = create_team(ann, "red")
    olds = List.filled_by(4, _ => submit_run(ann, team, plain_run))
    for run in olds { wait_for_status(ann, run) }
    scenarios.kill()
    expect scenarios.run_command("bookmark").exit_code == 0

    scenarios.start(["RELEASE=new"])
    for run in olds {
      expect wait_until_measured(ann, "{run}/detection") == plain_detection
    }
  })
}

test "deleting an old run at any step of measuring it holds up no other" with scenarios {
  delay = each(0s, 1500ms, 2500ms, 3500ms)
  scenarios.run(either_release, () => {
    ann = sign_up("ann")
    team = create_team(ann, "red")
    olds = List.filled_by(3, _ => submit_run(ann, team, plain_run))
    for run in olds { wait_for_status(ann, run) }

    upgrade_with_full_disk()
    scenarios.set_disk_fault(:slow(1s))
    scenarios.wait(delay)
    expect tasks.map(olds[1..], run => ann.delete(run).status()) == [204, 204]
    expect wait_until_measured(ann, "{olds[0]}/detection") == plain_detection
  })
}

test "an old sweep has no detection figures and no ranking until all of its runs are measured"
    with scenarios {
  scenarios.run(either_release, () => {
    ann = sign_up("ann")
    team = create_team(ann, "red")
    sweep = submit_sweep(ann, team, clients.timeout_sweep)
    wait_for_status(ann, sweep)

    chosen = "sweep={clients.id_of(sweep)}"
    (compared, sheet) = ("{team}/comparison?{chosen}", "{team}/comparison.csv?{chosen}")
    expect ann.get(compared)
      .json_at("sweeps.0.totals")
      .ends_with(`"undetected_deaths":null,"median_detection_ms":null,"max_detection_ms":null}`)
    expect ann.get(sheet).body.lines()[3] == "20,1000,3,5000,3,0,3,0,0,0,0,0,0,3,0,0,,,"

    ranked = "{team}/ranking?{chosen}&deadline_ms=7690"
    expect is_not_measured(ann.get(ranked))
    expect ann.get("{ranked}&sweep=other").status() == 404

    // On a slow disk, this sees the totals while only some of the runs are measured.
    upgrade_with_full_disk()
    scenarios.set_disk_fault(:slow(1s))
    expect becomes_true(
      5m,
      () => ann.get(compared).json_at("rows.7.cells.0.undetected_deaths") == "3",
    )
    expect ann.get(compared).json_at("sweeps.0.totals.undetected_deaths") == "null"
    expect is_not_measured(ann.get(ranked))
    expect becomes_true(
      5m,
      () => ann.get(compared).json_at("sweeps.0.totals.undetected_deaths") == "6",
    )
    expect ann.get(sheet).body.lines()[3].ends_with(",0,7670,7690")

    scenarios.set_disk_fault(:ok)
    expect ann.get(ranked).int_at("best.suspicion_timeout_ms") == 5000
    new = submit_sweep(ann, team, clients.timeout_sweep)
    wait_for_status(ann, new)
    for deadline_ms in [7690, 7689, 3000] {
      was = ranking_of(ann, team, [sweep], deadline_ms)
      now = ranking_of(ann, team, [new], deadline_ms)
      expect was.json_at("best") == now.json_at("best")
      for at in 0..4 {
        for part in ["setting", "totals", "late_deaths", "verdict"] {
          expect was.json_at("items.{at}.{part}") == now.json_at("items.{at}.{part}")
        }
      }
    }
  })
}

test "the next run to measure is the team's newest before the bookmark that has deaths but no times" {
  var state = State {}
  parameters = Parameters {
    cluster_size: 2,
    probe_interval_ms: 50,
    fanout: 1,
    suspicion_timeout_ms: 50,
    indirect_probes: 0,
  }

  order = Order {
    name: none,
    sweep: none,
    parameters,
    seed: 1,
    duration_ms: 1,
    submitted_at: Moment.epoch(),
    submitted_by: "ann",
  }

  (red, blue) = (access.viewer_for_job("red"), access.viewer_for_job("blue"))
  state.runs.put(
    blue.key("z"),
    blue.seal(Run { order, progress: :finished(outcome.Counts { real_deaths: 1 }) }),
  )
  for (id, real_deaths) in [("a", 1), ("b", 0), ("c", 1), ("d", 1), ("e", 1)] {
    state.runs.put(
      red.key(id),
      red.seal(Run { order, progress: :finished(outcome.Counts { real_deaths }) }),
    )
  }

  state.detections.put(red.key("c"), red.seal(Detections { deaths: [] }))
  expect next_unmeasured(state, red, none)?.0 == "e"
  expect next_unmeasured(state, red, "e")?.0 == "d"
  expect next_unmeasured(state, red, "d")?.0 == "a"
  expect next_unmeasured(state, red, "a") is none
}
