import server/scenarios { Reply }
import ./clients {
  create_team, id_of, sign_up, small_sweep, submit_sweep, timeout_sweep, wait_for_status,
  with_server, with_setting,
}

fn lines_of(reply: Reply) -> List<Text> {
  expect reply.header("content-type") == sheets.content_type
  reply.body.trim_prefix("\u{feff}").lines().map(line => copy line)
}

test "a sweep downloads with a row for each run" with scenarios {
  with_server(() => {
    ann = sign_up("ann")
    sweep = submit_sweep(ann, create_team(ann, "red"))
    wait_for_status(ann, sweep)

    lines = lines_of(ann.get("{sweep}/runs.csv"))
    expect lines.size == 5
    expect lines[0].ends_with(
      "status,false_deaths,false_deaths_while_paused,real_deaths,missed_deaths,run"
    )
    expect lines[1].starts_with("5,1000,2,4000,2,0,1,90000,finished,1,1,1,0,")
    expect lines[4].starts_with("5,1000,2,60000,2,0,2,90000,finished,0,0,1,1,")
  })
}

test "a comparison downloads side by side, blank where a sweep has no runs" with scenarios {
  with_server(() => {
    ann = sign_up("ann")
    team = create_team(ann, "red")
    first = submit_sweep(ann, team)
    second = submit_sweep(ann, team, small_sweep.replace("4000, ", "").replace("timeouts", "slow"))
    for sweep in [first, second] { wait_for_status(ann, sweep) }

    lines = lines_of(ann.get("{team}/comparison.csv?sweep={id_of(first)}&sweep={id_of(second)}"))
    expect lines[0].contains(
      "1. timeouts: missed_death_rate,1. timeouts: undetected_deaths,1. timeouts: median_detection_ms,1. timeouts: max_detection_ms,2. slow: finished_runs"
    )
    expect lines[1..] == [
      "5,1000,2,4000,2,0,2,0,0,0,2,2,{7200.0 / 790.0},2,0,0,0,5106,6699,,,,,,,,,,,,,",
      "5,1000,2,60000,2,0,2,0,0,0,0,0,0,2,2,1,2,,,2,0,0,0,0,0,0,2,2,1,2,,",
    ]
  })
}

const loss_sweep = """
  \{"name": "loss", "seeds": [1, 2, 3], "duration_ms": 600000,
   "parameters": \{"cluster_size": [20], "probe_interval_ms": [1000], "fanout": [3],
                  "suspicion_timeout_ms": [5000], "indirect_probes": [3], "loss_rate": [0, 0.4]},
   "faults": [\{"type": "crash", "node": 9, "at_ms": 300000}]}
  """

test "a row whose runs all failed says so, and has no counts of deaths" with scenarios {
  with_setting("MAX_RUN_EVENTS=1000", () => {
    ann = sign_up("ann")
    team = create_team(ann, "red")
    sweep = submit_sweep(ann, team, loss_sweep)
    wait_for_status(ann, sweep)

    lines = lines_of(ann.get("{team}/comparison.csv?sweep={id_of(sweep)}"))
    expect lines[1..] == [
      "20,1000,3,5000,3,0,3,0,0,0,0,0,0,3,0,0,0,7684,8689", "20,1000,3,5000,3,0.4,0,3,0,0,,,,,,,,,",
    ]
    expect lines[0].contains(
      "loss_rate,1. loss: finished_runs,1. loss: failed_runs,1. loss: pending_runs,1. loss: cancelled_runs,1. loss: false_deaths,"
    )
  })
}

test "a row whose runs haven't ended says so, and has no counts of deaths" with scenarios {
  with_server(() => {
    ann = sign_up("ann")
    team = create_team(ann, "red")
    other = submit_sweep(ann, team, small_sweep.replace(", 60000]", "]"))
    wait_for_status(ann, other)

    // A slow disk keeps the runs from ending before the download.
    scenarios.set_disk_fault(:slow(1s))
    sweep = submit_sweep(ann, team, loss_sweep.replace("[0, 0.4]", "[0]"))
    alone = "{team}/comparison.csv?sweep={id_of(sweep)}"
    expect lines_of(ann.get(alone))[1..] == ["20,1000,3,5000,3,0,0,0,3,0,,,,,,,,,"]
    expect lines_of(ann.get("{alone}&sweep={id_of(other)}"))[1..] == [
      "5,1000,2,4000,2,0,,,,,,,,,,,,,,2,0,0,0,2,2,{7200.0 / 790.0},2,0,0,0,5106,6699",
      "20,1000,3,5000,3,0,0,0,3,0,,,,,,,,,,,,,,,,,,,,,,",
    ]
  })
}

test "a row ends with its undetected deaths and its median and longest detection" with scenarios {
  with_server(() => {
    ann = sign_up("ann")
    team = create_team(ann, "red")
    sweep = submit_sweep(ann, team, timeout_sweep)
    wait_for_status(ann, sweep)

    lines = lines_of(ann.get("{team}/comparison.csv?sweep={id_of(sweep)}"))
    expect lines[3].starts_with("20,1000,3,5000,3,0,") and lines[3].ends_with(",0,7670,7690")
    expect lines[4].starts_with("20,1000,3,5000,3,0.2,") and lines[4].ends_with(",0,6706,7672")
    expect lines[7].starts_with("20,1000,3,90000,3,0,") and lines[7].ends_with(",3,,")
  })
}

test "a row counts its cancelled runs after those that are pending" {
  runs = sweeps.RunCounts { queued: 1, running: 2, failed: 4, cancelled: 5 }
  expect total_cells(Totals { runs }).join(",") == "0,4,3,5,,,,,,,,,"
}
