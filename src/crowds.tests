// Who waits for whom when the server is full. These scenes have few places, and workers that never
// get to the end of the crowd's runs, so whatever waits for one of those waits for good.
import tasks
import server/scenarios { TestClient, becomes_true }
import ./clients { create_team, plain_sweep, sign_up, submit_run, submit_sweep }
import ./gossip/scenario { ProbeIntervalMs }
import ./runner { Capacity }
import ./servers { endless_size, StandIn, two_workers, with_stand_in }

pub fn crowded_server(places: Int) -> StandIn {
  StandIn { capacity: Capacity { ..two_workers, places }, turns: :stalling }
}

pub fn with_places(places: Int, scene: fn()) { with_stand_in(crowded_server(places), scene) }

pub data Shape { cluster_size: Int, probe_interval_ms: Int, duration_ms: Int }

pub fn Shape.run(self) -> Text {
  """
    \{"seed": 1, "duration_ms": {@duration_ms},
     "parameters": \{"cluster_size": {@cluster_size}, "probe_interval_ms": {@probe_interval_ms},
                    "fanout": 3, "suspicion_timeout_ms": 5000, "indirect_probes": 3}}
    """
}

pub fn Shape.sweep(self) -> Text {
  """
    \{"seeds": [1, 2, 3], "duration_ms": {@duration_ms},
     "parameters": \{"cluster_size": [{@cluster_size}], "probe_interval_ms": [{@probe_interval_ms}],
                    "fanout": [3], "suspicion_timeout_ms": [5000], "indirect_probes": [3]}}
    """
}

// These two are on either side of the limit on a quick run.
const endless_quick = Shape {
  cluster_size: endless_size,
  probe_interval_ms: 1000,
  duration_ms: 33_333_333,
}

pub const endless_long = Shape { ..endless_quick, duration_ms: 33_333_334 }

// Submits the 50,000 runs that a team may have, none of which ends. Returns their sweeps' paths.
pub fn fill_with_sweeps(client: TestClient, team: Str) -> List<Text> {
  body = endless_long.sweep().replace("[1, 2, 3]", "{List.filled_by(2000, seed => seed)}")
  List.filled_by(25, _ => submit_sweep(client, team, body))
}

type Places = Int where 1 <= it <= 5
type TeamNumber = Int where 0 <= it < 4
type Load = long_run | long_sweep | sweep_of_quick_runs
type Crowd = List<(TeamNumber, Load)> where it.size <= 8
type CheckSize = Int where endless_size < it <= 100

// How much of the most that a quick run may do.
table Length | percent: Int {
  brief      | 1
  longest    | 100
}

fn add_load(client: TestClient, team: Str, load: Load) -> Text {
  match load {
    :long_run => submit_run(client, team, endless_long.run())
    :long_sweep => submit_sweep(client, team, endless_long.sweep())
    :sweep_of_quick_runs => submit_sweep(client, team, endless_quick.sweep())
  }
}

fn finishes(client: TestClient, path: Str) -> Bool {
  becomes_true(2m, () => client.get(path).text_at("status") == "finished")
}

test "a quick run finishes, though no longer run or sweep ever does" (
  places: Places,
  crowd: Crowd,
  checker: TeamNumber,
  cluster_size: CheckSize,
  probe_interval_ms: ProbeIntervalMs,
  length: Length,
) with scenarios {
  set_time_limit(5m)
  duration_ms = min(length.percent * 1000 * probe_interval_ms / cluster_size, 86_400_000)
  with_places(places, () => {
    ann = sign_up("ann")
    teams = List.filled_by(4, number => create_team(ann, "team {number}"))
    for (team, load) in crowd { _ = add_load(ann, teams[team], load) }

    check = Shape { cluster_size, probe_interval_ms, duration_ms }
    expect finishes(ann, submit_run(ann, teams[checker], check.run()))
  })
}

type QuickCrowd = List<TeamNumber> where it.size <= 8

test "a longer run and a sweep finish, though no quick run ever does" (
  places: Places,
  crowd: QuickCrowd,
  sender: TeamNumber,
) with scenarios {
  set_time_limit(5m)
  with_places(places, () => {
    ann = sign_up("ann")
    teams = List.filled_by(4, number => create_team(ann, "team {number}"))
    for team in crowd { _ = submit_run(ann, teams[team], endless_quick.run()) }

    barely_long = Shape { cluster_size: 20, probe_interval_ms: 1000, duration_ms: 5_000_001 }
    expect finishes(ann, submit_run(ann, teams[sender], barely_long.run()))
    expect finishes(ann, submit_sweep(ann, teams[sender]))
  })
}

test "runs of each kind that come at once fill their own places, and no more" with scenarios {
  with_places(3, () => {
    ann = sign_up("ann")
    teams = List.filled_by(4, number => create_team(ann, "team {number}"))
    runs = tasks.map_index(16, i => {
      submit_run(ann, teams[i % 4], if i < 8 { endless_quick.run() } else { endless_long.run() })
    })

    scenarios.wait(1m)
    for kind in runs.chunks(8) {
      expect kind.count(run => ann.get(run).text_at("status") == "running") == 3
    }
  })
}

test "a deleted sweep's runs still fill their line, but hold up no quick run and no other team"
    with scenarios {
  set_time_limit(5m)
  with_stand_in(StandIn { turns: :stalling }, () => {
    (ann, bo) = (sign_up("ann"), sign_up("bo"))
    (red, blue) = (create_team(ann, "red"), create_team(bo, "blue"))
    sweeps = fill_with_sweeps(ann, red)
    expect ann.delete(sweeps[sweeps.size - 1]).status() == 204

    refusal = ann.post("{red}/sweeps", plain_sweep)
    expect refusal.status() == 409 and refusal.text_at("error") == "queue_full"
    expect finishes(ann, submit_run(ann, red))
    expect finishes(bo, submit_sweep(bo, blue, plain_sweep))
  })
}
