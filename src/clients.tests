// Helpers for the tests that run the real server on a simulated network, disk and clock.
import json
import server/scenarios { Reply, TestClient, anonymous, as_user, becomes_true }
import ./main

pub fn with_server(scene: fn()) { scenarios.run(main.main, scene) }

pub fn with_setting(setting: Str, scene: fn()) {
  scenarios.run(main.main, settings: [setting], scene)
}

pub fn sign_up(name: Str) -> TestClient {
  as_user(name).with_login(anonymous().post("/join", "name={name}&password={name}+password", :form))
}

// Returns the new team's path.
pub fn create_team(owner: TestClient, name: Str) -> Text {
  "/teams/{owner.post("/teams", json.object().put("name", name).finish()).text_at("id")}"
}

// Returns the path of the membership.
pub fn add_member(owner: TestClient, team: Str, member: TestClient, role: Str = "member") -> Text {
  membership = "{team}/members/{member.get("/me").text_at("id")}"
  expect owner.put(membership, json.object().put("role", role).finish()).status() == 200
  membership
}

// Returns a client that has a new key of the team's, and the key's path.
pub fn add_rig(owner: TestClient, team: Str, label: Str) -> (TestClient, Text) {
  reply = owner.post("{team}/keys", json.object().put("label", label).finish())
  rig = as_user(label).with_header("authorization", "Bearer {reply.text_at("key")}")
  (rig, "{team}/keys/{reply.text_at("id")}")
}

// A minute of five nodes, in which node 1 is paused past its timeout and node 2 crashes.
pub const small_run = """
  \{"name": "check", "seed": 1, "duration_ms": 60000,
   "parameters": \{"cluster_size": 5, "probe_interval_ms": 1000, "fanout": 2,
                  "suspicion_timeout_ms": 4000, "indirect_probes": 2},
   "faults": [\{"type": "pause", "node": 1, "from_ms": 5000, "until_ms": 25000},
              \{"type": "crash", "node": 2, "at_ms": 35000}]}
  """

// This takes several turns, and logs several chunks.
pub const long_run = """
  \{"seed": 9, "duration_ms": 300000,
   "parameters": \{"cluster_size": 10, "probe_interval_ms": 100, "fanout": 2,
                  "suspicion_timeout_ms": 500, "indirect_probes": 1, "loss_rate": 0.2}}
  """

// Two minutes of 20 nodes, with no loss and one crash.
pub const plain_run = """
  \{"seed": 1, "duration_ms": 120000,
   "parameters": \{"cluster_size": 20, "probe_interval_ms": 1000, "fanout": 3,
                  "suspicion_timeout_ms": 5000, "indirect_probes": 3},
   "faults": [\{"type": "crash", "node": 9, "at_ms": 60000}]}
  """

pub const plain_detection =
  `{"deaths":[{"node":9,"crashed_at_ms":60000,"first_detection_ms":6932,"detection_ms":7670}]}`

// Returns the new run's path.
pub fn submit_run(client: TestClient, team: Str, body: Str = small_run) -> Text {
  "{team}/runs/{client.post("{team}/runs", body).text_at("id")}"
}

// Four runs with the faults of `small_run`. Only the shorter timeout ends during the pause.
pub const small_sweep = """
  \{"name": "timeouts", "seeds": [1, 2], "duration_ms": 90000,
   "parameters": \{"cluster_size": [5], "probe_interval_ms": [1000], "fanout": [2],
                  "suspicion_timeout_ms": [4000, 60000], "indirect_probes": [2]},
   "faults": [\{"type": "pause", "node": 1, "from_ms": 5000, "until_ms": 25000},
              \{"type": "crash", "node": 2, "at_ms": 35000}]}
  """

// `plain_run` with three seeds.
pub const plain_sweep = """
  \{"seeds": [1, 2, 3], "duration_ms": 120000,
   "parameters": \{"cluster_size": [20], "probe_interval_ms": [1000], "fanout": [3],
                  "suspicion_timeout_ms": [5000], "indirect_probes": [3], "loss_rate": [0]},
   "faults": [\{"type": "crash", "node": 9, "at_ms": 60000}]}
  """

// 24 runs like `plain_run`, with four timeouts, two loss rates and three seeds.
pub const timeout_sweep = """
  \{"seeds": [1, 2, 3], "duration_ms": 120000,
   "parameters": \{"cluster_size": [20], "probe_interval_ms": [1000], "fanout": [3],
                  "suspicion_timeout_ms": [1000, 5000, 20000, 90000], "indirect_probes": [3],
                  "loss_rate": [0, 0.2]},
   "faults": [\{"type": "crash", "node": 9, "at_ms": 60000}]}
  """

// Returns the new sweep's path.
pub fn submit_sweep(client: TestClient, team: Str, body: Str = small_sweep) -> Text {
  "{team}/sweeps/{client.post("{team}/sweeps", body).text_at("id")}"
}

pub fn wait_for_status(client: TestClient, path: Str, status: Str = "finished") {
  expect becomes_true(15m, () => client.get(path).text_at("status") == status)
}

pub fn id_of(path: Str) -> Str { path.cut_last('/').1 else panic("a path has a slash") }

// The paths of a sweep's runs.
pub fn runs_of(client: TestClient, team: Str, sweep: Str) -> List<Text> {
  listed = client.get("{sweep}/runs")
  List.filled_by(listed.int_at("items.size"), at => "{team}/runs/{listed.text_at("items.{at}.id")}")
}

// `sweeps` are paths.
pub fn ranking_of(client: TestClient, team: Str, sweeps: [Text], deadline_ms: Int) -> Reply {
  chosen = sweeps.map(sweep => "sweep={id_of(sweep)}").join("&")
  client.get("{team}/ranking?{chosen}&deadline_ms={deadline_ms}")
}
