import ./events { Kind }
import ./scenario { Fault, Parameters, Scenario }
import ./simulation { Simulation }
import ./sketches { has_crashed, is_running, Sketch, stormy, Ticks }
import ./reports

// Gives a detector the log in parts, each of which takes this much effort.
fn detect(scenario: Scenario, effort: Int = 1_000_000) -> List<Detection> {
  var simulation = Simulation(scenario), detector = Detector(scenario.parameters.cluster_size)
  while not simulation.is_over() { detector.follow(simulation.advance(effort)) }
  detector.finish()
}

// Looks at every view at every millisecond, as README.md's words do. It takes who is running from
// the script, and not from the log.
fn detect_slowly(scenario: Scenario) -> List<Detection> {
  var simulation = Simulation(scenario)
  log = simulation.advance(Int.max_value())
  nodes = List.filled_by(scenario.parameters.cluster_size, node => NodeId(node))
  nodes.filter(node => has_crashed(scenario, node, scenario.duration_ms)).map(dead => {
    var crashed_at_ms = 0
    while not has_crashed(scenario, dead, crashed_at_ms) { crashed_at_ms += 1 }

    var changes = log.filter(it => it.member == dead and it.new_view() is not none).reversed()
    var views = nodes.map(_ => reports.Report {}), death = Detection { node: dead, crashed_at_ms }
    for at_ms in crashed_at_ms..scenario.duration_ms {
      while changes.last() is some(change) and change.at_ms <= at_ms {
        views[change.node] = change.new_view() else panic("it changes a view")
        _ = changes.pop()
      }

      running = nodes.filter(node => is_running(scenario, node, at_ms))
      aware = running.count(node => views[node].status is :dead)
      if aware > 0 and death.first_detection_ms is none {
        death.first_detection_ms = at_ms - crashed_at_ms
      }

      if running.size > 0 and aware == running.size {
        death.detection_ms = at_ms - crashed_at_ms
        break
      }
    }

    death
  })
}

test "the times are those of a look at every millisecond, however the log is divided" (
  sketch: Sketch,
  effort: Ticks,
) {
  expect detect(sketch.scenario(), 1 + effort) == detect_slowly(sketch.scenario())
}

test "the times are right in a larger cluster, where false deaths come and go" {
  scenario = stormy(each(1..4))
  expect detect(scenario) == detect_slowly(scenario)
}

// Returns both times of each death in a run of two minutes, with a timeout of 5 seconds.
fn times(faults: Str, cluster_size: ClusterSize = 20) -> List<(TimeMs?, TimeMs?)> {
  parameters = Parameters {
    cluster_size,
    probe_interval_ms: 1000,
    fanout: 3,
    suspicion_timeout_ms: 5000,
    indirect_probes: 3,
  }

  script = json.decode<List<Fault>>("[{faults}]")
  detect(Scenario { parameters, seed: 1, duration_ms: 120_000, faults: script })
    .map(death => (death.first_detection_ms, death.detection_ms))
}

const crash = `{"type":"crash","node":9,"at_ms":60000}`

test "pausing the last node to know completes the detection" {
  expect times(crash) == [(6932, 7670)]
  expect times(crash + `,{"type":"pause","node":16,"from_ms":67600}`) == [(6932, 7600)]
}

test "a node that's already dead in every view is detected as it crashes" {
  expect times(crash + `,{"type":"pause","node":9,"from_ms":10000}`) == [(0, 0)]
}

test "a death is undetected if the run ends first, or nobody is left running" {
  expect times(crash.replace("60000", "119000")) == [(none, none)]
  both = "{crash.replace("9", "0")},{crash.replace("9", "1")}"
  expect times(both, cluster_size: 2) == [(none, none), (none, none)]
}

expect times("").is_empty()

// Node 2 of three crashes at 10 ms. Each step is a time, a node and what happens there.
fn after_steps(steps: [(TimeMs, NodeId, Kind)]) -> (TimeMs?, TimeMs?) {
  var detector = Detector(3)
  detector.follow([Event { at_ms: 10, node: 2, kind: :crashed, member: 2, incarnation: 0 }])
  for (at_ms, node, kind) in steps {
    member = if kind.new_status is none { node } else { 2 }
    detector.follow([Event { at_ms, node, kind, member, incarnation: 0 }])
  }

  death = detector.finish()[0]
  (death.first_detection_ms, death.detection_ms)
}

test "a moment is judged after all of its events" {
  expect after_steps([(20, 0, :heard_dead), (20, 0, :heard_alive)]) == (none, none)
  expect after_steps([(20, 0, :heard_dead), (30, 1, :paused), (30, 0, :paused)]) == (10, none)
  expect after_steps([(20, 0, :heard_dead), (30, 1, :heard_dead), (30, 0, :heard_alive)])
    == (10, none)
}

test "a node's view counts again when it resumes, and a detection then stands" {
  expect after_steps([
    (20, 0, :heard_dead),
    (30, 0, :paused),
    (40, 1, :paused),
    (50, 0, :resumed),
    (60, 1, :resumed),
    (70, 1, :heard_dead),
  ]) == (10, 40)
}
