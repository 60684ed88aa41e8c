// Scenarios for the audits, and what their scripts mean. This reads a script by README.md's words,
// and shares no logic with scenario.stet.
import json
import ./scenario { Crash, Fault, Link, Loss, Parameters, Pause, Scenario, TimeMs }

pub type Few = Int where 0 <= it <= 4
pub type Tenths = Int where 0 <= it <= 10
pub type Ticks = Int where 0 <= it <= 40

const tick_ms = 100

// A sketch's faults that end at all have ended by now.
pub const calm_from_ms = 80 * tick_ms

// Small numbers, so that faults overlap and begin at the same moment.
pub type FaultKind = loss | link | pause | crash

pub data FaultSketch {
  kind: FaultKind,
  node: Few,
  other: Few,
  rate: Tenths,
  from: Ticks,
  length: Ticks,
}

pub data Sketch {
  seed: Int,
  extra_nodes: Few,
  fanout: Few,
  relays: Few,
  timeout: Tenths,
  loss: Few,
  faults: List<FaultSketch>,
}

pub fn Sketch.scenario(self) -> Scenario {
  size = 2 + @extra_nodes
  faults = @faults.first_items(500).map(sketch => {
    (node, from_ms) = (sketch.node % size, sketch.from * tick_ms)
    until_ms: TimeMs? = if sketch.length == 0 { none } else { from_ms + sketch.length * tick_ms }

    receiver = (node + 1 + sketch.other % (size - 1)) % size
    match sketch.kind {
      :loss => Fault.loss(Loss { rate: F64(sketch.rate) / 10.0, from_ms, until_ms })
      :link => Fault.link(Link { sender: node, receiver, from_ms, until_ms })
      :pause => Fault.pause(Pause { node, from_ms, until_ms })
      :crash => Fault.crash(Crash { node, at_ms: from_ms })
    }
  })

  parameters = Parameters {
    cluster_size: size,
    probe_interval_ms: tick_ms,
    fanout: @fanout,
    suspicion_timeout_ms: 1 + @timeout * tick_ms,
    indirect_probes: @relays,
    loss_rate: F64(@loss) / 10.0,
  }

  Scenario { parameters, seed: @seed, duration_ms: 60 * tick_ms, faults }
}

// Keeps only the faults that end, and runs for twice the timeout.
pub fn Sketch.passing_storm(self, timeout_ms: Int) -> Scenario {
  passing = @faults.filter(fault => fault.kind is not :crash and fault.length > 0)
  var storm = Sketch { ..self, loss: 0, faults: passing }.scenario()
  storm.parameters.suspicion_timeout_ms = timeout_ms
  storm.duration_ms = 2 * timeout_ms
  storm
}

pub fn stormy(seed: Int) -> Scenario {
  parameters = Parameters {
    cluster_size: 40,
    probe_interval_ms: 200,
    fanout: 2,
    suspicion_timeout_ms: 600,
    indirect_probes: 1,
    loss_rate: 0.1,
  }

  faults = json.decode<List<Fault>>("""
    [\{"type": "loss", "rate": 0.8, "from_ms": 2000, "until_ms": 4000},
     \{"type": "link", "sender": 0, "receiver": 1},
     \{"type": "pause", "node": 2, "from_ms": 1000, "until_ms": 5000},
     \{"type": "crash", "node": 3, "at_ms": 3000}]
    """)

  Scenario { parameters, seed, duration_ms: 8000, faults }
}

pub fn has_crashed(scenario: Scenario, node: Int, at_ms: Int) -> Bool {
  scenario.faults.any(fault => fault is :crash(it) and it.node == node and it.at_ms <= at_ms)
}

fn covers(from_ms: Int, until_ms: TimeMs?, at_ms: Int) -> Bool {
  from_ms <= at_ms < (until_ms else at_ms + 1)
}

pub fn is_paused(scenario: Scenario, node: Int, at_ms: Int) -> Bool {
  scenario.faults.any(fault => {
    fault is :pause(it) and it.node == node and covers(it.from_ms, it.until_ms, at_ms)
  })
}

pub fn is_running(scenario: Scenario, node: Int, at_ms: Int) -> Bool {
  not is_paused(scenario, node, at_ms) and not has_crashed(scenario, node, at_ms)
}

// The first moment from `at_ms` on at which the node's timers can fire, or else the end of the run.
pub fn next_running(scenario: Scenario, node: Int, at_ms: Int) -> Int {
  for time in at_ms..scenario.duration_ms {
    if is_running(scenario, node, time) { return time }
  }

  scenario.duration_ms
}

pub const max_latency_ms = 5

// What becomes of a message that's sent at some moment.
pub type Fate = arrives | may_arrive | is_lost

pub fn fate(scenario: Scenario, sender: Int, receiver: Int, at_ms: Int) -> Fate {
  var worst = scenario.parameters.loss_rate
  for fault in scenario.faults {
    if fault is :loss(it) and covers(it.from_ms, it.until_ms, at_ms) { worst = max(worst, it.rate) }
    if fault is :link(it) and (it.sender, it.receiver) == (sender, receiver) {
      if covers(it.from_ms, it.until_ms, at_ms) { return :is_lost }
    }
  }

  if worst == 0.0 { :arrives } else if worst < 1.0 { :may_arrive } else { :is_lost }
}
