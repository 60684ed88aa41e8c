// Runs generated scenarios, and audits each log against the spec's words. The audit works
// everything out again from the log and the script, and shares no logic with the simulation.
import codec
import json
import sha256
import ./events { Event, Kind }
import ./outcome { FalseDeaths, Outcome }
import ./reports { Report, Status }
import ./scenario { Crash, Fault, Link, Loss, Parameters, Pause, Scenario }
import ./simulation { Simulation }

type Few = Int where 0 <= it <= 4
type Tenths = Int where 0 <= it <= 10
type Ticks = Int where 0 <= it <= 40

const tick_ms = 100

// Small numbers, so that faults overlap and begin at the same moment.
type FaultKind = loss | link | pause | crash

data FaultSketch {
  kind: FaultKind,
  node: Few,
  other: Few,
  rate: Tenths,
  from: Ticks,
  length: Ticks,
}

data Sketch {
  seed: Int,
  extra_nodes: Few,
  fanout: Few,
  relays: Few,
  timeout: Tenths,
  loss: Few,
  faults: List<FaultSketch>,
}

fn Sketch.scenario(self) -> Scenario {
  size = 2 + @extra_nodes
  faults = @faults.first_items(500).map(sketch => {
    (node, from_ms) = (sketch.node % size, sketch.from * tick_ms)
    until_ms: scenario.TimeMs? = if sketch.length == 0 {
      none
    } else {
      from_ms + sketch.length * tick_ms
    }

    receiver = (node + 1 + sketch.other % (size - 1)) % size
    match sketch.kind {
      :loss => Fault.loss(Loss { rate: F64(sketch.rate) / 10.0, from_ms, until_ms })
      :link => Fault.link(Link { sender: node, receiver, from_ms, until_ms })
      :pause => Fault.pause(Pause { node, from_ms, until_ms })
      :crash => Fault.crash(Crash { node, at_ms: from_ms })
    }
  })

  parameters = Parameters {
    cluster_size: size,
    probe_interval_ms: tick_ms,
    fanout: @fanout,
    suspicion_timeout_ms: 1 + @timeout * tick_ms,
    indirect_probes: @relays,
    loss_rate: F64(@loss) / 10.0,
  }

  Scenario { parameters, seed: @seed, duration_ms: 60 * tick_ms, faults }
}

fn play(scenario: Scenario, effort: Int) -> (List<Event>, Simulation) {
  var simulation = Simulation(scenario), log = List<Event>()
  while not simulation.is_over() { log.append(simulation.advance(effort)) }
  (log, simulation)
}

fn has_crashed(scenario: Scenario, node: Int, at_ms: Int) -> Bool {
  scenario.faults.any(fault => fault is :crash(it) and it.node == node and it.at_ms <= at_ms)
}

fn is_paused(scenario: Scenario, node: Int, at_ms: Int) -> Bool {
  scenario.faults.any(fault => {
    fault is :pause(it) and it.node == node and it.from_ms <= at_ms < (it.until_ms else at_ms + 1)
  })
}

// The first moment from `at_ms` on at which the node's timers can fire, or else the end of the run.
fn next_running(scenario: Scenario, node: Int, at_ms: Int) -> Int {
  for time in at_ms..scenario.duration_ms {
    if not is_paused(scenario, node, time) and not has_crashed(scenario, node, time) { return time }
  }

  scenario.duration_ms
}

data Belief { report: Report = Report {}, since_ms: Int = 0 }

fn audit_change(scenario: Scenario, event: Event, was: Belief, now: Report, own: Report) {
  // A view only ever moves up the order in which reports are merged.
  expect now.incarnation > was.report.incarnation
    or now.incarnation == was.report.incarnation
      and (was.report.status, now.status) is (:alive, :suspect)
        | (:alive, :dead)
        | (:suspect, :dead)

  // Only a node itself raises its incarnation.
  expect (event.kind is :refuted) == (event.node == event.member)
  expect event.kind is :refuted or now.incarnation <= own.incarnation

  // A suspicion times out when it's due, and never sooner or later.
  if was.report.status is :suspect {
    due_ms =
      next_running(scenario, event.node, was.since_ms + scenario.parameters.suspicion_timeout_ms)
    expect if event.kind is :declared_dead { event.at_ms == due_ms } else { event.at_ms <= due_ms }
  } else {
    expect event.kind is not :declared_dead
  }
}

fn audit(scenario: Scenario) {
  (log, simulation) = play(scenario, 1_000_000)
  (size, end_ms) = (scenario.parameters.cluster_size, scenario.duration_ms)
  expect log.map(event => event.at_ms).is_sorted() and log.all(event => event.at_ms < end_ms)

  var beliefs = List.filled(size, List.filled(size, Belief {})), wronged = List<Event>()
  for event in log {
    Event { at_ms, node, member, .. } = event
    if event.kind is not :paused | :crashed { expect next_running(scenario, node, at_ms) == at_ms }
    report = event.new_view() else continue
    audit_change(scenario, event, beliefs[node][member], report, beliefs[member][member].report)
    beliefs[node][member] = Belief { report, since_ms: at_ms }

    is_new = not wronged.any(it => it.member == member and it.incarnation == report.incarnation)
    if report.status is :dead and is_new and not has_crashed(scenario, member, at_ms) {
      wronged.push(Event { ..event, kind: :false_death })
    }
  }

  expect log.filter(event => event.kind is :false_death) == wronged
  outcome = Outcome.of(simulation.cluster)
  survivors =
    List.filled_by(size, node => node).filter(node => not has_crashed(scenario, node, end_ms))
  for node in 0..size {
    // The log has every change to the view, and no suspicion was left past its timeout.
    expect beliefs[node].map(belief => belief.report) == simulation.cluster.nodes[node].view
    for belief in beliefs[node].filter(belief => belief.report.status is :suspect) {
      due_ms = belief.since_ms + scenario.parameters.suspicion_timeout_ms
      expect next_running(scenario, node, due_ms) == end_ms
    }

    deaths = wronged.filter(event => event.member == node)
    while_paused = deaths.count(event => is_paused(scenario, node, event.at_ms))
    expect outcome.false_deaths.filter(entry => entry.node == node)
      == [FalseDeaths { node, count: deaths.size, while_paused }].filter(entry => entry.count > 0)

    is_noticed =
      survivors.size > 0 and survivors.all(it => beliefs[it][node].report.status is :dead)
    expect outcome.real_deaths.filter(death => death.node == node).map(death => death.is_missed)
      == [not is_noticed].filter(_ => not survivors.has(node))
  }
}

test "every log obeys the protocol, and agrees with its report" (sketch: Sketch) {
  audit(sketch.scenario())
}

test "a scenario always gives the same log, however it's sliced" (sketch: Sketch, effort: Ticks) {
  expect play(sketch.scenario(), 1 + effort).0 == play(sketch.scenario(), 1_000_000).0
}

fn stormy(seed: Int) -> Scenario {
  parameters = Parameters {
    cluster_size: 40,
    probe_interval_ms: 200,
    fanout: 2,
    suspicion_timeout_ms: 600,
    indirect_probes: 1,
    loss_rate: 0.1,
  }

  faults = json.decode<List<Fault>>("""
    [\{"type": "loss", "rate": 0.8, "from_ms": 2000, "until_ms": 4000},
     \{"type": "link", "sender": 0, "receiver": 1},
     \{"type": "pause", "node": 2, "from_ms": 1000, "until_ms": 5000},
     \{"type": "crash", "node": 3, "at_ms": 3000}]
    """)

  Scenario { parameters, seed, duration_ms: 8000, faults }
}

test "the protocol is obeyed when there is more news than fits in a message" { audit(stormy(7)) }

// Teams compare today's runs with old ones. If this fails, a change has altered what every seed
// means, so be sure that it's wanted before you update the digest.
test "a seed gives the same log from one release to the next, and another seed doesn't" {
  log = play(stormy(7), 1_000_000).0
  expect codec.hex(sha256.sha256(json.encode(log))).first_bytes(16) == "3c235dec899ed370"
  expect play(stormy(8), 1_000_000).0 != log
}
