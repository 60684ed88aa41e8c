import json
import ./scenario { Parameters }

const usual = Parameters {
  cluster_size: 8,
  probe_interval_ms: 1000,
  fanout: 3,
  suspicion_timeout_ms: 10_000,
  indirect_probes: 3,
}

// Returns the log of a two-minute run.
fn log_of(faults: Str, parameters: Parameters = usual, seed: Int = 1) -> List<Event> {
  script = json.decode<List<Fault>>("[{faults}]")
  var simulation = Simulation(Scenario { parameters, seed, duration_ms: 120_000, faults: script })
  log = simulation.advance(1_000_000)
  expect simulation.is_over()
  log
}

fn only(log: [Event], kind: Kind) -> List<Event> { log.filter(event => event.kind == kind) }

test "without faults nobody is suspected, even at the shortest probe interval" {
  expect log_of("", Parameters { ..usual, probe_interval_ms: 50, indirect_probes: 0 }).is_empty()
}

test "a node that resumes before its timeout refutes the suspicion, and everyone believes it" {
  log = log_of(`{"type":"pause","node":2,"from_ms":5000,"until_ms":11000}`, seed: each(1..6))
  expect not only(log, :suspected).is_empty()
  expect only(log, :refuted)
    == [Event { at_ms: 11_000, node: 2, kind: :refuted, member: 2, incarnation: 1 }]
  expect only(log, :heard_alive).size == 7 and only(log, :declared_dead).is_empty()
}

test "a node that's paused past its timeout is a false death, and then rejoins" {
  log = log_of(`{"type":"pause","node":2,"from_ms":5000,"until_ms":60000}`, seed: each(1..6))
  expect only(log, :false_death) is [death]
    and death.member == 2
    and death.at_ms == only(log, :suspected)[0].at_ms + 10_000
  expect only(log, :heard_alive).size == 7
}

test "a crashed node is declared dead by everyone, and that's no false death" {
  log = log_of(`{"type":"crash","node":2,"at_ms":5000}`, Parameters { ..usual, fanout: each(0, 3) })
  expect log.count(event => event.new_view()?.status == :dead) == 7
  expect log.all(event => event.member == 2) and only(log, :false_death).is_empty()
}

test "indirect probes get around a link that fails in one direction" {
  link = `{"type":"link","sender":0,"receiver":1}`
  expect log_of(link, Parameters { ..usual, probe_interval_ms: each(50, 1000) }).is_empty()

  // Without them, 0's pings are lost, and so are its acks to 1.
  failures = only(log_of(link, Parameters { ..usual, indirect_probes: 0 }), :probe_failed)
  expect Set.of(failures.map(event => (event.node, event.member)))
    == Set.of([(NodeId(0), NodeId(1)), (1, 0)])
}

test "only the cut direction is silent" {
  log = log_of(`{"type":"link","sender":0,"receiver":1}`, Parameters { ..usual, cluster_size: 2 })
  expect only(log, :refuted).map(event => event.node) == [0]
}

test "a cluster in which everyone thinks everyone dead heals once messages get through" {
  log = log_of(`{"type":"loss","rate":1,"until_ms":40000}`)
  expect only(log, :declared_dead).size == 8 * 7 and only(log, :false_death).size == 8
  expect only(log, :heard_alive).size == 8 * 7
}

test "probes fail as often as the loss rate predicts" {
  lossy = Parameters {
    ..usual,
    probe_interval_ms: 100,
    loss_rate: 0.2,
    indirect_probes: each(0, 2),
  }

  // A direct probe takes two messages, and an indirect one takes four.
  chance = (1.0 - 0.8.powi(2)) * (1.0 - 0.8.powi(4)).powi(lossy.indirect_probes)
  failures = F64(only(log_of("", lossy), :probe_failed).size)
  expect 0.9 < failures / (chance * 8.0 * 1200.0) < 1.1
}
