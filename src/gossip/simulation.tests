import json
import ./reports { Status }
import ./scenario { Parameters }
import ./sketches { fate, is_running, next_running, Sketch, stormy }

const usual = Parameters {
  cluster_size: 8,
  probe_interval_ms: 1000,
  fanout: 3,
  suspicion_timeout_ms: 10_000,
  indirect_probes: 3,
}

// Returns the log of a two-minute run.
fn log_of(faults: Str, parameters: Parameters = usual, seed: Int = 1) -> List<Event> {
  script = json.decode<List<Fault>>("[{faults}]")
  var simulation = Simulation(Scenario { parameters, seed, duration_ms: 120_000, faults: script })
  log = simulation.advance(1_000_000)
  expect simulation.is_over()
  log
}

fn only(log: [Event], kind: Kind) -> List<Event> { log.filter(event => event.kind == kind) }

test "without faults nobody is suspected, even at the shortest probe interval" {
  expect log_of("", Parameters { ..usual, probe_interval_ms: 50, indirect_probes: 0 }).is_empty()
}

test "a node that resumes before its timeout refutes the suspicion, and everyone believes it" {
  log = log_of(`{"type":"pause","node":2,"from_ms":5000,"until_ms":11000}`, seed: each(1..6))
  expect not only(log, :suspected).is_empty()
  expect only(log, :refuted)
    == [Event { at_ms: 11_000, node: 2, kind: :refuted, member: 2, incarnation: 1 }]
  expect only(log, :heard_alive).size == 7 and only(log, :declared_dead).is_empty()
}

test "a node that's paused past its timeout is a false death, and then rejoins" {
  log = log_of(`{"type":"pause","node":2,"from_ms":5000,"until_ms":60000}`, seed: each(1..6))
  expect only(log, :false_death) is [death]
    and death.member == 2
    and death.at_ms == only(log, :suspected)[0].at_ms + 10_000
  expect only(log, :heard_alive).size == 7
}

test "a crashed node is declared dead by everyone, and that's no false death" {
  log = log_of(`{"type":"crash","node":2,"at_ms":5000}`, Parameters { ..usual, fanout: each(0, 3) })
  expect log.count(event => event.new_view()?.status == :dead) == 7
  expect log.all(event => event.member == 2) and only(log, :false_death).is_empty()
}

test "indirect probes get around a link that fails in one direction" {
  link = `{"type":"link","sender":0,"receiver":1}`
  expect log_of(link, Parameters { ..usual, probe_interval_ms: each(50, 1000) }).is_empty()

  // Without them, 0's pings are lost, and so are its acks to 1.
  failures = only(log_of(link, Parameters { ..usual, indirect_probes: 0 }), :probe_failed)
  expect Set.of(failures.map(event => (event.node, event.member)))
    == Set.of([(NodeId(0), NodeId(1)), (1, 0)])
}

test "only the cut direction is silent" {
  log = log_of(`{"type":"link","sender":0,"receiver":1}`, Parameters { ..usual, cluster_size: 2 })
  expect only(log, :refuted).map(event => event.node) == [0]
}

test "a cluster in which everyone thinks everyone dead heals once messages get through" {
  log = log_of(`{"type":"loss","rate":1,"until_ms":40000}`)
  expect only(log, :declared_dead).size == 8 * 7 and only(log, :false_death).size == 8
  expect only(log, :heard_alive).size == 8 * 7
}

test "probes fail as often as the loss rate predicts" {
  lossy = Parameters {
    ..usual,
    probe_interval_ms: 100,
    loss_rate: 0.2,
    indirect_probes: each(0, 2),
  }

  // A direct probe takes two messages, and an indirect one takes four.
  chance = (1.0 - 0.8.powi(2)) * (1.0 - 0.8.powi(4)).powi(lossy.indirect_probes)
  failures = F64(only(log_of("", lossy), :probe_failed).size)
  expect 0.9 < failures / (chance * 8.0 * 1200.0) < 1.1
}

// Takes one turn, and returns how many random numbers it drew. It draws one for each member that it
// considers as a peer, and two for each message, so this measures its work apart from its own
// count.
fn draws_in_turn(edit simulation: Simulation, effort: Int) -> Int {
  var rng = copy simulation.rng, draws = 0
  _ = simulation.advance(effort)
  while rng.stand_in() != simulation.rng.stand_in() {
    _ = rng.next()
    draws += 1
  }

  draws
}

test "a turn stays short though every probe asks the whole cluster for help" {
  parameters = Parameters { ..usual, cluster_size: 512, indirect_probes: 511, loss_rate: 1.0 }
  var simulation = Simulation(Scenario { parameters, seed: 1, duration_ms: 120_000 })
  expect draws_in_turn(edit simulation, 2000) <= 30 * 2000
}

test "whatever the parameters, a turn's work is in proportion to its effort" (
  parameters: Parameters,
  seed: Int,
) {
  var simulation = Simulation(Scenario { parameters, seed, duration_ms: 86_400_000 })
  for _ in 0..10 { expect draws_in_turn(edit simulation, 1000) <= 40 * 1000 }
}

// The rest of this file audits a run's messages, which its log doesn't show, one step at a time.

data Letter { arrival_ms: Int, receiver: NodeId, message: Message }

// What a node did with one input. `before` and `after` are its view.
data Act {
  at_ms: Int,
  node: NodeId,
  input: Input,
  before: List<Report>,
  after: List<Report>,
  logged: List<Event>,
  sent: List<Letter>,
}

// Takes one step. Returns none if that was a fault beginning or ending.
fn Simulation.watch_step(edit self) -> Act? {
  Entry { due, step } = copy @agenda.peek() else panic("it isn't over")
  :input(node, input) = step else {
    _ = @advance(1)
    return none
  }

  (before, last_serial) = (copy @cluster.nodes[node].view, @steps_scheduled)
  logged = @advance(1)
  var sent = List<Letter>()
  for entry in @agenda.unordered() {
    if entry.due.2 > last_serial and entry.step is :input(receiver, :message(message)) {
      sent.push(Letter { arrival_ms: entry.due.0, receiver, message })
    }
  }

  Act { at_ms: due.0, node, input, before, after: @cluster.nodes[node].view, logged, sent }
}

// A node sends only its own beliefs, and nothing gets across a cut link or a total loss.
fn audit_sending(scenario: Scenario, act: Act) {
  for Letter { arrival_ms, receiver, message } in act.sent {
    expect message.sender == act.node and receiver != act.node
    expect fate(scenario, act.node, receiver, act.at_ms) is not :is_lost
    expect 1 <= arrival_ms - act.at_ms <= sketches.max_latency_ms
    expect message.reports.all(((member, report)) => report == act.after[member])
    expect [act.node, receiver].all(member => message.reports.has((member, act.after[member])))
  }
}

fn weight(report: Report) -> Int {
  3 * Int(report.incarnation) + ([Status.alive, :suspect, :dead].find(report.status) else 0)
}

// A node believes all that's news to it, refutes what's about itself, and answers at once.
fn audit_reading(scenario: Scenario, act: Act, message: Message) {
  var view = copy act.before
  for (member, report) in message.reports {
    if weight(report) <= weight(view[member]) { continue }
    view[member] = if member == act.node {
      Report { status: :alive, incarnation: report.incarnation + 1 }
    } else {
      report
    }
  }

  expect act.after == view

  answers: List<(NodeId, Body)> = match message.body {
    :ping(probe) => [(message.sender, :ack(probe))]
    :ping_request(probe) => [(probe.target, :ping(probe))]
    :ack(probe) if probe.prober != act.node => [(probe.prober, :ack(probe))]
    :ack(_) | :gossip => []
  }

  sent = act.sent.map(letter => (letter.receiver, letter.message.body))
  may_be_lost = answers.any(((to, _)) => fate(scenario, act.node, to, act.at_ms) is not :arrives)
  expect sent == answers or sent.is_empty() and may_be_lost
}

// A timer teaches a node nothing new from others, and it writes to as many peers as it was set to.
fn audit_timer(scenario: Scenario, act: Act, timer: Timer, unanswered: Probe?) {
  expect act.logged.all(it => it.kind is :probe_failed | :suspected | :declared_dead | :false_death)
  failed = act.logged.filter(event => event.kind is :probe_failed).map(event => event.member)
  expect failed.first() == if timer is :round { unanswered?.target } else { none }

  others = List.filled_by(act.after.size, member => member).filter(member => member != act.node)
  if others.any(other => fate(scenario, act.node, other, act.at_ms) is not :arrives) { return }
  peers = others.filter(other => act.after[other].status is not :dead)
  Parameters { fanout, indirect_probes, .. } = scenario.parameters

  gossiped = act.sent.count(letter => letter.message.body is :gossip)
  may_lack_news = act.after == act.before and gossiped == 0
  expect may_lack_news or gossiped == if timer is :round { min(fanout, peers.size) } else { 0 }

  relays = act.sent.count(letter => letter.message.body is :ping_request(_))
  expect relays
    == if timer is :direct_probe and unanswered is some(probe) {
      min(indirect_probes, peers.count(peer => peer != probe.target))
    } else {
      0
    }
}

fn audit_messages(scenario: Scenario) {
  size = scenario.parameters.cluster_size
  var simulation = Simulation(scenario), unread = List<Letter>()
  var unanswered = List<Probe?>.filled(size, none), backlog = List.filled(size, 0)
  while not simulation.is_over() {
    act = simulation.watch_step() else continue
    Act { at_ms, node, .. } = act
    is_awake = is_running(scenario, node, at_ms)
    backlog[node] = if is_awake { 0 } else { backlog[node] + 1 }
    if not is_awake { expect act.logged.is_empty() and act.sent.is_empty() }

    match act.input {
      :message(message) => {
        // A paused node reads it later, unless it has no room to keep it.
        if not is_awake and backlog[node] <= 256 { continue }
        letter = unread.remove(
          unread.find_where(it => it.receiver == node and it.message == message)
            else panic("a message arrived that nobody sent, or arrived twice")
        )

        if not is_awake { continue }
        expect at_ms == next_running(scenario, node, letter.arrival_ms)
        audit_reading(scenario, act, message)
        if message.body is :ack(probe) and unanswered[node] == probe { unanswered[node] = none }
      }
      :timer(timer) => if is_awake {
        audit_timer(scenario, act, timer, unanswered[node])
        if timer is :round { unanswered[node] = simulation.agents[node].awaited }
      }
    }

    audit_sending(scenario, act)
    unread.extend(act.sent)
  }

  // Whatever wasn't lost on the way was read, if its receiver ever ran again.
  for letter in unread {
    expect next_running(scenario, letter.receiver, letter.arrival_ms) == scenario.duration_ms
  }
}

test "every message obeys the faults, and is read and answered" (sketch: Sketch) {
  audit_messages(sketch.scenario())
}

test "messages are audited when there is more news than fits in one" { audit_messages(stormy(7)) }

test "messages are audited when a paused node gets more than it can keep" {
  parameters = Parameters { ..usual, probe_interval_ms: 50, suspicion_timeout_ms: 60_000 }
  faults = json.decode<List<Fault>>(`[{"type":"pause","node":2,"from_ms":0,"until_ms":20000}]`)
  audit_messages(Scenario { parameters, seed: 1, duration_ms: 21_000, faults })
}
