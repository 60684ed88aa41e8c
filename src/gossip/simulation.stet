// A discrete-event simulation of a SWIM cluster. It's a plain value that uses no ports, so its log
// depends on nothing but its scenario.
import random { Rng }
import ./cluster { Cluster, NodeId }
import ./events { Event, Kind }
import ./news { News }
import ./reports { Report }
import ./scenario { Fault, Scenario }

const max_latency_ms = 5

// A paused node's socket buffer holds this many messages, and drops any more.
const max_held_messages = 256

// One step may draw every member as a peer, and write to each. This many draws count as a step.
const draws_per_step = 8

// `incarnation` is the target's, as the prober knew it then. That's what a failure will suspect.
data Probe { prober: NodeId, target: NodeId, incarnation: u32, sent_ms: Int }

data Body = ping(Probe) | ping_request(Probe) | ack(Probe) | gossip
data Message { sender: NodeId, body: Body, reports: List<(NodeId, Report)> }

data Timer = round | direct_probe | suspicion
data Input = message(Message) | timer(Timer)
data Step = fault_changes(Fault) | input(NodeId, Input)

// Steps run in the order of `due`, which is a time, a rank and a serial number.
data Entry { due: (Int, Int, Int), step: Step }

fn is_sooner(a: Entry, b: Entry) -> Bool { a.due < b.due }

// Within one millisecond, faults take effect first. Messages come before timers, so a refutation
// that arrives right at the timeout is in time.
table rank(step: Step) -> Int {
  :fault_changes(_)      => 0
  :input(_, :message(_)) => 1
  :input(_, :timer(_))   => 2
}

// What a node keeps besides its view.
data Agent {
  news: News,
  unprobed: List<NodeId> = [],  // the rest of this pass through the members, in a random order
  awaited: Probe? = none,
  deadlines_ms: List<Int>,  // for each member that it suspects, when that times out
  has_suspicion_timer: Bool = false,
  held: List<Input> = [],  // what came while it was paused
}

pub type Simulation {
  scenario: Scenario,
  pub readonly cluster: Cluster,
  agents: List<Agent>,
  rng: Rng,
  deck: List<NodeId>,  // every node, for drawing peers from
  delivery_rate: F64,
  cut_links: Map<(NodeId, NodeId), Bool> = Map(),
  agenda: Heap<Entry> = Heap(),
  steps_scheduled: Int = 0,
  members_drawn: Int = 0,  // in this call of `advance`
  now_ms: Int = 0,
  log: List<Event> = [],
}

pub fn Simulation.new(scenario: Scenario) -> Simulation uses nothing {
  size = scenario.parameters.cluster_size
  var simulation = Simulation {
    scenario,
    cluster: Cluster(size),
    agents: List.filled(size, Agent { news: News(size), deadlines_ms: List.filled(size, 0) }),
    rng: random.new(scenario.seed),
    deck: List.filled_by(size, node => NodeId(node)),
    delivery_rate: scenario.delivery_rate(0),
  }

  for fault in scenario.faults {
    (from_ms, until_ms) = fault.span()
    simulation.schedule(from_ms, :fault_changes(fault))
    if until_ms is some(end) { simulation.schedule(end, :fault_changes(fault)) }
  }

  for node in 0..size {
    simulation.set_timer(node, :round, simulation.rng.below(scenario.parameters.probe_interval_ms))
  }

  simulation
}

pub fn Simulation.is_over(self) -> Bool {
  next = @agenda.peek() else return true
  next.due.0 >= @scenario.duration_ms
}

// Runs until the simulation is over, or has spent `effort` in steps, in events or in drawing
// peers. Returns the events. How a run is divided among calls makes no difference to it.
pub fn Simulation.advance(edit self, effort: Int) -> List<Event> uses nothing {
  // Over a whole run, no incarnation decreases and no false death leaves the record.
  claim @cluster.comes_after(old @cluster)

  @members_drawn = 0
  for _ in 0..effort {
    if @is_over() or max(@log.size, @members_drawn / draws_per_step) >= effort { break }
    Entry { due, step } = @agenda.pop(is_sooner) else panic("it isn't over")
    @now_ms = due.0
    match take step {
      :fault_changes(fault) => @apply(fault)
      :input(node, input) => @give(node, input)
    }
  }

  replace(edit @log, [])
}

fn Simulation.schedule(edit self, delay_ms: Int, take step: Step) {
  @steps_scheduled += 1
  @agenda.push(Entry { due: (@now_ms + delay_ms, rank(step), @steps_scheduled), step }, is_sooner)
}

fn Simulation.set_timer(edit self, node: NodeId, timer: Timer, delay_ms: Int) {
  @schedule(delay_ms, :input(node, :timer(timer)))
}

fn Simulation.record(edit self, node: NodeId, kind: Kind, member: NodeId) {
  incarnation = @cluster.view(node, member).incarnation
  @log.push(Event { at_ms: @now_ms, node, kind, member, incarnation })
}

// Call this when `fault` begins or ends. Others may overlap it, so this asks the whole script.
fn Simulation.apply(edit self, fault: Fault) {
  claim @cluster.comes_after(old @cluster)
  claim every id, was in (old @cluster).nodes { @cluster.nodes[id].view == was.view }

  match fault {
    :loss(_) => @delivery_rate = @scenario.delivery_rate(@now_ms)
    :link(link) => {
      @cut_links[(link.sender, link.receiver)] =
        @scenario.is_cut(link.sender, link.receiver, @now_ms)
    }
    :pause(pause) => @update_process(pause.node)
    :crash(crash) => @update_process(crash.node)
  }
}

fn Simulation.update_process(edit self, node: NodeId) {
  claim @cluster.nodes[node].process == @scenario.process(node, @now_ms)

  process = @scenario.process(node, @now_ms)
  if process == @cluster.nodes[node].process { return }
  @cluster.set_process(node, process)
  match process {
    :paused => @record(node, :paused, node)
    :crashed => @record(node, :crashed, node)
    :running => {
      @record(node, :resumed, node)
      for input in replace(edit @agents[node].held, []) { @schedule(0, :input(node, input)) }
    }
  }
}

fn Simulation.give(edit self, node: NodeId, take input: Input) {
  // No other node's view changes, so nobody raises another's incarnation for it.
  claim changes_only(node, old @cluster, @cluster)

  // A node refutes in the same step in which it's told, and only if it's running.
  claim if (old @cluster).nodes[node].process is :running {
    if old input is :message(message) { has_refuted(@cluster, node, message.reports) }
  } else {
    identical(@cluster, old @cluster) and identical(@agenda, old @agenda)
  }

  match @cluster.nodes[node].process {
    :crashed => {}
    :paused => {
      edit held = @agents[node].held
      if input is :timer(_) or held.size < max_held_messages { held.push(input) }
    }
    :running => match input {
      :message(message) => @receive(node, message)
      :timer(:round) => @begin_round(node)
      :timer(:direct_probe) => @probe_indirectly(node)
      :timer(:suspicion) => @time_out_suspicions(node)
    }
  }
}

spec fn changes_only(node: NodeId, was: Cluster, now: Cluster) -> Bool {
  now.comes_after(was)
    and every id, other in was.nodes { id == node or now.nodes[id].view == other.view }
}

// The node's incarnation is above that of every report among these that it's suspect or dead.
spec fn has_refuted(cluster: Cluster, node: NodeId, reports: [(NodeId, Report)]) -> Bool {
  node < cluster.nodes.size and every (member, report) in reports {
    if member == node and report.status is not :alive {
      cluster.nodes[node].view[node].incarnation > report.incarnation
    }
  }
}

// Besides the sender's news, every message says that the sender is alive, and what it thinks of the
// receiver. So a node can refute a report, and be believed, after the gossip has died down.
fn Simulation.send(edit self, sender: NodeId, receiver: NodeId, body: Body) {
  // Nothing is sent across a cut link, or during a total loss.
  claim if old @cut_links.get((sender, receiver)) == true or old @delivery_rate <= 0.0 {
    identical(@agenda, old @agenda)
  }

  var members = @agents[sender].news.next_batch()
  if @cut_links.get((sender, receiver)) == true or @rng.float() >= @delivery_rate { return }

  members.extend([sender, receiver])
  reports = members.map(member => (member, @cluster.view(sender, member)))
  latency_ms = 1 + @rng.below(max_latency_ms)
  @schedule(latency_ms, :input(receiver, :message(Message { sender, body, reports })))
}

fn Simulation.receive(edit self, node: NodeId, message: Message) {
  claim changes_only(node, old @cluster, @cluster)
  claim if node < @cluster.nodes.size { has_refuted(@cluster, node, message.reports) }

  for at, (member, report) in message.reports {
    invariant if node < @cluster.nodes.size { has_refuted(@cluster, node, message.reports[..at]) }

    @learn(node, member, report, match report.status {
      :alive => :heard_alive
      :suspect => :heard_suspect
      :dead => :heard_dead
    })
  }

  match message.body {
    :gossip => {}
    :ping(probe) => @send(node, message.sender, :ack(probe))
    :ping_request(probe) => @send(node, probe.target, :ping(probe))
    :ack(probe) if probe.prober != node => @send(node, probe.prober, :ack(probe))
    :ack(probe) => if @agents[node].awaited == probe { @agents[node].awaited = none }
  }
}

// `kind` is what to log if the report changes the node's view of another member.
fn Simulation.learn(edit self, node: NodeId, member: NodeId, report: Report, kind: Kind) {
  claim changes_only(node, old @cluster, @cluster)

  effect = @cluster.learn(node, member, report)
  if effect is :ignored { return }

  @record(node, if effect is :refuted { :refuted } else { kind }, member)
  if effect is :false_death { @record(node, :false_death, member) }
  @agents[node].news.add(member)
  if @cluster.view(node, member).status is :suspect {
    timeout_ms = @scenario.parameters.suspicion_timeout_ms
    @agents[node].deadlines_ms[member] = @now_ms + timeout_ms
    @wake_for_suspicion(node, timeout_ms)
  }
}

// Every suspicion has the same timeout, so a timer that's already set is for an earlier one.
fn Simulation.wake_for_suspicion(edit self, node: NodeId, delay_ms: Int) {
  if not replace(edit @agents[node].has_suspicion_timer, true) {
    @set_timer(node, :suspicion, delay_ms)
  }
}

fn Simulation.time_out_suspicions(edit self, node: NodeId) {
  claim changes_only(node, old @cluster, @cluster)

  var waits_ms = List<Int>()
  for member in 0..@agents.size {
    report = @cluster.view(node, member)
    if report.status is not :suspect { continue }
    wait_ms = @agents[node].deadlines_ms[member] - @now_ms
    if wait_ms > 0 {
      waits_ms.push(wait_ms)
    } else {
      @learn(node, member, Report { ..report, status: :dead }, :declared_dead)
    }
  }

  @agents[node].has_suspicion_timer = false
  if waits_ms.min() is some(wait_ms) { @wake_for_suspicion(node, wait_ms) }
}

// A round is one probe interval. A direct ack has the first third of it, and any ack has the rest.
fn Simulation.direct_wait_ms(self) -> Int { @scenario.parameters.probe_interval_ms / 3 }

fn Simulation.begin_round(edit self, node: NodeId) {
  claim changes_only(node, old @cluster, @cluster)

  if @agents[node].awaited.take() is some(failed) {
    @record(node, :probe_failed, failed.target)
    suspicion = Report { status: :suspect, incarnation: failed.incarnation }
    @learn(node, failed.target, suspicion, :suspected)
  }

  if @next_target(node) is some(target) { @agents[node].awaited = @ping(node, target) }
  @set_timer(node, :direct_probe, @direct_wait_ms())

  if not @agents[node].news.is_empty() {
    for peer in @draw_peers(node, @scenario.parameters.fanout, except: node) {
      @send(node, peer, :gossip)
    }
  }

  // Without this, two nodes that each think the other dead might never speak again.
  member = @rng.below(@agents.size)
  if @cluster.view(node, member).status is :dead { _ = @ping(node, member) }
}

fn Simulation.probe_indirectly(edit self, node: NodeId) {
  if @agents[node].awaited is some(probe) {
    for relay in @draw_peers(node, @scenario.parameters.indirect_probes, except: probe.target) {
      @send(node, relay, :ping_request(probe))
    }
  }

  // Setting this only now gives the relays their full time, even if the node was paused.
  @set_timer(node, :round, @scenario.parameters.probe_interval_ms - @direct_wait_ms())
}

fn Simulation.ping(edit self, prober: NodeId, target: NodeId) -> Probe {
  incarnation = @cluster.view(prober, target).incarnation
  probe = Probe { prober, target, incarnation, sent_ms: @now_ms }
  @send(prober, target, :ping(probe))
  probe
}

fn Simulation.is_peer(self, node: NodeId, member: NodeId) -> Bool {
  member != node and @cluster.view(node, member).status is not :dead
}

// Returns none if the node thinks that everyone else is dead.
fn Simulation.next_target(edit self, node: NodeId) -> NodeId? {
  while @agents[node].unprobed.pop() is some(member) {
    if @is_peer(node, member) { return member }
  }

  @agents[node].unprobed = @draw_peers(node, @agents.size, except: node)
  @agents[node].unprobed.pop()
}

// Returns `count` of the node's peers in a random order, or all of them if there are fewer.
fn Simulation.draw_peers(edit self, node: NodeId, count: Int, except: NodeId) -> List<NodeId> {
  var peers = List<NodeId>()
  for at in 0..@deck.size {
    if peers.size == count { break }
    @members_drawn += 1
    @deck.swap(at, at + @rng.below(@deck.size - at))
    if @deck[at] != except and @is_peer(node, @deck[at]) { peers.push(@deck[at]) }
  }

  peers
}
