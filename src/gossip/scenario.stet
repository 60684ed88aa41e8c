// All that a run depends on: the protocol's parameters, a seed and a script of faults.
import json { Json }
import ./cluster { ClusterSize, max_nodes, NodeId, Process }

const day_ms = 24 * 60 * 60 * 1000

// A time in the simulated cluster, from the start of the run.
pub type TimeMs = Int where 0 <= it <= day_ms
pub type LengthMs = Int where 1 <= it <= day_ms

// Below 50 ms, a healthy probe couldn't make its round trip on the simulated network in time.
pub type ProbeIntervalMs = Int where 50 <= it <= day_ms
pub type PeerCount = Int where 0 <= it < max_nodes
pub type LossRate = F64 where 0.0 <= it <= 1.0, "must be 0 to 1"

// `loss_rate` applies for the whole run, on top of any loss in the script.
pub data Parameters {
  cluster_size: ClusterSize,
  probe_interval_ms: ProbeIntervalMs,
  fanout: PeerCount,
  suspicion_timeout_ms: LengthMs,
  indirect_probes: PeerCount,
  loss_rate: LossRate = 0.0,
}

// A fault begins at `from_ms`, and is over at `until_ms`. Without that, it lasts to the end.
pub data Loss { rate: LossRate, from_ms: TimeMs = 0, until_ms: TimeMs? = none }
pub data Link { sender: NodeId, receiver: NodeId, from_ms: TimeMs = 0, until_ms: TimeMs? = none }
pub data Pause { node: NodeId, from_ms: TimeMs, until_ms: TimeMs? = none }
pub data Crash { node: NodeId, at_ms: TimeMs }

pub type Fault = loss(Loss) | link(Link) | pause(Pause) | crash(Crash)
pub Fault is Json { tag = :member("type") }

pub type Script = List<Fault> where it.size <= 500

pub data Scenario { parameters: Parameters, seed: Int, duration_ms: LengthMs, faults: Script = [] }

// Returns when the fault begins, and when it's over.
pub fn Fault.span(self) -> (TimeMs, TimeMs?) {
  match self {
    :loss(loss) => (loss.from_ms, loss.until_ms)
    :link(link) => (link.from_ms, link.until_ms)
    :pause(pause) => (pause.from_ms, pause.until_ms)
    :crash(crash) => (crash.at_ms, none)
  }
}

fn Fault.is_active(self, now_ms: Int) -> Bool {
  (from_ms, until_ms) = @span()
  from_ms <= now_ms and not (until_ms is some(end) and end <= now_ms)
}

spec fn covers(from_ms: TimeMs, until_ms: TimeMs?, now_ms: Int) -> Bool {
  from_ms <= now_ms and if until_ms is some(end) { now_ms < end } else { true }
}

pub type Flaw = unknown_node | link_to_itself | ends_before_it_begins | begins_after_the_run

fn Fault.flaw(self, cluster_size: ClusterSize, duration_ms: LengthMs) -> Flaw? {
  match self {
    :loss(_) => {}
    :link(link) => {
      if max(link.sender, link.receiver) >= cluster_size { return :unknown_node }
      if link.sender == link.receiver { return :link_to_itself }
    }
    :pause(Pause { node, .. }) | :crash(Crash { node, .. }) => {
      if node >= cluster_size { return :unknown_node }
    }
  }

  (from_ms, until_ms) = @span()
  if until_ms is some(end) and end <= from_ms { return :ends_before_it_begins }
  if from_ms >= duration_ms { :begins_after_the_run } else { none }
}

// Returns the position of the first fault that doesn't fit the cluster or the run, and why.
pub fn first_flaw(
  faults: [Fault],
  cluster_size: ClusterSize,
  duration_ms: LengthMs,
) -> (Int, Flaw)? {
  for at, fault in faults {
    if fault.flaw(cluster_size, duration_ms) is some(flaw) { return (at, flaw) }
  }

  none
}

// The chance that a message isn't lost. Losses that overlap each take their own share.
pub fn Scenario.delivery_rate(self, now_ms: Int) -> F64 {
  var rate = 1.0 - @parameters.loss_rate
  for fault in @faults {
    if fault is :loss(loss) and fault.is_active(now_ms) { rate *= 1.0 - loss.rate }
  }

  rate
}

pub fn Scenario.is_cut(self, sender: NodeId, receiver: NodeId, now_ms: Int) -> Bool {
  claim result == any fault in @faults {
    fault is :link(link)
      and link.sender == sender
      and link.receiver == receiver
      and covers(link.from_ms, link.until_ms, now_ms)
  }

  @faults.any(fault => {
    fault is :link(link)
      and (link.sender, link.receiver) == (sender, receiver)
      and fault.is_active(now_ms)
  })
}

pub fn Scenario.process(self, node: NodeId, now_ms: Int) -> Process {
  // A false death is told from a real one by this, so only the script's own crashes count.
  claim (result is :crashed) == any fault in @faults {
    fault is :crash(crash) and crash.node == node and crash.at_ms <= now_ms
  }

  claim if result is not :crashed {
    (result is :paused) == any fault in @faults {
      fault is :pause(pause)
        and pause.node == node
        and covers(pause.from_ms, pause.until_ms, now_ms)
    }
  }

  active = @faults.filter(fault => fault.is_active(now_ms))
  if active.any(fault => fault is :crash(crash) and crash.node == node) { return :crashed }
  if active.any(fault => fault is :pause(pause) and pause.node == node) { return :paused }
  :running
}

// How long nodes spend crashed during a run, added up over all of them.
pub fn crashed_node_ms(faults: [Fault], duration_ms: LengthMs) -> Int {
  var longest = Map<NodeId, Int>()
  for fault in faults {
    :crash(crash) = fault else continue
    edit down_ms = longest.get_or_insert(crash.node, 0)
    down_ms = max(down_ms, duration_ms - crash.at_ms)
  }

  longest.values().sum()
}
