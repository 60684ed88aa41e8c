// How long each real death takes to be detected. It's worked out from the event log alone, so a
// stored log gives the same times as a run that's in progress.
import json { Json }
import ./cluster { ClusterSize, NodeId }
import ./events { Event }
import ./scenario { TimeMs }

// Both times count from the crash, and are none if their moment never comes. The first is to when
// some running node sees it as dead, and the second to when every running node does.
pub data Detection {
  node: NodeId,
  crashed_at_ms: TimeMs,
  first_detection_ms: TimeMs? = none,
  detection_ms: TimeMs? = none,
}

pub Detection is Json { writes_null = true }

// `seen_dead_by` has an item for each node, running or not.
data Member { seen_dead_by: List<Bool>, death: Detection? = none }

// Follows a log. A millisecond is judged only once all of its events are in, and `unjudged` has the
// members that those events have touched so far.
pub type Detector {
  is_running: List<Bool>,
  members: List<Member>,
  unjudged: Set<NodeId> = Set(),
  now_ms: TimeMs = 0,
}
  claim every member in @members { member.seen_dead_by.size == @is_running.size }

  // Judging any other member would change nothing, so no moment is passed over.
  claim every id, member in @members { @unjudged.has(id) or is_up_to_date(member, @is_running) }

spec fn someone_knows(member: Member, is_running: [Bool]) -> Bool {
  any node, runs in is_running { runs and member.seen_dead_by.get(node) == true }
}

spec fn everyone_knows(member: Member, is_running: [Bool]) -> Bool {
  (any runs in is_running { runs })
    and every node, runs in is_running { not runs or member.seen_dead_by.get(node) == true }
}

spec fn is_up_to_date(member: Member, is_running: [Bool]) -> Bool {
  death = member.death else return true
  death.detection_ms is not none
    or not everyone_knows(member, is_running)
      and (death.first_detection_ms is not none or not someone_knows(member, is_running))
}

// A time that's known stays. Any other becomes this moment's just if its condition holds.
spec fn is_judged(was: Member, now: Member, is_running: [Bool], now_ms: Int) -> Bool {
  if now.seen_dead_by != was.seen_dead_by { return false }
  before = was.death else return now.death is none
  after = now.death else return false
  if before.detection_ms is not none { return after == before }

  elapsed_ms = now_ms - before.crashed_at_ms
  after.node == before.node
    and after.crashed_at_ms == before.crashed_at_ms
    and is_timed(
      before.first_detection_ms,
      after.first_detection_ms,
      someone_knows(was, is_running),
      elapsed_ms,
    )
    and is_timed(none, after.detection_ms, everyone_knows(was, is_running), elapsed_ms)
}

spec fn is_timed(was: TimeMs?, now: TimeMs?, has_come: Bool, elapsed_ms: Int) -> Bool {
  if was is none and has_come { now is some(ms) and ms == elapsed_ms } else { now == was }
}

pub fn Detector.new(size: ClusterSize) -> Detector {
  Detector {
    is_running: List.filled(size, true),
    members: List.filled(size, Member { seen_dead_by: List.filled(size, false) }),
  }
}

// `log` is the next part of the log, which may end in the middle of a millisecond.
pub fn Detector.follow(edit self, log: [Event]) {
  for event in log {
    if event.at_ms != @now_ms {
      @end_millisecond()
      @now_ms = event.at_ms
    }

    @note(event)
  }
}

// Call this once it has followed the whole log. Returns the real deaths in node order.
pub fn Detector.finish(take self) -> List<Detection> {
  @end_millisecond()
  @members.filter_map(member => member.death)
}

fn Detector.note(edit self, event: Event) {
  Event { node, member, kind, .. } = event
  if event.new_view() is some(report) {
    @members[member].seen_dead_by[node] = report.status is :dead
    if @members[member].death is not none { @unjudged.add(member) }
  } else if kind is :paused | :resumed | :crashed {
    @is_running[node] = kind is :resumed
    if kind is :crashed {
      @members[node].death = Detection { node, crashed_at_ms: @now_ms }
    }

    // Whose views count has changed, which can complete any detection.
    for id, other in @members {
      if other.death is not none { @unjudged.add(id) }
    }
  }
}

fn Detector.end_millisecond(edit self) {
  claim @members.size == (old @members).size
  claim every id, was in old @members { is_judged(was, @members[id], @is_running, @now_ms) }

  for id in @unjudged { @members[id].judge(@is_running, @now_ms) }
  @unjudged.clear()
}

fn Member.judge(edit self, is_running: [Bool], now_ms: TimeMs) {
  require @seen_dead_by.size == is_running.size
  claim is_judged(old self, self, is_running, now_ms)

  var death = @death else return
  if death.detection_ms is not none { return }

  var is_anyone_aware = false, is_anyone_unaware = false
  for node, sees_dead in @seen_dead_by {
    invariant is_anyone_aware == any at in 0..node { is_running[at] and @seen_dead_by[at] }
    invariant is_anyone_unaware == any at in 0..node { is_running[at] and not @seen_dead_by[at] }

    if not is_running[node] { continue }
    if sees_dead { is_anyone_aware = true } else { is_anyone_unaware = true }
  }

  if not is_anyone_aware { return }
  elapsed_ms = now_ms - death.crashed_at_ms
  if death.first_detection_ms is none { death.first_detection_ms = elapsed_ms }
  if not is_anyone_unaware { death.detection_ms = elapsed_ms }
  @death = death
}
