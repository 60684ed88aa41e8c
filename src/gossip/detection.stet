// How long each real death takes to be detected. It's worked out from the event log alone, so a
// stored log gives the same times as a run that's in progress.
import json { Json }
import ./cluster { ClusterSize, NodeId }
import ./events { Event }
import ./scenario { TimeMs }

// Both times count from the crash, and are none if their moment never comes. The first is to when
// some running node sees it as dead, and the second to when every running node does.
pub data Detection {
  node: NodeId,
  crashed_at_ms: TimeMs,
  first_detection_ms: TimeMs? = none,
  detection_ms: TimeMs? = none,
}

pub Detection is Json { writes_null = true }

// `seen_dead_by` has an item for each node, running or not.
data Member { seen_dead_by: List<Bool>, death: Detection? = none }

// Follows a log. A millisecond is judged only once all of its events are in, and `unjudged` has the
// members that those events have touched so far.
pub type Detector {
  is_running: List<Bool>,
  members: List<Member>,
  unjudged: Set<NodeId> = Set(),
  now_ms: TimeMs = 0,
}

pub fn Detector.new(size: ClusterSize) -> Detector {
  Detector {
    is_running: List.filled(size, true),
    members: List.filled(size, Member { seen_dead_by: List.filled(size, false) }),
  }
}

// `log` is the next part of the log, which may end in the middle of a millisecond.
pub fn Detector.follow(edit self, log: [Event]) {
  for event in log {
    if event.at_ms != @now_ms {
      @end_millisecond()
      @now_ms = event.at_ms
    }

    @note(event)
  }
}

// Call this once it has followed the whole log. Returns the real deaths in node order.
pub fn Detector.finish(take self) -> List<Detection> {
  @end_millisecond()
  @members.filter_map(member => member.death)
}

fn Detector.note(edit self, event: Event) {
  Event { node, member, kind, .. } = event
  if event.new_view() is some(report) {
    @members[member].seen_dead_by[node] = report.status is :dead
    if @members[member].death is not none { @unjudged.add(member) }
  } else if kind is :paused | :resumed | :crashed {
    @is_running[node] = kind is :resumed
    if kind is :crashed {
      @members[node].death = Detection { node, crashed_at_ms: @now_ms }
    }

    // Whose views count has changed, which can complete any detection.
    for id, other in @members {
      if other.death is not none { @unjudged.add(id) }
    }
  }
}

fn Detector.end_millisecond(edit self) {
  for id in @unjudged { @members[id].judge(@is_running, @now_ms) }
  @unjudged.clear()
}

fn Member.judge(edit self, is_running: [Bool], now_ms: TimeMs) {
  var death = @death else return
  if death.detection_ms is not none { return }

  var is_anyone_aware = false, is_anyone_unaware = false
  for node, sees_dead in @seen_dead_by {
    if not is_running[node] { continue }
    if sees_dead { is_anyone_aware = true } else { is_anyone_unaware = true }
  }

  if not is_anyone_aware { return }
  elapsed_ms = now_ms - death.crashed_at_ms
  if death.first_detection_ms is none { death.first_detection_ms = elapsed_ms }
  if not is_anyone_unaware { death.detection_ms = elapsed_ms }
  @death = death
}
