// The entries of a run's event log, and the compact form that they're stored in.
import bytes { Bytes }
import json { Json }
import ./cluster { NodeId }
import ./reports { Report, Status }
import ./scenario { TimeMs }

// `code` is what's stored, so never change or reuse one. A kind has a `new_status` if it changes
// the node's view of the member.
pub table Kind  | code: Int | new_status: Status? {
  paused        | 0         | none
  resumed       | 1         | none
  crashed       | 2         | none
  probe_failed  | 3         | none
  suspected     | 4         | :suspect
  declared_dead | 5         | :dead
  refuted       | 6         | :alive
  heard_alive   | 7         | :alive
  heard_suspect | 8         | :suspect
  heard_dead    | 9         | :dead
  false_death   | 10        | none
}

// Something that happened at `node`. `member` is whom it's about, which may be the node itself, and
// `incarnation` is that member's, as far as the node knows.
pub data Event { at_ms: TimeMs, node: NodeId, kind: Kind, member: NodeId, incarnation: u32 }
pub Event is Json

// Returns what the node believes about the member from now on, if this event changed that.
pub fn Event.new_view(self) -> Report? {
  Report { status: try @kind.new_status, incarnation: @incarnation }
}

// A list of numbers is written at the width of its largest. So each field has a list of its own,
// and each time is stored as the gap since the one before.
data Columns {
  start_ms: Int,
  gaps_ms: List<Int>,
  nodes: List<NodeId>,
  codes: List<Int>,
  members: List<NodeId>,
  incarnations: List<u32>,
}

Columns is Bytes { is_saved = true }

pub fn pack(events: [Event]) -> List<u8> {
  bytes.encode(Columns {
    start_ms: events.first()?.at_ms else 0,
    gaps_ms: List.filled_by(events.size, i => events[i].at_ms - events[max(i - 1, 0)].at_ms),
    nodes: events.map(event => event.node),
    codes: events.map(event => event.kind.code),
    members: events.map(event => event.member),
    incarnations: events.map(event => event.incarnation),
  })
}

// `packed` has to come from `pack`.
pub fn unpack(packed: [u8]) -> List<Event> {
  columns = bytes.try_decode<Columns>(packed) else panic("the events were packed as columns")
  var events = List<Event>(), at_ms = columns.start_ms
  for i, code in columns.codes {
    at_ms += columns.gaps_ms[i]
    events.push(Event {
      at_ms,
      node: columns.nodes[i],
      kind: Kind.all.first_where(kind => kind.code == code) else panic("a code is never retired"),
      member: columns.members[i],
      incarnation: columns.incarnations[i],
    })
  }

  events
}
