// The members whose reports a node is still spreading.
import ./cluster { ClusterSize, NodeId }

// About as many as fit in one UDP datagram.
const max_per_message = 32

// `sends_left` has a count for each member, which is above 0 while that member is in `queue`.
pub type News { queue: Deque<NodeId> = Deque(), sends_left: List<u8> }

pub fn News.new(size: ClusterSize) -> News { News { sends_left: List.filled(size, u8(0)) } }

pub fn News.is_empty(self) -> Bool { @queue.is_empty() }

// As in SWIM, a report is sent a multiple of log(cluster size) times, which nearly always gets it
// to everyone.
pub fn News.add(edit self, member: NodeId) {
  if @sends_left[member] == 0 { @queue.push_front(member) }
  @sends_left[member] = u8(3 * @sends_left.size.bit_width())
}

// Returns the members to report on in the next message. If they don't all fit, they take turns.
pub fn News.next_batch(edit self) -> List<NodeId> {
  var batch = List<NodeId>()
  for _ in 0..min(@queue.size, max_per_message) {
    member = @queue.pop_front() else panic("the queue had this many")
    @sends_left[member] -= 1
    if @sends_left[member] > 0 { @queue.push_back(member) }
    batch.push(member)
  }

  batch
}
