// Every node's view of every member, and the record of false deaths. `Cluster.learn` is the only
// way to change a view, so the protocol's rules hold whatever the network and the timers do.
import ./reports { merge, Report }

pub const max_nodes = 512

pub type ClusterSize = Int where 2 <= it <= max_nodes
pub type NodeId = Int where 0 <= it < max_nodes

pub type Process = running | paused | crashed

// Whether one incarnation of a node was falsely declared dead, and what it was doing at the time.
pub type Declaration = not_declared | while_running | while_paused

// `view` has a report for each member, including the node itself. `declarations` has one item for
// each incarnation that the node has had.
pub data Node {
  view: List<Report>,
  process: Process = :running,
  declarations: List<Declaration> = [:not_declared],
}

pub type Cluster { pub readonly nodes: List<Node> }
  claim every id, node in @nodes {
    node.view.size == @nodes.size
      and node.view[id].status is :alive
      and node.declarations.size == Int(node.view[id].incarnation) + 1
  }

  // Nobody holds an incarnation for a member that the member hasn't reached itself.
  claim every node in @nodes {
    every member, report in node.view { report.incarnation < @nodes[member].declarations.size }
  }

  // Whoever is dead in any view, and hasn't crashed, is on record as a false death.
  claim every node in @nodes {
    every member, report in node.view {
      if report.status is :dead and @nodes[member].process is not :crashed {
        @nodes[member].declarations[report.incarnation] is not :not_declared
      }
    }
  }

  // No incarnation ever decreases, in any view, and no false death is ever taken off the record.
  claim every method { @comes_after(old self) }

pub spec fn Cluster.comes_after(self, earlier: Cluster) -> Bool {
  @nodes.size == earlier.nodes.size and every id, was in earlier.nodes { follows(was, @nodes[id]) }
}

spec fn follows(was: Node, now: Node) -> Bool {
  now.view.size == was.view.size
    and now.declarations.size >= was.declarations.size
    and (every member, held in was.view { now.view[member].incarnation >= held.incarnation })
    and (every at, declaration in was.declarations {
      declaration is :not_declared or now.declarations[at] == declaration
    })
}

// Every node starts out knowing that every member is alive, at incarnation 0.
pub fn Cluster.new(size: ClusterSize) -> Cluster {
  Cluster { nodes: List.filled(size, Node { view: List.filled(size, Report {}) }) }
}

// What `node` believes about `member`.
pub fn Cluster.view(self, node: NodeId, member: NodeId) -> Report { @nodes[node].view[member] }

spec fn Cluster.declaration(self, member: NodeId, incarnation: u32) -> Declaration {
  @nodes[member].declarations[incarnation]
}

pub fn Cluster.set_process(edit self, node: NodeId, process: Process) {
  require node < @nodes.size
  require @nodes[node].process is not :crashed or process is :crashed  // A crash is final.
  claim @nodes == (old @nodes).with_item_at(node, Node { ..(old @nodes)[node], process })

  @nodes[node].process = process
}

// `false_death` is a merge that was the first to have this incarnation of a live member as dead.
pub type Effect = ignored | merged | false_death | refuted

// Gives `node` a report about `member`, which it heard from another node or concluded itself.
pub fn Cluster.learn(edit self, node: NodeId, member: NodeId, report: Report) -> Effect {
  require node < @nodes.size and member < @nodes.size
  require report.incarnation <= @view(member, member).incarnation

  spec held = (old self).view(node, member)
  claim if member != node { @view(node, member) == merge(held, report) }

  // A node answers a report that it's suspect or dead with a higher incarnation, unless it has one.
  claim if member == node and report.status is not :alive {
    @view(node, member).incarnation > report.incarnation
  }

  claim if member == node and merge(held, report) == held { @view(node, member) == held }
  claim (result is :ignored) == (@view(node, member) == held)

  // No other report changes. So a node's own incarnation rises only when that node refutes.
  claim every id, was in old @nodes {
    every about, kept in was.view {
      (id, about) == (node, member) or @nodes[id].view[about] == kept
    }
  }

  // Nothing else is recorded as a false death.
  claim every id, subject in @nodes {
    every at, declaration in subject.declarations {
      declaration is :not_declared
        or (old @nodes)[id].declarations.get(at) == declaration
        or (id == member
          and @view(node, member) == Report { status: :dead, incarnation: report.incarnation }
          and at == report.incarnation
          and subject.process is not :crashed)
    }
  }

  // A new false death is reported to the caller, and says what the member's process was doing.
  claim (result is :false_death)
    == (@declaration(member, report.incarnation)
      != (old self).declaration(member, report.incarnation))
  claim if result is :false_death {
    (@declaration(member, report.incarnation) is :while_paused)
      == (@nodes[member].process is :paused)
  }

  claim every id, was in old @nodes { @nodes[id].process == was.process }

  previous = @view(node, member)
  merged = merge(previous, report)
  if merged == previous { return :ignored }

  if member == node {
    @nodes[node].view[node] = Report { status: :alive, incarnation: previous.incarnation + 1 }
    @nodes[node].declarations.push(:not_declared)
    return :refuted
  }

  @nodes[node].view[member] = merged
  edit subject = @nodes[member]
  if merged.status is not :dead or subject.process is :crashed { return :merged }
  if subject.declarations[merged.incarnation] is not :not_declared { return :merged }
  subject.declarations[merged.incarnation] = if subject.process is :paused {
    :while_paused
  } else {
    :while_running
  }

  :false_death
}
