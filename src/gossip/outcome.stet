// What a finished run reports: its false deaths, and whether its real ones were noticed.
import json { Json }
import ./cluster { Cluster, Node, NodeId }

// `count` is how many of the node's incarnations were declared dead, including those while paused.
pub data FalseDeaths { node: NodeId, count: Size, while_paused: Size }

// How many of the surviving nodes see a crashed one as dead at the end, and how many don't.
pub data RealDeath { node: NodeId, aware: Size, unaware: Size, is_missed: Bool }

pub data Outcome { false_deaths: List<FalseDeaths>, real_deaths: List<RealDeath> }
pub Outcome is Json

pub fn Outcome.of(cluster: Cluster) -> Outcome {
  // Every false death on record is reported, and nothing else is.
  claim every id, node in cluster.nodes {
    node.declarations.all(declaration => declaration is :not_declared)
      or any entry in result.false_deaths { entry.node == id }
  }

  claim every entry in result.false_deaths {
    entry.node < cluster.nodes.size
      and entry.count > 0
      and entry.count == times_declared(cluster.nodes[entry.node])
      and entry.while_paused == times_declared_while_paused(cluster.nodes[entry.node])
  }

  // Every crashed node is reported, and no other.
  claim every id, node in cluster.nodes {
    (node.process is :crashed) == any death in result.real_deaths { death.node == id }
  }

  claim every death in result.real_deaths {
    death.node < cluster.nodes.size and death.is_missed == not is_noticed(cluster, death.node)
  }

  // No node is listed twice.
  claim every i in 0..result.false_deaths.size {
    every j in 0..i { result.false_deaths[j].node < result.false_deaths[i].node }
  }

  claim every i in 0..result.real_deaths.size {
    every j in 0..i { result.real_deaths[j].node < result.real_deaths[i].node }
  }

  // The totals that users read are those of the whole cluster.
  claim if result.counts() returns counts {
    counts.false_deaths == cluster.nodes.sum(node => times_declared(node))
      and counts.false_deaths_while_paused
        == cluster.nodes.sum(node => times_declared_while_paused(node))
      and counts.real_deaths == cluster.nodes.count(node => node.process is :crashed)
  }

  var false_deaths = List<FalseDeaths>(), real_deaths = List<RealDeath>()
  for id, node in cluster.nodes {
    invariant false_deaths.sum(entry => entry.count)
      == cluster.nodes[..id].sum(it => times_declared(it))
    invariant false_deaths.sum(entry => entry.while_paused)
      == cluster.nodes[..id].sum(it => times_declared_while_paused(it))
    invariant real_deaths.size == cluster.nodes[..id].count(it => it.process is :crashed)

    count = node.declarations.count(declaration => declaration is not :not_declared)
    while_paused = node.declarations.count(declaration => declaration is :while_paused)
    if count > 0 {
      false_deaths.push(FalseDeaths { node: id, count, while_paused })
    }

    if node.process is :crashed { real_deaths.push(real_death(cluster, id)) }
  }

  Outcome { false_deaths, real_deaths }
}

spec fn times_declared(node: Node) -> Int {
  node.declarations.count(declaration => declaration is :while_running | :while_paused)
}

spec fn times_declared_while_paused(node: Node) -> Int {
  node.declarations.count(declaration => declaration is :while_paused)
}

// Someone survives, and every survivor sees `crashed` as dead.
spec fn is_noticed(cluster: Cluster, crashed: Int) -> Bool {
  (any node in cluster.nodes { node.process is not :crashed }) and every node in cluster.nodes {
    node.process is :crashed or node.view.get(crashed)?.status == :dead
  }
}

fn real_death(cluster: Cluster, crashed: NodeId) -> RealDeath {
  claim result.node == crashed and result.is_missed == not is_noticed(cluster, crashed)

  survivors = cluster.nodes.count(node => node.process is not :crashed)
  aware = cluster.nodes.count(node => {
    node.process is not :crashed and node.view[crashed].status is :dead
  })

  is_missed = aware < survivors or survivors == 0
  RealDeath { node: crashed, aware, unaware: survivors - aware, is_missed }
}

pub data Counts {
  false_deaths: Size = 0,
  false_deaths_while_paused: Size = 0,
  real_deaths: Size = 0,
  missed_deaths: Size = 0,
}

pub fn Outcome.counts(self) -> Counts {
  claim result.false_deaths == @false_deaths.sum(entry => entry.count)
  claim result.false_deaths_while_paused == @false_deaths.sum(entry => entry.while_paused)
  claim result.real_deaths == @real_deaths.size
  claim result.missed_deaths == @real_deaths.count(death => death.is_missed)

  Counts {
    false_deaths: @false_deaths.sum(entry => entry.count),
    false_deaths_while_paused: @false_deaths.sum(entry => entry.while_paused),
    real_deaths: @real_deaths.size,
    missed_deaths: @real_deaths.count(death => death.is_missed),
  }
}
