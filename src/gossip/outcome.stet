// What a finished run reports: its false deaths, and whether its real ones were noticed.
import json { Json }
import ./cluster { Cluster, NodeId }

// `count` is how many of the node's incarnations were declared dead, including those while paused.
pub data FalseDeaths { node: NodeId, count: Size, while_paused: Size }

// How many of the surviving nodes see a crashed one as dead at the end, and how many don't.
pub data RealDeath { node: NodeId, aware: Size, unaware: Size, is_missed: Bool }

pub data Outcome { false_deaths: List<FalseDeaths>, real_deaths: List<RealDeath> }
pub Outcome is Json

pub fn Outcome.of(cluster: Cluster) -> Outcome {
  // Every false death on record is reported, and nothing else is.
  claim every id, node in cluster.nodes {
    node.verdicts.all(verdict => verdict is :not_declared)
      or any entry in result.false_deaths { entry.node == id }
  }

  claim every entry in result.false_deaths {
    entry.node < cluster.nodes.size
      and entry.count > 0
      and entry.count
        == cluster.nodes[entry.node].verdicts.count(verdict => verdict is not :not_declared)
  }

  var false_deaths = List<FalseDeaths>(), real_deaths = List<RealDeath>()
  for id, node in cluster.nodes {
    count = node.verdicts.count(verdict => verdict is not :not_declared)
    while_paused = node.verdicts.count(verdict => verdict is :while_paused)
    if count > 0 {
      false_deaths.push(FalseDeaths { node: id, count, while_paused })
    }

    if node.process is :crashed { real_deaths.push(real_death(cluster, id)) }
  }

  Outcome { false_deaths, real_deaths }
}

fn real_death(cluster: Cluster, crashed: NodeId) -> RealDeath {
  survivors = cluster.nodes.count(node => node.process is not :crashed)
  aware = cluster.nodes.count(node => {
    node.process is not :crashed and node.view[crashed].status is :dead
  })

  is_missed = aware < survivors or survivors == 0
  RealDeath { node: crashed, aware, unaware: survivors - aware, is_missed }
}

pub data Counts {
  false_deaths: Size = 0,
  false_deaths_while_paused: Size = 0,
  real_deaths: Size = 0,
  missed_deaths: Size = 0,
}

pub fn Outcome.counts(self) -> Counts {
  Counts {
    false_deaths: @false_deaths.sum(entry => entry.count),
    false_deaths_while_paused: @false_deaths.sum(entry => entry.while_paused),
    real_deaths: @real_deaths.size,
    missed_deaths: @real_deaths.count(death => death.is_missed),
  }
}
