import ./cluster { Process }
import ./reports { Report }

const dead = Report { status: :dead }

test "a real death is missed until every survivor knows of it" {
  var cluster = Cluster(3)
  cluster.set_process(2, :crashed)
  _ = cluster.learn(0, 2, dead)
  expect Outcome.of(cluster).real_deaths
    == [RealDeath { node: 2, aware: 1, unaware: 1, is_missed: true }]
  expect Outcome.of(cluster).counts() == Counts { real_deaths: 1, missed_deaths: 1 }

  _ = cluster.learn(1, 2, dead)
  expect Outcome.of(cluster).counts() == Counts { real_deaths: 1 }
}

test "when nobody survives, every death is missed" {
  var cluster = Cluster(2)
  for node in 0..2 { cluster.set_process(node, :crashed) }
  expect Outcome.of(cluster).counts() == Counts { real_deaths: 2, missed_deaths: 2 }
}

test "a false death stays in the report though the node crashes later" {
  var cluster = Cluster(2)
  cluster.set_process(1, :paused)
  _ = cluster.learn(0, 1, dead)
  cluster.set_process(1, :crashed)
  expect Outcome.of(cluster).false_deaths == [FalseDeaths { node: 1, count: 1, while_paused: 1 }]
  expect Outcome.of(cluster).counts()
    == Counts { false_deaths: 1, false_deaths_while_paused: 1, real_deaths: 1 }
}

test "the counts add up every incarnation of every node, and those while paused apart" {
  var cluster = Cluster(3)
  deaths: List<(NodeId, Process)> = [
    (1, :running),
    (1, :paused),
    (1, :running),
    (2, :paused),
    (2, :paused),
  ]

  for (node, process) in deaths {
    report = Report { ..cluster.view(node, node), status: :dead }
    cluster.set_process(node, process)
    expect cluster.learn(0, node, report) == :false_death
    cluster.set_process(node, :running)
    expect cluster.learn(node, node, report) == :refuted
  }

  expect Outcome.of(cluster).false_deaths == [
    FalseDeaths { node: 1, count: 3, while_paused: 1 },
    FalseDeaths { node: 2, count: 2, while_paused: 2 },
  ]
  expect Outcome.of(cluster).counts() == Counts { false_deaths: 5, false_deaths_while_paused: 3 }
}
