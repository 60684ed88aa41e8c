const suspect = Report { status: :suspect }
const dead = Report { status: :dead }

test "a node refutes a suspicion once, and the refutation clears it" {
  var cluster = Cluster(3)
  expect cluster.learn(0, 1, suspect) == :merged
  expect cluster.learn(0, 1, Report {}) == :ignored

  expect cluster.learn(1, 1, suspect) == :refuted
  expect cluster.learn(1, 1, dead) == :ignored
  expect cluster.learn(0, 1, cluster.view(1, 1)) == :merged
  expect cluster.view(0, 1) == Report { status: :alive, incarnation: 1 }
}

test "each incarnation is one false death, however many nodes come to believe it" {
  var cluster = Cluster(3)
  expect cluster.learn(0, 1, dead) == :false_death
  expect cluster.learn(2, 1, dead) == :merged
  expect cluster.learn(1, 1, dead) == :refuted

  cluster.set_process(1, :paused)
  expect cluster.learn(2, 1, Report { status: :dead, incarnation: 1 }) == :false_death
  expect cluster.nodes[1].declarations == [:while_running, :while_paused]
}

test "a late declaration about an earlier incarnation is a false death too" {
  var cluster = Cluster(3)
  expect cluster.learn(1, 1, suspect) == :refuted
  expect cluster.learn(0, 1, Report { status: :dead, incarnation: 1 }) == :false_death
  expect cluster.learn(2, 1, dead) == :false_death
}

test "declaring a crashed node dead isn't a false death" {
  var cluster = Cluster(2)
  cluster.set_process(1, :crashed)
  expect cluster.learn(0, 1, dead) == :merged
  expect cluster.nodes[1].declarations == [:not_declared]
}
