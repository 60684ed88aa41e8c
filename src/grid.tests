const two_of_each = Grid {
  cluster_size: [4, 8],
  probe_interval_ms: [100, 200],
  fanout: [1, 2],
  suspicion_timeout_ms: [300, 600],
  indirect_probes: [0, 3],
  loss_rate: [0.0, 0.5],
}

test "every combination is run once with every seed" {
  runs = two_of_each.runs([7, 8, 9])
  expect runs.size == 64 * 3 and runs.all(run => runs.count(other => other == run) == 1)
  expect runs[..4].map(run => (run.0.loss_rate, run.1)) == [(0.0, 7), (0.0, 8), (0.0, 9), (0.5, 7)]
}

test "an empty list, a repeated value or too many runs is refused" {
  expect two_of_each.runs([]) fails error.Error { status: 400, .. }
  expect two_of_each.runs([1, 2, 1]) fails error.Error { status: 400, .. }
  expect Grid { ..two_of_each, fanout: [2, 2] }.runs([1]) fails error.Error { status: 400, .. }
  expect two_of_each.runs(List.filled_by(31, seed => seed)).size == 1984
  expect two_of_each.runs(List.filled_by(32, seed => seed)) fails error.Error { status: 400, .. }
}
