// The values that a sweep tries for each parameter. It runs every combination, with every seed.
import error
import ./gossip/cluster { ClusterSize }
import ./gossip/scenario { LengthMs, LossRate, Parameters, PeerCount, ProbeIntervalMs }

const max_runs = 2000

pub data Grid {
  cluster_size: List<ClusterSize>,
  probe_interval_ms: List<ProbeIntervalMs>,
  fanout: List<PeerCount>,
  suspicion_timeout_ms: List<LengthMs>,
  indirect_probes: List<PeerCount>,
  loss_rate: List<LossRate> = [0.0],
}

// Returns the parameters and the seed of each run. Fails with 400 if there would be none, too many,
// or the same run twice, which would count twice in a rate.
pub fn Grid.runs(self, seeds: [Int]) -> List<(Parameters, Int)> {
  var count = times_choices(1, @cluster_size, "cluster_size")
  count = times_choices(count, @probe_interval_ms, "probe_interval_ms")
  count = times_choices(count, @fanout, "fanout")
  count = times_choices(count, @suspicion_timeout_ms, "suspicion_timeout_ms")
  count = times_choices(count, @indirect_probes, "indirect_probes")
  count = times_choices(count, @loss_rate, "loss_rate")
  count = times_choices(count, seeds, "seeds")

  // A run's number is read as digits, one for each list, with the seed changing fastest.
  List.filled_by(count, number => {
    var rest = number
    seed = choose(edit rest, seeds)
    parameters = Parameters {
      loss_rate: choose(edit rest, @loss_rate),
      indirect_probes: choose(edit rest, @indirect_probes),
      suspicion_timeout_ms: choose(edit rest, @suspicion_timeout_ms),
      fanout: choose(edit rest, @fanout),
      probe_interval_ms: choose(edit rest, @probe_interval_ms),
      cluster_size: choose(edit rest, @cluster_size),
    }

    (parameters, seed)
  })
}

fn times_choices<T: Equal>(count: Int, choices: [T], name: Literal) -> Int {
  error.check(not choices.is_empty(), "{name} needs at least one value", "bad_sweep")
  error.check(
    count * choices.size <= max_runs,
    "a sweep can have at most {max_runs} runs",
    "bad_sweep",
  )
  for at, choice in choices {
    error.check(not choices[..at].has(choice), "{name} has a value twice", "bad_sweep")
  }

  count * choices.size
}

fn choose<T: Copy + Owned>(edit rest: Int, choices: [T]) -> T {
  choice = choices[rest % choices.size]
  rest /= choices.size
  choice
}
