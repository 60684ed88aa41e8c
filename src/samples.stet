// What comparisons and rankings take from each of a sweep's runs.
import server/http
import ./access { Viewer }
import ./gossip/detection { Detection }
import ./results
import ./state { Run, State }
import ./sweeps
import ./gossip/scenario

// For a route that may read the detection times of 20 sweeps.
pub const route_options = http.Options { cpu: 30s }

// A death's `detection_ms`, or `undetected`, which sorts as slower than any time. A ranking may
// hold 20 million of these.
pub type Delay = u32

pub const undetected: Delay = 0xffff_ffff

pub fn known_ms(delay: Delay) -> Int? {
  if delay == undetected { none } else { Int(delay) }
}

// `delays` has an item for each real death of a finished run, and is empty for any other run. It's
// none if the run's deaths haven't been measured yet.
pub data Sample { id: Text, run: Run, crashed_node_ms: Int, delays: Frozen<List<Delay>>? }

// Returns a sweep's runs in the order that they're listed in.
pub fn of_sweep(state: State, viewer: Viewer, sweep_id: Str) -> List<Sample> {
  sweep = viewer.open(state.sweeps.get(viewer.key(sweep_id)))
  script = viewer.open(state.scripts.get(viewer.key(sweep_id)))
  crashed_node_ms = scenario.crashed_node_ms(script.faults, sweep.duration_ms)
  sweeps.runs_of(state, viewer, sweep_id).map(((id, run)) => {
    delays =
      results.measured_deaths(state, viewer, id, run).map(deaths => Frozen.of(delays_of(deaths)))
    Sample { id, run, crashed_node_ms, delays }
  })
}

fn delays_of(deaths: [Detection]) -> List<Delay> {
  deaths.map(death => if death.detection_ms is some(ms) { Delay(ms) } else { undetected })
}

// Returns every delay of these runs, or none if one of them hasn't been measured.
pub fn pooled(samples: [Sample]) -> List<Delay>? {
  var all = List<Delay>()
  all.reserve(samples.sum(sample => sample.delays?.size else 0))
  for sample in samples { all.extend(try sample.delays) }
  all
}
