// What comparisons and rankings take from each of a sweep's runs.
import error
import server/http
import ./access { Viewer }
import ./gossip/detection { Detection }
import ./results
import ./state { Run, State }
import ./sweeps
import ./gossip/scenario

// For a route that may read the detection times of 20 sweeps.
pub const route_options = http.Options { cpu: 30s }

// A death's `detection_ms`, or `undetected`, which sorts as slower than any time. A ranking may
// hold 20 million of these.
pub type Delay = u32

pub const undetected: Delay = 0xffff_ffff

pub fn known_ms(delay: Delay) -> Int? {
  if delay == undetected { none } else { Int(delay) }
}

// `delays` has an item for each real death of a finished run, and is empty for any other run. It's
// none if the run's deaths haven't been measured yet. Grouping samples copies them, so their large
// parts are shared.
pub data Sample { id: Text, run: Frozen<Run>, crashed_node_ms: Int, delays: Frozen<List<Delay>>? }

pub fn Sample.of(
  take id: Text,
  take run: Run,
  crashed_node_ms: Int,
  measured: List<Detection>?,
) -> Sample {
  delays = measured.map(deaths => Frozen.of(delays_of(deaths)))
  Sample { id, run: Frozen.of(run), crashed_node_ms, delays }
}

pub fn Sample.is_cancelled(self) -> Bool { @run.progress is :cancelled }

pub fn of_sweep(state: State, viewer: Viewer, sweep_id: Str) -> List<Sample> {
  map_sweep(state, viewer, sweep_id, (sample, _) => sample)
}

// Passes `f` each of a sweep's runs, in the order that they're listed in, with its real deaths if
// they've been measured.
pub fn map_sweep<T: Owned>(
  state: State,
  viewer: Viewer,
  sweep_id: Str,
  f: fn(take Sample, List<Detection>?) -> T fails error.Error,
) -> List<T> {
  sweep = viewer.open(state.sweeps.get(viewer.key(sweep_id)))
  script = viewer.open(state.scripts.get(viewer.key(sweep_id)))
  crashed_node_ms = scenario.crashed_node_ms(script.faults, sweep.duration_ms)
  var all = List<T>()
  for (id, run) in take sweeps.runs_of(state, viewer, sweep_id) {
    measured = results.measured_deaths(state, viewer, id, run)
    all.push(f(Sample.of(id, run, crashed_node_ms, measured), measured))
  }

  all
}

fn delays_of(deaths: [Detection]) -> List<Delay> {
  claim result.size == deaths.size
  claim every at, death in deaths {
    if death.detection_ms is some(ms) { result[at] == ms } else { result[at] == undetected }
  }

  deaths.map(death => if death.detection_ms is some(ms) { Delay(ms) } else { undetected })
}

pub spec fn Sample.undetected_count(self) -> Int {
  if @delays is some(delays) { delays.count(delay => delay == undetected) } else { 0 }
}

// Whether the run has been measured, and each of its real deaths was detected within this time.
pub spec fn Sample.is_detected_within(self, limit_ms: Int) -> Bool {
  @delays is some(delays) and every delay in delays { delay != undetected and delay <= limit_ms }
}

// Returns every delay of these runs, or none if one of them hasn't been measured.
pub fn pooled(samples: [Sample]) -> List<Delay>? {
  claim (result is none) == any sample in samples { sample.delays is none }
  claim if result is some(delays) {
    delays.count(delay => delay == undetected) == samples.sum(sample => sample.undetected_count())
      and every sample in samples {
        sample.delays is some(own) and every delay in own { delays.has(delay) }
      }
  }

  var all = List<Delay>()
  all.reserve(samples.sum(sample => sample.delays?.size else 0))
  for sample in samples { all.extend(try sample.delays) }
  all
}
