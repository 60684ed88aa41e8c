// What comparisons and rankings take from each of a sweep's runs.
import server/http
import ./access { Viewer }
import ./gossip/detection { Detection }
import ./results
import ./state { Run, State }
import ./sweeps
import ./gossip/scenario { TimeMs }

// For a route that may read the detection times of 20 sweeps.
pub const route_options = http.Options { cpu: 30s }

// A death's `detection_ms`, or `undetected`, which sorts as slower than any time. A ranking may
// hold 20 million of these.
pub type Delay = u32

pub const undetected: Delay = 0xffff_ffff

pub fn known_ms(delay: Delay) -> Int? {
  if delay == undetected { none } else { Int(delay) }
}

// `delays` has an item for each real death of a finished run, and is empty for any other run. It's
// none if the run's deaths haven't been measured yet. `crashes_ms` has when each of those deaths
// happened. A fair death is one that had no head start.
pub data Sample {
  id: Text,
  run: Run,
  crashed_node_ms: Int,
  delays: Frozen<List<Delay>>? = none,
  crashes_ms: Frozen<List<TimeMs>>,
  has_fair_death: Bool = false,
}

pub fn Sample.of(id: Str, run: Run, crashed_node_ms: Int, measured: List<Detection>?) -> Sample {
  claim result.has_fair_death
    == (measured is some(deaths) and any death in deaths {
      if death.first_detection_ms is some(ms) { ms >= run.order.parameters.suspicion_timeout_ms }
    })

  claim if measured is some(deaths) {
    every at, death in deaths { result.crashes_ms.get(at) == death.crashed_at_ms }
  }

  deaths = measured else return Sample { id, run, crashed_node_ms, crashes_ms: Frozen.of([]) }
  Sample {
    id,
    run,
    crashed_node_ms,
    delays: Frozen.of(delays_of(deaths)),
    crashes_ms: Frozen.of(deaths.map(death => death.crashed_at_ms)),
    has_fair_death: deaths.any(death => not had_head_start(death, run)),
  }
}

// A node that's seen as dead sooner than a suspicion can time out was doubted before it crashed.
fn had_head_start(death: Detection, run: Run) -> Bool {
  death.first_detection_ms is some(ms) and ms < run.order.parameters.suspicion_timeout_ms
}

pub fn Sample.is_cancelled(self) -> Bool { @run.progress is :cancelled }

// Returns a sweep's runs in the order that they're listed in.
pub fn of_sweep(state: State, viewer: Viewer, sweep_id: Str) -> List<Sample> {
  sweep = viewer.open(state.sweeps.get(viewer.key(sweep_id)))
  script = viewer.open(state.scripts.get(viewer.key(sweep_id)))
  crashed_node_ms = scenario.crashed_node_ms(script.faults, sweep.duration_ms)
  var all = List<Sample>()
  for (id, run) in sweeps.runs_of(state, viewer, sweep_id) {
    deaths = results.measured_deaths(state, viewer, id, run)
    var sample = Sample.of(id, run, crashed_node_ms, deaths)

    // The runs have one script, so sharing their crash times saves most of a ranking's memory.
    if all.last() is some(previous) and previous.crashes_ms == sample.crashes_ms {
      sample.crashes_ms = previous.crashes_ms
    }

    all.push(sample)
  }

  all
}

fn delays_of(deaths: [Detection]) -> List<Delay> {
  claim result.size == deaths.size
  claim every at, death in deaths {
    if death.detection_ms is some(ms) { result[at] == ms } else { result[at] == undetected }
  }

  deaths.map(death => if death.detection_ms is some(ms) { Delay(ms) } else { undetected })
}

pub spec fn Sample.undetected_count(self) -> Int {
  if @delays is some(delays) { delays.count(delay => delay == undetected) } else { 0 }
}

// Whether the run has been measured, and each of its real deaths was detected within this time.
pub spec fn Sample.is_detected_within(self, limit_ms: Int) -> Bool {
  @delays is some(delays) and every delay in delays { delay != undetected and delay <= limit_ms }
}

// Whether the run had a moment this long after one of its crashes, with that death undetected.
pub spec fn Sample.shows_undetected_at(self, ms: Int) -> Bool {
  @delays is some(delays) and any at, delay in delays {
    if delay == undetected {
      @crashes_ms.get(at) is some(crash_ms) and crash_ms + ms < @run.order.duration_ms
    } else {
      delay > ms
    }
  }
}

// A death isn't late if its run ended before the deadline.
pub fn late_deaths(samples: [Sample], deadline_ms: TimeMs) -> Int {
  claim (result > 0) == any sample in samples { sample.shows_undetected_at(deadline_ms) }

  samples.sum(sample => sample.late_deaths(deadline_ms))
}

fn Sample.late_deaths(self, deadline_ms: TimeMs) -> Size {
  claim (result > 0) == @shows_undetected_at(deadline_ms)

  delays = @delays else return 0
  var count = 0
  for at, delay in delays {
    undetected_for_ms = known_ms(delay) else (@run.order.duration_ms - @crashes_ms[at])
    if undetected_for_ms > deadline_ms { count += 1 }
  }

  count
}

// Returns every delay of these runs, or none if one of them hasn't been measured.
pub fn pooled(samples: [Sample]) -> List<Delay>? {
  claim (result is none) == any sample in samples { sample.delays is none }
  claim if result is some(delays) {
    delays.count(delay => delay == undetected) == samples.sum(sample => sample.undetected_count())
      and every sample in samples {
        sample.delays is some(own) and every delay in own { delays.has(delay) }
      }
  }

  var all = List<Delay>()
  all.reserve(samples.sum(sample => sample.delays?.size else 0))
  for sample in samples { all.extend(try sample.delays) }
  all
}
