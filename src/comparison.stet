// Sweeps side by side: their rates of false and missed deaths and their detection times, for each
// set of parameters.
import json { Json }
import sorted
import server/http { Request, SignedIn }
import server/verbs { Verbs }
import ./access { Viewer }
import ./gossip/scenario { Parameters }
import ./samples { Sample, known_ms, undetected }
import ./state { Run, State }
import ./sweeps { RunCounts }

pub fn add_routes(edit router: http.Router<Text>) {
  router.with(samples.route_options, group => group.read("GET /teams/:team/comparison", show))
}

const ms_per_hour = 3_600_000.0

// The totals of some runs, of which only those that finished count. `live_node_ms` is how long
// their nodes were alive, which is when they could be falsely declared dead. A rate is none if it
// has nothing to divide by. A time is none if there's no real death, or if it falls on an
// undetected one. The last three figures are none until every finished run has been measured.
pub data Totals {
  runs: RunCounts = RunCounts {},
  live_node_ms: Int = 0,
  false_deaths: Int = 0,
  false_deaths_while_paused: Int = 0,
  false_deaths_per_node_hour: F64? = none,
  real_deaths: Int = 0,
  missed_deaths: Int = 0,
  missed_death_rate: F64? = none,
  undetected_deaths: Int? = none,
  median_detection_ms: Int? = none,
  max_detection_ms: Int? = none,
}

Totals is Json { writes_null = true }

pub fn Totals.of(runs: [Sample]) -> Totals {
  // No undetected death is left out, whether by the count or by the longest time.
  claim if any sample in runs { sample.delays is none } {
    result.undetected_deaths is none
      and result.median_detection_ms is none
      and result.max_detection_ms is none
  } else {
    result.undetected_deaths is some(count)
      and count == runs.sum(sample => sample.undetected_count())
  }

  claim if result.max_detection_ms is some(longest) {
    every sample in runs { sample.is_detected_within(longest) }
  }

  claim result.runs.cancelled == runs.count(sample => sample.is_cancelled())

  var totals = Totals {}
  for sample in runs { totals.add(sample.run.value, sample.crashed_node_ms) }

  var delays = samples.pooled(runs) else return totals
  totals.undetected_deaths = delays.count(delay => delay == undetected)
  totals.max_detection_ms = known_ms(delays.max() else return totals)

  middle = (delays.size - 1) / 2
  sorted.select_nth(edit delays, middle, (a, b) => a < b)
  totals.median_detection_ms = known_ms(delays[middle])
  totals
}

fn Totals.add(edit self, run: Run, crashed_node_ms: Int) {
  // A finished run adds each of its counts to the total of the same name, and any other adds
  // nothing.
  claim if run.progress is :finished(counts) {
    @runs.finished == old @runs.finished + 1
      and @false_deaths == old @false_deaths + counts.false_deaths
      and @false_deaths_while_paused
        == old @false_deaths_while_paused + counts.false_deaths_while_paused
      and @real_deaths == old @real_deaths + counts.real_deaths
      and @missed_deaths == old @missed_deaths + counts.missed_deaths
  } else {
    @runs.finished == old @runs.finished and identical(self, Totals { ..old self, runs: @runs })
  }

  claim @runs.cancelled == old @runs.cancelled + (if run.progress is :cancelled { 1 } else { 0 })

  @runs.add(run)
  :finished(counts) = run.progress else return
  @live_node_ms += run.order.parameters.cluster_size * run.order.duration_ms - crashed_node_ms
  @false_deaths += counts.false_deaths
  @false_deaths_while_paused += counts.false_deaths_while_paused
  @real_deaths += counts.real_deaths
  @missed_deaths += counts.missed_deaths
  @false_deaths_per_node_hour = ratio(F64(@false_deaths) * ms_per_hour, @live_node_ms)
  @missed_death_rate = ratio(F64(@missed_deaths), @real_deaths)
}

fn ratio(amount: F64, whole: Int) -> F64? {
  if whole == 0 { none } else { amount / F64(whole) }
}

pub data Column { id: Text, name: Text?, totals: Totals }

// `cells` has an item for each sweep, which is none if that sweep didn't try these parameters.
pub data Row { parameters: Parameters, cells: List<Totals?> }

pub data Comparison is Json { sweeps: List<Column>, rows: List<Row> }

type RowKey = (Int, Int, Int, Int, Int, u64)

// Rows are matched and sorted by this. A rate that isn't negative sorts as its bits do, and `abs`
// is for -0.
fn row_key(parameters: Parameters) -> RowKey {
  Parameters {
    cluster_size,
    probe_interval_ms,
    fanout,
    suspicion_timeout_ms,
    indirect_probes,
    loss_rate,
  } = parameters

  (
    cluster_size,
    probe_interval_ms,
    fanout,
    suspicion_timeout_ms,
    indirect_probes,
    loss_rate.abs().bits(),
  )
}

pub type SweepIds = List<Text> where 1 <= it.size <= 20, "must name 1 to 20 sweeps"
pub data Chosen is http.Query { sweep: SweepIds }

pub fn compare(state: State, viewer: Viewer, chosen: Chosen) -> Comparison {
  var columns = List<Column>(), rows = Map<RowKey, Row>()
  for position, id in chosen.sweep {
    sweep = viewer.open(state.sweeps.get(viewer.key(id)))
    runs = samples.of_sweep(state, viewer, id)
    for key, alike in runs.group_by(sample => row_key(sample.run.order.parameters)) {
      edit row = rows.get_or_insert_by(key, () => {
        Row {
          parameters: alike[0].run.order.parameters,
          cells: List.filled(chosen.sweep.size, none),
        }
      })

      row.cells[position] = Totals.of(alike)
    }

    columns.push(Column { id, name: sweep.name, totals: Totals.of(runs) })
  }

  Comparison { sweeps: columns, rows: rows.values().sorted_by(row => row_key(row.parameters)) }
}

fn show(caller: SignedIn<Text>, request: Request, team: Str, chosen: Chosen) -> Comparison {
  access.read(caller, request, team, :see_runs, (state, viewer) => compare(state, viewer, chosen))
}
