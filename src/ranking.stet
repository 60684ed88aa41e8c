// Which setting has the fewest false deaths, while detecting every real one in time.
import json { Json }
import server/http { Request, SignedIn }
import server/verbs { Verbs }
import ./access { Viewer }
import ./comparison { SweepIds, Totals }
import ./gossip/scenario { Parameters, TimeMs }
import ./results
import ./samples { Delay, Sample }
import ./state { State }

pub fn add_routes(edit router: http.Router<Text>) {
  router.with(samples.route_options, group => group.read("GET /teams/:team/ranking", show))
}

// The parameters that a team can choose. Settings sort by these fields, in this order.
data Setting {
  probe_interval_ms: Int,
  fanout: Int,
  suspicion_timeout_ms: Int,
  indirect_probes: Int,
}

Setting is Ordered

fn Setting.of(sample: Sample) -> Setting {
  Parameters { probe_interval_ms, fanout, suspicion_timeout_ms, indirect_probes, .. } =
    sample.run.order.parameters
  Setting { probe_interval_ms, fanout, suspicion_timeout_ms, indirect_probes }
}

spec fn has_setting(parameters: Parameters, setting: Setting) -> Bool {
  parameters.probe_interval_ms == setting.probe_interval_ms
    and parameters.fanout == setting.fanout
    and parameters.suspicion_timeout_ms == setting.suspicion_timeout_ms
    and parameters.indirect_probes == setting.indirect_probes
}

// Every run that has this setting has finished, and detected each of its real deaths in time.
spec fn is_safe(setting: Setting, runs: [Sample], deadline_ms: Int) -> Bool {
  every sample in runs {
    if has_setting(sample.run.order.parameters, setting) {
      sample.run.progress is :finished(_) and sample.is_detected_within(deadline_ms)
    }
  }
}

// One of this setting's real deaths had no head start.
spec fn is_fairly_tried(setting: Setting, runs: [Sample]) -> Bool {
  any sample in runs {
    has_setting(sample.run.order.parameters, setting) and sample.has_fair_death
  }
}

table Verdict | place: Int {
  meets       | 0
  unproven    | 1
  too_slow    | 2
}

data Item {
  setting: Setting,
  totals: Totals,
  late_deaths: Int,
  slowest_run: Text?,
  verdict: Verdict,
}

Item is Json { writes_null = true }

// A verdict passes over cancelled runs, but any of them might have had a late death. So they keep
// their setting from being the best (rule 12 in NOTES.md).
fn Item.may_be_best(self) -> Bool { @verdict is :meets and @totals.runs.cancelled == 0 }

// `runs` are all of those that have this setting, in the order in which they win ties.
fn Item.of(setting: Setting, runs: [Sample], sweeps: [Text], deadline_ms: TimeMs) -> Item {
  claim if succeeds { result.setting == setting }
  claim if succeeds and result.verdict is :meets {
    every sample in runs {
      sample.run.progress is :finished(_) | :cancelled and sample.is_detected_within(deadline_ms)
    }
  }

  claim if succeeds and result.verdict is :meets {
    any sample in runs { sample.has_fair_death }
  }

  claim if succeeds and result.may_be_best() {
    every sample in runs { sample.run.progress is :finished(_) }
  }

  claim if succeeds {
    (result.verdict is :too_slow) == any sample in runs { sample.shows_undetected_at(deadline_ms) }
  }

  var slowest: (Delay, Text)? = none
  for sample in runs {
    delays = sample.delays else fail results.not_measured()
    longest = delays.max() else continue
    if not (slowest is some((record, _)) and record >= longest) { slowest = (longest, sample.id) }
  }

  late_deaths = samples.late_deaths(runs, deadline_ms)
  totals = Totals.of(runs)
  is_proven = runs.any(sample => sample.has_fair_death)
    and totals.max_detection_ms is not none
    and runs.all(sample => sample.run.progress is :finished(_) | :cancelled)
    and sweeps.all(
      id => runs.any(sample => sample.run.order.sweep == id and not sample.is_cancelled())
    )

  Item {
    setting,
    totals,
    late_deaths,
    slowest_run: slowest.map(((_, id)) => id),
    verdict: if late_deaths > 0 { :too_slow } else if is_proven { :meets } else { :unproven },
  }
}

// A figure that's none sorts after any other.
fn Item.sort_key(self) -> (Int, (Bool, F64), (Bool, Int), Setting) {
  Totals { false_deaths_per_node_hour: rate, max_detection_ms: longest, .. } = @totals
  (@verdict.place, (rate is none, rate else 0.0), (longest is none, longest else 0), @setting)
}

data Ranking { best: Setting?, items: List<Item> }
Ranking is Json { writes_null = true }

// `runs` are all of the sweeps' runs. Fails with 409 if one of them hasn't been measured.
fn rank(runs: [Sample], sweeps: [Text], deadline_ms: TimeMs) -> Ranking {
  claim if succeeds and result.best is some(best) {
    is_safe(best, runs, deadline_ms)
      and is_fairly_tried(best, runs)
      and every sample in runs { sample.run.progress is not :queued | :running }
  }

  var items = List<Item>()
  for setting, alike in runs.group_by(sample => Setting.of(sample)) {
    invariant every item in items {
      not item.may_be_best()
        or is_safe(item.setting, runs, deadline_ms) and is_fairly_tried(item.setting, runs)
    }

    if alike.all(sample => sample.is_cancelled()) { continue }
    items.push(Item.of(setting, alike, sweeps, deadline_ms))
  }

  items.sort_by(item => item.sort_key())
  is_settled = runs.all(sample => sample.run.has_ended())
  if is_settled and items.first_where(item => item.may_be_best()) is some(first) {
    return Ranking { best: first.setting, items }
  }

  Ranking { best: none, items }
}

data Question is http.Query { sweep: SweepIds, deadline_ms: TimeMs }

fn show(caller: SignedIn<Text>, request: Request, team: Str, question: Question) -> Ranking {
  access.read(caller, request, team, :see_runs, (state, viewer) => {
    sweeps = Set.of(question.sweep).keys()
    rank(sweeps.flat_map(id => samples.of_sweep(state, viewer, id)), sweeps, question.deadline_ms)
  })
}
