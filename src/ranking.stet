// Which setting has the fewest false deaths, while detecting every real one in time.
import json { Json }
import server/http { Request, SignedIn }
import server/verbs { Verbs }
import ./access { Viewer }
import ./comparison { SweepIds, Totals }
import ./gossip/scenario { Parameters, TimeMs }
import ./results
import ./samples { Delay, Sample }
import ./state { State }
import ./verdicts { Trial, Verdict }

pub fn add_routes(edit router: http.Router<Text>) {
  router.with(samples.route_options, group => group.read("GET /teams/:team/ranking", show))
}

// The parameters that a team can choose. Settings sort by these fields, in this order.
data Setting {
  probe_interval_ms: Int,
  fanout: Int,
  suspicion_timeout_ms: Int,
  indirect_probes: Int,
}

Setting is Ordered

fn Setting.of(sample: Sample) -> Setting {
  Parameters { probe_interval_ms, fanout, suspicion_timeout_ms, indirect_probes, .. } =
    sample.run.order.parameters
  Setting { probe_interval_ms, fanout, suspicion_timeout_ms, indirect_probes }
}

spec fn has_setting(parameters: Parameters, setting: Setting) -> Bool {
  parameters.probe_interval_ms == setting.probe_interval_ms
    and parameters.fanout == setting.fanout
    and parameters.suspicion_timeout_ms == setting.suspicion_timeout_ms
    and parameters.indirect_probes == setting.indirect_probes
}

// Every run that has this setting has finished, and detected each of its real deaths in time.
spec fn is_safe(setting: Setting, trials: [Trial]) -> Bool {
  every trial in trials {
    if has_setting(trial.sample.run.order.parameters, setting) {
      trial.sample.run.progress is :finished(_) and trial.is_detected_in_time()
    }
  }
}

// One of this setting's real deaths had no head start.
spec fn is_fairly_tried(setting: Setting, trials: [Trial]) -> Bool {
  any trial in trials {
    has_setting(trial.sample.run.order.parameters, setting) and trial.has_death_without_head_start()
  }
}

data Item {
  setting: Setting,
  totals: Totals,
  late_deaths: Int,
  slowest_run: Text?,
  verdict: Verdict,
}

Item is Json { writes_null = true }

// A verdict passes over cancelled runs, but any of them might have had a late death. So they keep
// their setting from being the best (rule 12 in NOTES.md).
fn Item.may_be_best(self) -> Bool { @verdict is :meets and @totals.runs.cancelled == 0 }

// `trials` are all of those that have this setting, in the order in which they win ties.
fn Item.of(setting: Setting, trials: [Trial], sweeps: [Text]) -> Item {
  claim result.setting == setting
  claim if result.verdict is :meets {
    every trial in trials {
      trial.sample.run.progress is :finished(_) | :cancelled and trial.is_detected_in_time()
    }
  }

  claim if result.verdict is :meets {
    any trial in trials { trial.has_death_without_head_start() }
  }

  claim if result.may_be_best() {
    every trial in trials { trial.sample.run.progress is :finished(_) }
  }

  claim (result.verdict is :too_slow)
    == any trial in trials { trial.shows_undetected_at_deadline() }

  runs = trials.map(trial => trial.sample)
  Item {
    setting,
    totals: Totals.of(runs),
    late_deaths: trials.sum(trial => trial.late_deaths),
    slowest_run: slowest_run(runs),
    verdict: Verdict.of(trials, sweeps),
  }
}

// Returns the id of the first run that has the slowest death, or none if there's no real death.
fn slowest_run(runs: [Sample]) -> Text? {
  var slowest: (Delay, Text)? = none
  for sample in runs {
    longest = sample.delays?.max() else continue
    if not (slowest is some((record, _)) and record >= longest) { slowest = (longest, sample.id) }
  }

  slowest.map(((_, id)) => id)
}

// A figure that's none sorts after any other.
fn Item.sort_key(self) -> (Int, (Bool, F64), (Bool, Int), Setting) {
  Totals { false_deaths_per_node_hour: rate, max_detection_ms: longest, .. } = @totals
  (@verdict.place, (rate is none, rate else 0.0), (longest is none, longest else 0), @setting)
}

data Ranking { best: Setting?, items: List<Item> }
Ranking is Json { writes_null = true }

// `trials` are all of the sweeps' runs.
fn rank(trials: [Trial], sweeps: [Text]) -> Ranking {
  claim if result.best is some(best) {
    is_safe(best, trials)
      and is_fairly_tried(best, trials)
      and every trial in trials { trial.sample.run.progress is not :queued | :running }
  }

  var items = List<Item>()
  for setting, alike in trials.group_by(trial => Setting.of(trial.sample)) {
    invariant every item in items {
      not item.may_be_best()
        or is_safe(item.setting, trials) and is_fairly_tried(item.setting, trials)
    }

    if alike.all(trial => trial.sample.is_cancelled()) { continue }
    items.push(Item.of(setting, alike, sweeps))
  }

  items.sort_by(item => item.sort_key())
  is_settled = trials.all(trial => trial.sample.run.has_ended())
  if is_settled and items.first_where(item => item.may_be_best()) is some(first) {
    return Ranking { best: first.setting, items }
  }

  Ranking { best: none, items }
}

// Fails with 404 if any of the sweeps is unknown, and otherwise with 409 if a run isn't measured.
fn read_trials(state: State, viewer: Viewer, sweeps: [Text], deadline_ms: TimeMs) -> List<Trial> {
  claim if succeeds {
    every trial in result { trial.deadline_ms == deadline_ms }
  }

  for id in sweeps { _ = viewer.open(state.sweeps.get(viewer.key(id))) }
  sweeps.flat_map(id => samples.map_sweep(state, viewer, id, (sample, measured) => {
    deaths = measured else fail results.not_measured()
    Trial.of(sample, deaths, deadline_ms)
  }))
}

data Question is http.Query { sweep: SweepIds, deadline_ms: TimeMs }

fn show(caller: SignedIn<Text>, request: Request, team: Str, question: Question) -> Ranking {
  access.read(caller, request, team, :see_runs, (state, viewer) => {
    sweeps = Set.of(question.sweep).keys()
    rank(read_trials(state, viewer, sweeps, question.deadline_ms), sweeps)
  })
}
