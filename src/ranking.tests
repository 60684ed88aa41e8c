import server/scenarios { Reply, TestClient }
import ./gossip/detection { Detection }
import ./gossip/outcome { Counts }
import ./state { Order, Progress, Run }
import ./clients {
  add_rig, create_team, id_of, plain_sweep, ranking_of, runs_of, sign_up, submit_sweep,
  timeout_sweep, wait_for_status, with_server, with_setting,
}

// Returns the path of a sweep whose runs have all ended.
fn swept(client: TestClient, team: Str, body: Str) -> Text {
  sweep = submit_sweep(client, team, body)
  wait_for_status(client, sweep)
  sweep
}

fn ranked(reply: Reply) -> Ranking { json.decode<Ranking>(reply.body) }

// Settings are named by their timeouts.
fn Ranking.verdicts(self) -> List<(Int, Verdict)> {
  @items.map(item => (item.setting.suspicion_timeout_ms, item.verdict))
}

test "the best setting has the fewest false deaths of those that meet the deadline" with scenarios {
  with_server(() => {
    ann = sign_up("ann")
    team = create_team(ann, "red")
    a = swept(ann, team, timeout_sweep)
    reply = ranking_of(ann, team, [a], 7690)
    expect ranked(reply).verdicts()
      == [(5000, :meets), (1000, :meets), (20_000, :too_slow), (90_000, :too_slow)]
    expect reply.json_at("best")
      == `{"probe_interval_ms":1000,"fanout":3,"suspicion_timeout_ms":5000,"indirect_probes":3}`

    Item { totals, late_deaths, .. } = ranked(reply).items[0]
    expect (totals.real_deaths, late_deaths, totals.false_deaths) == (6, 0, 0)
    expect totals.median_detection_ms == 6706 and totals.max_detection_ms == 7690
    expect reply.int_at("items.1.totals.false_deaths") == 323

    slowest = ann.get("{team}/runs/{reply.text_at("items.0.slowest_run")}")
    expect slowest.int_at("seed") == 3 and slowest.json_at("parameters.loss_rate") == "0"
    expect slowest.int_at("parameters.suspicion_timeout_ms") == 5000

    (rig, _) = add_rig(ann, team, "rig")
    expect ranking_of(rig, team, [a, a], 7690).body == reply.body

    tighter = ranked(ranking_of(ann, team, [a], 7689))
    expect tighter.verdicts()[1] == (5000, :too_slow) and tighter.items[1].late_deaths == 1
    expect tighter.best?.suspicion_timeout_ms == 1000

    tightest = ranking_of(ann, team, [a], 3000)
    expect ranked(tightest).verdicts()
      == [(5000, :too_slow), (20_000, :too_slow), (90_000, :too_slow), (1000, :too_slow)]
    expect ranked(tightest).items.map(item => item.late_deaths) == [6, 6, 6, 4]
    expect tightest.json_at("best") == "null"
  })
}

const calm_sweep = """
  \{"seeds": [1], "duration_ms": 120000,
   "parameters": \{"cluster_size": [20], "probe_interval_ms": [1000], "fanout": [3],
                  "suspicion_timeout_ms": [20000], "indirect_probes": [3]}}
  """

test "a setting is unproven without a real death, or if one of the sweeps didn't try it"
    with scenarios {
  with_server(() => {
    ann = sign_up("ann")
    team = create_team(ann, "red")
    (a, b) = (swept(ann, team, timeout_sweep), swept(ann, team, calm_sweep))
    alone = ranking_of(ann, team, [b], 30_000)
    expect ranked(alone).verdicts() == [(20_000, :unproven)]
    expect alone.json_at("items.0.slowest_run") == "null" and alone.json_at("best") == "null"

    both = ranked(ranking_of(ann, team, [a, b], 30_000))
    expect both.verdicts()
      == [(20_000, :meets), (5000, :unproven), (1000, :unproven), (90_000, :too_slow)]
    expect both.best?.suspicion_timeout_ms == 20_000

    // Each sweep's own script says how long its nodes were alive.
    expect both.items[0].totals.live_node_ms == 7 * 20 * 120_000 - 6 * 60_000
  })
}

test "a setting with a failed run is never the best" with scenarios {
  with_setting("MAX_RUN_EVENTS=1000", () => {
    ann = sign_up("ann")
    team = create_team(ann, "red")
    a = swept(ann, team, timeout_sweep)
    ranking = ranked(ranking_of(ann, team, [a], 15_000))
    expect ranking.verdicts()
      == [(1000, :unproven), (5000, :unproven), (20_000, :too_slow), (90_000, :too_slow)]
    expect ranking.best is none and ranking.items.all(item => item.totals.runs.failed == 3)
  })
}

test "of runs that are equally slow, the slowest is the first in the sweep named first"
    with scenarios {
  with_server(() => {
    ann = sign_up("ann")
    team = create_team(ann, "red")
    body = timeout_sweep.replace("1000, 5000, 20000, ", "")
    (a, b) = (swept(ann, team, body), swept(ann, team, body))
    for (first, second) in [(a, b), (b, a)] {
      reply = ranking_of(ann, team, [first, second, first], 0)
      expect reply.text_at("items.0.slowest_run") == id_of(runs_of(ann, team, first)[0])
    }
  })
}

test "a ranking needs a deadline of up to a day, and 1 to 20 of the team's sweeps" with scenarios {
  with_server(() => {
    ann = sign_up("ann")
    team = create_team(ann, "red")
    chosen = "sweep={id_of(swept(ann, team, calm_sweep))}&"
    for (query, status) in [
      ("{chosen}deadline_ms=0", 200),
      ("{chosen.repeat(20)}deadline_ms=86400000", 200),
      ("{chosen}", 400),
      ("{chosen}deadline_ms=", 400),
      ("{chosen}deadline_ms=-1", 400),
      ("{chosen}deadline_ms=86400001", 400),
      ("{chosen.repeat(21)}deadline_ms=0", 400),
      ("deadline_ms=0", 400),
      ("{chosen}sweep=other&deadline_ms=0", 404),
    ] {
      expect ann.get("{team}/ranking?{query}").status() == status
    }
  })
}

// Five seeds with heavy loss, for a timeout of 2 seconds and a longer one.
fn lossy_sweep(timeout_ms: Int, duration_ms: Int, faults: [Text]) -> Text {
  """
    \{"seeds": [1, 2, 3, 4, 5], "duration_ms": {duration_ms}, "faults": [{faults.join(",")}],
     "parameters": \{"cluster_size": [20], "probe_interval_ms": [1000], "fanout": [3],
                    "suspicion_timeout_ms": [2000, {timeout_ms}], "indirect_probes": [3],
                    "loss_rate": [0.2]}}
    """
}

fn crash_at(at_ms: Int) -> Text { `{"type":"crash","node":9,"at_ms":` + "{at_ms}}" }

fn pause_from(from_ms: Int) -> Text { `{"type":"pause","node":9,"from_ms":` + "{from_ms}}" }

// Node 9 crashes halfway through, after these faults.
fn crash_after(faults: List<Text>) -> Text {
  lossy_sweep(60_000, 600_000, faults + [crash_at(300_000)])
}

// Each setting's timeout, verdict and late deaths.
fn Ranking.findings(self) -> List<(Int, Verdict, Int)> {
  @items.map(item => (item.setting.suspicion_timeout_ms, item.verdict, item.late_deaths))
}

test "a node that was doubted before it crashed doesn't prove a setting" with scenarios {
  set_time_limit(5m)
  with_server(() => {
    ann = sign_up("ann")
    team = create_team(ann, "red")
    cuts = List.filled_by(19, at => {
      `{"type":"link","sender":9,"from_ms":245000,"receiver":` + "{(10 + at) % 20}}"
    })

    paused = swept(ann, team, crash_after([pause_from(100_000)]))
    for (sweep, longest_ms) in [(paused, 0), (swept(ann, team, crash_after(cuts)), 8495)] {
      alone = ranked(ranking_of(ann, team, [sweep], 10_000))
      expect alone.findings() == [(60_000, :unproven, 0), (2000, :unproven, 0)]
      expect alone.best is none and alone.items[0].totals.max_detection_ms == longest_ms
    }

    healthy = swept(ann, team, crash_after([]))
    tight = ranked(ranking_of(ann, team, [paused, healthy], 10_000))
    expect tight.findings() == [(2000, :meets, 0), (60_000, :too_slow, 5)]
    expect tight.best?.suspicion_timeout_ms == 2000

    loose = ranked(ranking_of(ann, team, [paused, healthy], 70_000))
    expect loose.verdicts() == [(60_000, :meets), (2000, :meets)]
    expect loose.best?.suspicion_timeout_ms == 60_000

    // A death with a head start can still be late.
    briefly_paused = swept(ann, team, crash_after([pause_from(245_000)]))
    late = ranked(ranking_of(ann, team, [briefly_paused], 10_000))
    expect late.findings() == [(2000, :unproven, 0), (60_000, :too_slow, 1)]
    expect late.best is none and late.items[1].totals.max_detection_ms == 11_396
  })
}

test "a run that ends before the deadline has passed doesn't make a setting too slow"
    with scenarios {
  set_time_limit(5m)
  with_server(() => {
    ann = sign_up("ann")
    team = create_team(ann, "red")
    short = swept(ann, team, lossy_sweep(15_000, 600_000, [crash_at(590_000)]))
    for deadline_ms in [60_000, 10_000] {
      ranking = ranked(ranking_of(ann, team, [short], deadline_ms))
      expect ranking.findings() == [(2000, :meets, 0), (15_000, :unproven, 0)]
      expect ranking.best?.suspicion_timeout_ms == 2000

      Item { totals, slowest_run, .. } = ranking.items[1]
      expect totals.undetected_deaths == 5 and totals.max_detection_ms is none
      expect slowest_run == id_of(runs_of(ann, team, short)[5])
    }

    expect ranked(ranking_of(ann, team, [short], 9999)).findings()[1] == (15_000, :too_slow, 5)

    long = swept(ann, team, lossy_sweep(15_000, 660_000, [crash_at(590_000)]))
    alone = ranked(ranking_of(ann, team, [long], 60_000))
    expect alone.verdicts() == [(15_000, :meets), (2000, :meets)]
    expect alone.best?.suspicion_timeout_ms == 15_000
    expect alone.items[0].totals.max_detection_ms == 20_651

    both = ranked(ranking_of(ann, team, [short, long], 60_000))
    expect both.findings() == [(2000, :meets, 0), (15_000, :unproven, 0)]
    expect both.best?.suspicion_timeout_ms == 2000
  })
}

test "each of a run's undetected deaths is late or not by the time of its own crash"
    with scenarios {
  with_server(() => {
    ann = sign_up("ann")
    team = create_team(ann, "red")
    body = plain_sweep
      .replace("[5000]", "[90000]")
      .replace("60000}", `60000}, {"type": "crash", "node": 3, "at_ms": 119000}`)

    sweep = swept(ann, team, body)
    for (deadline_ms, verdict, late_deaths) in [
      (999, Verdict.too_slow, 6),
      (1000, :too_slow, 3),
      (59_999, :too_slow, 3),
      (60_000, :unproven, 0),
    ] {
      ranking = ranked(ranking_of(ann, team, [sweep], deadline_ms))
      expect ranking.findings() == [(90_000, verdict, late_deaths)]
      expect ranking.best is none and ranking.items[0].totals.undetected_deaths == 6
    }
  })
}

type Bit = Int where 0 <= it <= 1
type Small = Int where 0 <= it <= 3

// A death with no `detection_ms` is undetected.
data DeathSketch { noticed_ms: Small? = none, detection_ms: Small?, spare_ms: Small = 0 }

const hour_ms = 3_600_000

// The time from the crash to the run's last moment.
fn DeathSketch.last_moment_ms(self) -> Int { (@detection_ms else @noticed_ms else 0) + @spare_ms }

// Whether the run had a moment this long after the crash, with the death still undetected.
fn DeathSketch.was_undetected_at(self, ms: Int) -> Bool {
  ms <= @last_moment_ms() and not (@detection_ms is some(detected_ms) and detected_ms <= ms)
}

// The first detection is never after the full one.
fn DeathSketch.first_detection_ms(self) -> Small? {
  noticed_ms = @noticed_ms else return @detection_ms
  min(noticed_ms, @detection_ms else noticed_ms)
}

fn DeathSketch.detection(self) -> Detection {
  Detection {
    node: 0,
    crashed_at_ms: hour_ms - 1 - @last_moment_ms(),
    first_detection_ms: @first_detection_ms().map(ms => TimeMs(ms)),
    detection_ms: @detection_ms.map(ms => TimeMs(ms)),
  }
}

type Deaths = List<DeathSketch> where it.size <= 3

// Few values, so that runs share settings and tie. Most have finished.
data RunSketch {
  sweep: Bit,
  choice: Small,
  is_large: Bool,
  trouble: (Small, Small),
  false_deaths: Bit,
  deaths: Deaths,
}

fn RunSketch.setting(self) -> Setting {
  Setting {
    probe_interval_ms: if @choice == 3 { 60 } else { 50 },
    fanout: if @choice == 2 { 1 } else { 0 },
    suspicion_timeout_ms: if @choice == 1 { 2 } else { 1 },
    indirect_probes: if @choice == 0 { 1 } else { 0 },
  }
}

fn RunSketch.progress(self) -> Progress {
  match @trouble {
    (2, 2) | (2, 3) | (3, 0) => :cancelled
    (3, 1) => :queued
    (3, 2) => :running
    (3, 3) => :failed(:over_quota)
    else => :finished(Counts { false_deaths: @false_deaths, real_deaths: @deaths.size })
  }
}

fn RunSketch.is_finished(self) -> Bool { @progress() is :finished(_) }

fn RunSketch.is_cancelled(self) -> Bool { @progress() is :cancelled }

fn RunSketch.size(self) -> Int {
  if @is_large { 8 } else { 4 }
}

fn RunSketch.trial(self, id: Str, deadline_ms: TimeMs) -> Trial {
  Setting { probe_interval_ms, fanout, suspicion_timeout_ms, indirect_probes } = @setting()
  order = Order {
    name: none,
    sweep: "{@sweep}",
    parameters: Parameters {
      cluster_size: @size(),
      probe_interval_ms,
      fanout,
      suspicion_timeout_ms,
      indirect_probes,
    },
    seed: 1,
    duration_ms: hour_ms,
    submitted_at: Moment.epoch(),
    submitted_by: "ann",
  }

  deaths = @deaths.filter(_ => @is_finished()).map(death => death.detection())
  Trial.of(Sample.of(id, Run { order, progress: @progress() }, 0, deaths), deaths, deadline_ms)
}

// Stands for a null, which a ranking puts last.
const last = 1000

fn DeathSketch.time(self) -> Int { Int(@detection_ms else return last) }

// Checks one item by README.md's words, and returns what it should be ordered by.
fn audit_item(item: Item, all: [RunSketch], deadline_ms: Int) -> (Int, F64, Int, List<Int>) {
  own = all.filter(run => run.setting() == item.setting and not run.is_cancelled())
  expect item.totals.runs.cancelled == all.count(run => run.setting() == item.setting) - own.size

  finished = own.filter(run => run.is_finished())
  times = finished.flat_map(run => run.deaths.map(death => death.time())).sorted()
  late = finished.sum(run => run.deaths.count(death => death.was_undetected_at(deadline_ms)))
  is_untried = all.any(other => not own.any(run => run.sweep == other.sweep))
  all_had_head_starts = finished.all(run => run.deaths.all(death => {
    death.first_detection_ms() is some(ms) and ms < item.setting.suspicion_timeout_ms
  }))

  place = if late > 0 {
    2
  } else if finished.size < own.size or is_untried or times.has(last) or all_had_head_starts {
    1
  } else {
    0
  }

  expect item.late_deaths == late and item.verdict.name == ["meets", "unproven", "too_slow"][place]

  longest = times.last() else last
  expect item.totals.undetected_deaths == times.count(time => time == last)
  expect (item.totals.max_detection_ms else last) == longest
  expect (item.totals.median_detection_ms else last)
    == (times.get((times.size + 1) / 2 - 1) else last)
  slowest = all.find_where(run => {
    run.setting() == item.setting
      and run.is_finished()
      and run.deaths.any(death => death.time() == longest)
  })

  expect item.slowest_run == slowest.map(at => "{at}")

  node_hours = finished.sum(run => run.size())
  rate = if node_hours == 0 {
    F64(last)
  } else {
    F64(finished.sum(run => run.false_deaths)) / F64(node_hours)
  }

  Setting { probe_interval_ms, fanout, suspicion_timeout_ms, indirect_probes } = item.setting
  (place, rate, longest, [probe_interval_ms, fanout, suspicion_timeout_ms, indirect_probes])
}

test "any runs are ranked as README.md says" (sketches: List<RunSketch>, deadline_ms: Small) {
  all = sketches.sorted_by(run => run.sweep)
  sweeps = Set.of(all.map(run => "{run.sweep}")).keys()
  Ranking { best, items } =
    rank(List.filled_by(all.size, at => all[at].trial("{at}", deadline_ms)), sweeps)
  expect items.map(item => item.setting).sorted()
    == Set.of(all.filter(run => not run.is_cancelled()).map(run => run.setting())).keys().sorted()
  expect items.map(item => audit_item(item, all, deadline_ms)).is_sorted()

  is_pending = all.any(run => run.progress() is :queued | :running)
  fully_run =
    items.filter(item => all.all(run => run.setting() != item.setting or run.is_finished()))
  expect best
    == if fully_run.first()?.verdict == :meets and not is_pending {
      fully_run.first()?.setting
    } else {
      none
    }
}

const good = RunSketch {
  sweep: 0,
  choice: 0,
  is_large: false,
  trouble: (0, 0),
  false_deaths: 0,
  deaths: [DeathSketch { detection_ms: 2 }],
}

test "no setting is the best while another's run is still to end" {
  other = RunSketch { ..good, choice: 1, trouble: (3, each(1, 2, 3)) }
  ranking = rank([good.trial("a", 2), other.trial("b", 2)], ["0"])
  expect ranking.items.map(item => item.verdict) == [:meets, :unproven]
  expect (ranking.best == good.setting()) == (other.progress() is :failed(_))
}

fn RunSketch.cancelled(self) -> RunSketch { RunSketch { ..self, trouble: (3, 0) } }

fn rank_sketches(all: [RunSketch]) -> Ranking {
  rank(all.map(run => run.trial("a", 2)), Set.of(all.map(run => "{run.sweep}")).keys())
}

test "a setting with a cancelled run is ranked by those that are left, but is never the best" {
  partly = [good, good.cancelled()]
  alone = rank_sketches(partly)
  expect alone.items.map(item => item.verdict) == [:meets] and alone.best is none

  worse = RunSketch { ..good, choice: 1, false_deaths: 1 }
  both = rank_sketches(partly + [worse])
  expect both.items.map(item => (item.setting, item.verdict, item.totals.runs.cancelled))
    == [(good.setting(), :meets, 1), (worse.setting(), :meets, 0)]
  expect both.best == worse.setting()
}

test "a sweep whose runs of a setting were all cancelled didn't try it" {
  other = RunSketch { ..good, choice: 1 }
  expect rank_sketches([good.cancelled()]) == Ranking { best: none, items: [] }

  one = rank_sketches([good, other.cancelled()])
  expect one.items.size == 1 and one.best == good.setting()

  two = rank_sketches([
    good,
    other.cancelled(),
    RunSketch { ..good, sweep: 1 },
    RunSketch { ..other, sweep: 1 },
  ])
  expect two.items.map(item => item.verdict) == [:meets, :unproven] and two.best == good.setting()
}
