// Follows the counts of deaths to every place where a user reads them. The right answers are worked
// out here from each run's event log, in a sweep whose counts all differ, so that one can't stand
// in for another.
import csv
import json
import server/scenarios { Reply, TestClient }
import ./clients {
  create_team, id_of, runs_of, sign_up, submit_sweep, wait_for_status, with_server,
}
import ./gossip/events { Event }
import ./gossip/outcome { Counts, FalseDeaths, Outcome }
import ./paging { Page }
import ./results { DetectionReply }

// The loss gets running nodes declared dead, and the pauses get paused ones. Three of the crashes
// come too late to be noticed.
const rough_sweep = """
  \{"name": "rough", "seeds": [11, 12], "duration_ms": 120000,
   "parameters": \{"cluster_size": [8], "probe_interval_ms": [1000], "fanout": [2],
                  "suspicion_timeout_ms": [1200, 1500], "indirect_probes": [1], "loss_rate": [0.25]},
   "faults": [\{"type": "pause", "node": 1, "from_ms": 5000, "until_ms": 15000},
              \{"type": "pause", "node": 1, "from_ms": 25000, "until_ms": 35000},
              \{"type": "pause", "node": 2, "from_ms": 45000, "until_ms": 55000},
              \{"type": "pause", "node": 2, "from_ms": 65000, "until_ms": 75000},
              \{"type": "pause", "node": 3, "from_ms": 85000, "until_ms": 95000},
              \{"type": "crash", "node": 4, "at_ms": 60000},
              \{"type": "crash", "node": 5, "at_ms": 119990},
              \{"type": "crash", "node": 6, "at_ms": 119990},
              \{"type": "crash", "node": 7, "at_ms": 119990}]}
  """

const cluster_size = 8
const live_node_ms_per_run = 4 * 120_000 + 60_000 + 3 * 119_990

// What a run's log says happened.
data Tally { nodes: List<FalseDeaths>, counts: Counts }

fn tally(log: [Event]) -> Tally {
  var nodes = List.filled_by(cluster_size, node => FalseDeaths { node, count: 0, while_paused: 0 })
  var paused = Set<Int>(), crashed = Set<Int>(), is_seen_dead = Map<(Int, Int), Bool>()
  for event in log {
    match event.kind {
      :paused => paused.add(event.node)
      :resumed => _ = paused.swap_remove(event.node)
      :crashed => crashed.add(event.node)
      :false_death => {
        nodes[event.member].count += 1
        if paused.has(event.member) { nodes[event.member].while_paused += 1 }
      }
      else =>
        is_seen_dead[(event.node, event.member)] = (event.new_view() else continue).status is :dead
    }
  }

  survivors = List.filled_by(cluster_size, node => node).filter(node => not crashed.has(node))
  counts = Counts {
    false_deaths: log.count(event => event.kind is :false_death),
    false_deaths_while_paused: nodes.sum(node => node.while_paused),
    real_deaths: crashed.size,
    missed_deaths: crashed.count(
      dead => survivors.any(node => is_seen_dead.get((node, dead)) != true)
    ),
  }

  Tally { nodes: nodes.filter(node => node.count > 0), counts }
}

// Returns the paths of a finished `rough_sweep`'s runs, and what each one's log says.
fn tally_runs(client: TestClient, team: Str, sweep: Str) -> List<(Text, Tally)> {
  wait_for_status(client, sweep)
  runs = runs_of(client, team, sweep)
  expect runs.size == 4
  runs.map(run => {
    log = json.decode<Page<Event>>(client.get("{run}/events?limit=10000").body)
    expect log.next is none
    found = tally(log.items)
    expect Set.of(count_figures([found.counts]).values() + ["{found.nodes.size}"]).size == 5
    (copy run, found)
  })
}

// Figures are kept by the name that they have in JSON and in a sheet's heading.
type Figures = Map<Text, Text>

fn count_figures(runs: [Counts]) -> Figures {
  Map.of_pairs([
    ("false_deaths", "{runs.sum(run => run.false_deaths)}"),
    ("false_deaths_while_paused", "{runs.sum(run => run.false_deaths_while_paused)}"),
    ("real_deaths", "{runs.sum(run => run.real_deaths)}"),
    ("missed_deaths", "{runs.sum(run => run.missed_deaths)}"),
  ])
}

fn total_figures(runs: [Counts]) -> Figures {
  var figures = count_figures(runs)
  figures["false_deaths_per_node_hour"] =
    "{F64(runs.sum(run => run.false_deaths) * 3_600_000) / F64(runs.size * live_node_ms_per_run)}"
  figures["missed_death_rate"] =
    "{F64(runs.sum(run => run.missed_deaths)) / F64(runs.sum(run => run.real_deaths))}"
  figures
}

// Sorts the times that these runs' own routes give. A figure that's unknown is "null".
fn detection_figures(client: TestClient, runs: [Text]) -> Figures {
  deaths =
    runs.flat_map(run => json.decode<DetectionReply>(client.get("{run}/detection").body).deaths)
  known = deaths.filter_map(death => death.detection_ms).sorted().map(ms => "{ms}")
  in_order = known + List.filled(deaths.size - known.size, "null")
  Map.of_pairs([
    ("undetected_deaths", "{deaths.size - known.size}"),
    ("median_detection_ms", in_order[(deaths.size + 1) / 2 - 1]),
    ("max_detection_ms", in_order[deaths.size - 1]),
  ])
}

fn expect_in_json(reply: Reply, path: Str, figures: Figures) {
  for name, figure in figures { expect reply.json_at("{path}.{name}") == figure }
}

// `row` counts from the first one below the headings, which begin with `prefix`.
fn expect_in_sheet(reply: Reply, row: Int, prefix: Str, figures: Figures) {
  rows = csv.rows(reply.body.trim_prefix("\u{feff}"), ',')
  for name, figure in figures {
    column = rows[0].find("{prefix}{name}") else panic("the sheet has no column {prefix}{name}")
    expect rows[row + 1][column] == figure.replace("null", "")
  }
}

test "a run, its report, its sweep's list and its sweep's sheet have the counts of its log"
    with scenarios {
  with_server(() => {
    ann = sign_up("ann")
    team = create_team(ann, "red")
    sweep = submit_sweep(ann, team, rough_sweep)
    for at, (run, found) in tally_runs(ann, team, sweep) {
      figures = count_figures([found.counts])
      expect_in_json(ann.get(run), "counts", figures)
      expect_in_json(ann.get("{run}/report"), "counts", figures)
      expect_in_json(ann.get("{sweep}/runs"), "items.{at}.counts", figures)
      expect_in_sheet(ann.get("{sweep}/runs.csv"), at, "", figures)
      expect json.decode<Outcome>(ann.get("{run}/report").body).false_deaths == found.nodes
    }
  })
}

test "a comparison and its sheet add up the logs, for each sweep and each set of parameters"
    with scenarios {
  with_server(() => {
    ann = sign_up("ann")
    team = create_team(ann, "red")
    sweeps = ["[11, 12]", "[13, 14]"].map(seeds => {
      submit_sweep(ann, team, rough_sweep.replace("[11, 12]", seeds))
    })

    counts = sweeps.map(sweep => tally_runs(ann, team, sweep).map(((_, found)) => found.counts))
    chosen = "sweep={id_of(sweeps[0])}&sweep={id_of(sweeps[1])}"
    (compared, sheet) =
      (ann.get("{team}/comparison?{chosen}"), ann.get("{team}/comparison.csv?{chosen}"))

    for column, runs in counts {
      expect_in_json(compared, "sweeps.{column}.totals", total_figures(runs))
      for row in 0..2 {
        figures = total_figures(runs[2 * row..2 * row + 2])
        expect_in_json(compared, "rows.{row}.cells.{column}", figures)
        expect_in_sheet(sheet, row, "{column + 1}. rough: ", figures)
      }
    }
  })
}

test "a comparison and its sheet pool the runs' own detection times" with scenarios {
  // None, a quarter or three quarters of the deaths come too late to be detected.
  body = each(
    rough_sweep.replace("119990", "70000"),
    rough_sweep.replace("119990},", "70000},"),
    copy rough_sweep,
  )

  with_server(() => {
    ann = sign_up("ann")
    team = create_team(ann, "red")
    sweep = submit_sweep(ann, team, body)
    wait_for_status(ann, sweep)
    runs = runs_of(ann, team, sweep)

    compared = ann.get("{team}/comparison?sweep={id_of(sweep)}")
    sheet = ann.get("{team}/comparison.csv?sweep={id_of(sweep)}")
    expect_in_json(compared, "sweeps.0.totals", detection_figures(ann, runs))
    for row in 0..2 {
      figures = detection_figures(ann, runs[2 * row..2 * row + 2])
      expect_in_json(compared, "rows.{row}.cells.0", figures)
      expect_in_sheet(sheet, row, "1. rough: ", figures)
    }
  })
}
