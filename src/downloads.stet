// Sweeps and their comparisons as spreadsheets.
import csv
import server/http { Request, Response, SignedIn }
import server/sheets
import server/verbs { Verbs }
import ./access
import ./comparison { Chosen, Comparison, Totals }
import ./gossip/scenario { Parameters }
import ./runs { RunReply }
import ./samples
import ./sweeps

pub fn add_routes(edit router: http.Router<Text>) {
  router.read("GET /teams/:team/sweeps/:id/runs.csv", download_runs)
  router.with(samples.route_options, group => {
    group.read("GET /teams/:team/comparison.csv", download_comparison)
  })
}

const parameter_headings: List<Text> = [
  "cluster_size",
  "probe_interval_ms",
  "fanout",
  "suspicion_timeout_ms",
  "indirect_probes",
  "loss_rate",
]

fn parameter_cells(parameters: Parameters) -> List<Text> {
  [
    "{parameters.cluster_size}",
    "{parameters.probe_interval_ms}",
    "{parameters.fanout}",
    "{parameters.suspicion_timeout_ms}",
    "{parameters.indirect_probes}",
    "{parameters.loss_rate}",
  ]
}

// A number that isn't known is blank, so that a spreadsheet doesn't average it as 0.
fn cell<T: Shown>(number: T?) -> Text {
  if number is some(known) { "{known}" } else { "" }
}

// Whether `row` has `text` in the column with this heading.
spec fn shows(headings: [Text], row: [Text], heading: Str, text: Text) -> Bool {
  row.size == headings.size
    and any at in 0..row.size { headings[at] == heading and row[at] == text }
}

spec fn shows_if_known(headings: [Text], row: [Text], heading: Str, figure: Int?) -> Bool {
  if figure is some(known) {
    shows(headings, row, heading, "{known}")
  } else {
    shows(headings, row, heading, "")
  }
}

// Whether `row` is blank in every column that's about deaths or their detection.
spec fn shows_no_deaths(headings: [Text], row: [Text]) -> Bool {
  row.size == headings.size and every at in 0..row.size {
    if headings[at].contains("death") or headings[at].contains("detection") { row[at] == "" }
  }
}

const run_headings: List<Text> = [
  "seed",
  "duration_ms",
  "status",
  "false_deaths",
  "false_deaths_while_paused",
  "real_deaths",
  "missed_deaths",
]

fn run_cells(run: RunReply) -> List<Text> {
  claim if run.counts is some(counts) {
    shows(run_headings, result, "false_deaths", "{counts.false_deaths}")
      and shows(
        run_headings,
        result,
        "false_deaths_while_paused",
        "{counts.false_deaths_while_paused}",
      )
      and shows(run_headings, result, "real_deaths", "{counts.real_deaths}")
      and shows(run_headings, result, "missed_deaths", "{counts.missed_deaths}")
  } else {
    shows_no_deaths(run_headings, result)
  }

  [
    "{run.seed}",
    "{run.duration_ms}",
    run.status.name,
    cell(run.counts?.false_deaths),
    cell(run.counts?.false_deaths_while_paused),
    cell(run.counts?.real_deaths),
    cell(run.counts?.missed_deaths),
  ]
}

fn download_runs(caller: SignedIn<Text>, request: Request, team: Str, id: Str) -> Response {
  access.read(caller, request, team, :see_runs, (state, viewer) => {
    _ = viewer.open(state.sweeps.get(viewer.key(id)))
    headings = parameter_headings + run_headings + ["run"]

    // A spreadsheet would round a long seed, or read an id as a number.
    formats = headings.map(heading => {
      if heading is "seed" | "run" { csv.ColumnFormat.words } else { csv.ColumnFormat.general }
    })

    var sheet = csv.Writer.for_people(',', formats)
    sheet.write_row(headings)
    for (run_id, run) in sweeps.runs_of(state, viewer, id) {
      reply = RunReply.of(run_id, run)
      sheet.write_row(parameter_cells(reply.parameters) + run_cells(reply) + [reply.id])
    }

    sheets.download("sweep-{id}.csv", sheet)
  })
}

const total_headings: List<Text> = [
  "finished_runs",
  "failed_runs",
  "pending_runs",
  "cancelled_runs",
  "false_deaths",
  "false_deaths_while_paused",
  "false_deaths_per_node_hour",
  "real_deaths",
  "missed_deaths",
  "missed_death_rate",
  "undetected_deaths",
  "median_detection_ms",
  "max_detection_ms",
]

fn total_cells(totals: Totals?) -> List<Text> {
  claim result.size == total_headings.size

  // A figure with no finished run behind it would be read as a measurement.
  claim if (totals?.runs.finished else 0) == 0 { shows_no_deaths(total_headings, result) }

  claim if totals is some(Totals { runs, .. }) {
    shows(total_headings, result, "finished_runs", "{runs.finished}")
      and shows(total_headings, result, "failed_runs", "{runs.failed}")
      and shows(total_headings, result, "pending_runs", "{runs.queued + runs.running}")
      and shows(total_headings, result, "cancelled_runs", "{runs.cancelled}")
  }

  claim if totals is some(known) and known.runs.finished > 0 {
    shows(total_headings, result, "false_deaths", "{known.false_deaths}")
      and shows(
        total_headings,
        result,
        "false_deaths_while_paused",
        "{known.false_deaths_while_paused}",
      )
      and shows(total_headings, result, "real_deaths", "{known.real_deaths}")
      and shows(total_headings, result, "missed_deaths", "{known.missed_deaths}")
      and shows_if_known(total_headings, result, "undetected_deaths", known.undetected_deaths)
      and shows_if_known(total_headings, result, "median_detection_ms", known.median_detection_ms)
      and shows_if_known(total_headings, result, "max_detection_ms", known.max_detection_ms)
  }

  measured = if totals?.runs.finished == 0 { none } else { totals }
  [
    cell(totals?.runs.finished),
    cell(totals?.runs.failed),
    cell(totals.map(known => known.runs.queued + known.runs.running)),
    cell(totals?.runs.cancelled),
    cell(measured?.false_deaths),
    cell(measured?.false_deaths_while_paused),
    cell(measured?.false_deaths_per_node_hour),
    cell(measured?.real_deaths),
    cell(measured?.missed_deaths),
    cell(measured?.missed_death_rate),
    cell(measured?.undetected_deaths),
    cell(measured?.median_detection_ms),
    cell(measured?.max_detection_ms),
  ]
}

// Each sweep has a group of columns, which are numbered since two sweeps may share a name.
fn comparison_sheet(compared: Comparison) -> csv.Writer {
  var sheet = csv.Writer.for_people(','), headings = copy parameter_headings
  for at, sweep in compared.sweeps {
    for heading in total_headings {
      headings.push("{at + 1}. {sweep.name else sweep.id}: {heading}")
    }
  }

  sheet.write_row(headings)
  for row in compared.rows {
    sheet.write_row(parameter_cells(row.parameters) + row.cells.flat_map(total_cells))
  }

  sheet
}

fn download_comparison(
  caller: SignedIn<Text>,
  request: Request,
  team: Str,
  chosen: Chosen,
) -> Response {
  access.read(caller, request, team, :see_runs, (state, viewer) => {
    sheets.download("comparison.csv", comparison_sheet(comparison.compare(state, viewer, chosen)))
  })
}
