import server/scenarios
import ./clients {
  create_team, id_of, plain_sweep, sign_up, small_sweep, submit_sweep, wait_for_status, with_server,
  with_setting,
}

test "two sweeps line up by their parameters, with rates over all their seeds" with scenarios {
  with_server(() => {
    ann = sign_up("ann")
    team = create_team(ann, "red")
    first = submit_sweep(ann, team)
    second = submit_sweep(
      ann,
      team,
      small_sweep.replace("[4000, 60000]", "[4000, 3000]").replace("[1, 2]", "[3]"),
    )
    for sweep in [first, second] { wait_for_status(ann, sweep) }

    reply = ann.get("{team}/comparison?sweep={id_of(first)}&sweep={id_of(second)}")
    Comparison { sweeps: columns, rows } = json.decode<Comparison>(reply.body)
    expect rows.map(row => row.parameters.suspicion_timeout_ms) == [3000, 4000, 60_000]
    expect rows.map(row => row.cells.map(cell => cell?.runs.finished else 0))
      == [[0, 1], [2, 1], [2, 0]]

    // In each run, four nodes live for 90 s and one for 35 s.
    expect rows[1].cells[0] == Totals {
      runs: RunCounts { finished: 2 },
      live_node_ms: 790_000,
      false_deaths: 2,
      false_deaths_while_paused: 2,
      false_deaths_per_node_hour: 7200.0 / 790.0,
      real_deaths: 2,
      missed_deaths: 0,
      missed_death_rate: 0.0,
      undetected_deaths: 0,
      median_detection_ms: 5106,
      max_detection_ms: 6699,
    }

    // The long timeout avoids the false death, but outlasts the run.
    expect rows[2].cells[0]?.false_deaths == 0 and rows[2].cells[0]?.missed_death_rate == 1.0
    expect columns.map(column => column.totals.missed_death_rate) == [some(0.5), some(0.0)]
  })
}

test "runs that didn't finish give no rate, and not a rate of 0" with scenarios {
  with_setting("MAX_RUN_EVENTS=1", () => {
    ann = sign_up("ann")
    team = create_team(ann, "red")
    sweep = submit_sweep(ann, team)
    wait_for_status(ann, sweep)

    reply = ann.get("{team}/comparison?sweep={id_of(sweep)}")
    expect json.decode<Comparison>(reply.body).sweeps[0].totals
      == Totals { runs: RunCounts { failed: 4 }, undetected_deaths: 0 }
    expect reply.json_at("rows.0.cells.0.false_deaths_per_node_hour") == "null"
    expect ann.get("{team}/comparison").status() == 400
    expect ann.get("{team}/comparison?sweep={id_of(sweep)}&sweep=other").status() == 404
  })
}

test "an undetected death is slower than any other, and the median is the faster middle one"
    with scenarios {
  with_server(() => {
    ann = sign_up("ann")
    team = create_team(ann, "red")
    body = plain_sweep.replace("60000}", `60000}, {"type": "crash", "node": 3, "at_ms": 119000}`)
    sweep = submit_sweep(ann, team, body)
    wait_for_status(ann, sweep)
    reply = ann.get("{team}/comparison?sweep={id_of(sweep)}")
    for totals in ["sweeps.0.totals", "rows.0.cells.0"] {
      figures = ["real_deaths", "undetected_deaths", "median_detection_ms", "max_detection_ms"]
      expect figures.map(name => reply.json_at("{totals}.{name}")) == ["6", "3", "7690", "null"]
    }
  })
}

test "a sweep that's named twice is compared with itself" with scenarios {
  with_server(() => {
    ann = sign_up("ann")
    team = create_team(ann, "red")
    sweep = submit_sweep(ann, team, plain_sweep)
    wait_for_status(ann, sweep)

    id = id_of(sweep)
    reply = ann.get("{team}/comparison?sweep={id}&sweep={id}")
    Comparison { sweeps: columns, rows } = json.decode<Comparison>(reply.body)
    expect columns.size == 2 and rows.size == 1
    cells = rows[0].cells
    expect cells.size == 2 and cells[0] == cells[1] and cells[0]?.max_detection_ms == 7690

    // It has no name, so its id heads its columns.
    headings = ann.get("{team}/comparison.csv?sweep={id}&sweep={id}").body.lines()[0]
    for number in [1, 2] { expect headings.contains(",{number}. {id}: finished_runs,") }
  })
}

test "a loss rate of -0 is in the same row as 0" with scenarios {
  with_server(() => {
    ann = sign_up("ann")
    team = create_team(ann, "red")
    first = submit_sweep(ann, team, plain_sweep)
    second = submit_sweep(ann, team, plain_sweep.replace("[0]", "[0.2, -0.0]"))
    for sweep in [first, second] { wait_for_status(ann, sweep) }

    reply = ann.get("{team}/comparison?sweep={id_of(first)}&sweep={id_of(second)}")
    rows = json.decode<Comparison>(reply.body).rows
    expect rows.map(row => row.parameters.loss_rate) == [0.0, 0.2]
    expect rows[0].cells[0] is not none and rows[0].cells[0] == rows[0].cells[1]
    expect reply.json_at("rows.1.cells.0") == "null" and rows[1].cells[1] is not none
  })
}
