import tasks
import server/scenarios { TestClient }
import ./census { row_counts, with_census }
import ./clients {
  create_team, plain_sweep, sign_up, small_run, small_sweep, submit_run, submit_sweep,
  wait_for_status, with_server,
}

test "a sweep runs every combination, and each run is the same as if submitted alone"
    with scenarios {
  with_server(() => {
    ann = sign_up("ann")
    team = create_team(ann, "red")
    sweep = submit_sweep(ann, team)
    wait_for_status(ann, sweep)
    expect ann.get(sweep).json_at("runs")
      == `{"queued":0,"running":0,"finished":4,"failed":0,"cancelled":0}`
    expect ann.get("{team}/sweeps").text_at("items.0.name") == "timeouts"
    expect ann.get("{team}/runs").int_at("items.size") == 0

    listed = ann.get("{sweep}/runs")
    expect [0, 1, 2, 3].map(i => listed.int_at("items.{i}.counts.false_deaths")) == [1, 1, 0, 0]
    (first, alone) = (
      "{team}/runs/{listed.text_at("items.0.id")}",
      submit_run(ann, team, small_run.replace("60000", "90000")),
    )
    wait_for_status(ann, alone)
    expect ann.get("{first}/events").body == ann.get("{alone}/events").body
    expect ann.get(first).json_at("faults") == ann.get(sweep).json_at("faults")
  })
}

// Reads a list of three items, two at a time, and returns one field of each page's items.
fn two_pages(client: TestClient, path: Str, field: Str) -> List<List<Text>> {
  first = client.get("{path}?limit=2")
  second = client.get("{path}?limit=2&cursor={first.text_at("next")}")
  expect second.json_at("next") == "null"
  [first, second].map(page => {
    expect not page.contains("faults")
    List.filled_by(page.int_at("items.size"), at => page.text_at("items.{at}.{field}"))
  })
}

test "sweeps and their runs are listed in pages, without their faults" with scenarios {
  with_server(() => {
    ann = sign_up("ann")
    team = create_team(ann, "red")
    paths = ["a", "b", "c"].map(name => {
      submit_sweep(ann, team, plain_sweep.replace(`"seeds"`, "\"name\": \"{name}\", \"seeds\""))
    })

    expect two_pages(ann, "{team}/sweeps", "name") == [["c", "b"], ["a"]]
    expect two_pages(ann, "{paths[0]}/runs", "seed") == [["1", "2"], ["3"]]
    expect ann.get(paths[0]).json_at("faults") == `[{"type":"crash","node":9,"at_ms":60000}]`
  })
}

test "a sweep is refused whole if a fault doesn't fit one of its sizes" with scenarios {
  with_census(() => {
    ann = sign_up("ann")
    team = create_team(ann, "red")
    expect ann.post("{team}/sweeps", small_sweep.replace("[5]", "[5, 2]")).status() == 400
    expect row_counts() == ""
  })
}

test "a sweep's runs go only with the sweep, even if it's deleted as they run" with scenarios {
  set_time_limit(5m)
  with_census(() => {
    ann = sign_up("ann")
    team = create_team(ann, "red")
    simulate(only: [], () => {
      sweep = submit_sweep(ann, team)
      run_id = ann.get("{sweep}/runs").text_at("items.0.id")
      expect ann.delete("{team}/runs/{run_id}").status() == 409
      expect tasks.map_index(2, _ => ann.delete(sweep).status()).sorted() == [204, 404]
    })

    scenarios.wait(10s)
    expect row_counts() == ""
  })
}

test "a large sweep doesn't hold up a quick check, by another team or its own" with scenarios {
  set_time_limit(5m)
  with_server(() => {
    (ann, bo) = (sign_up("ann"), sign_up("bo"))
    (red, blue) = (create_team(ann, "red"), create_team(bo, "blue"))

    // Simulating takes no time in a scene, so a slow disk is what makes each run last.
    scenarios.set_disk_fault(:slow(1s))
    sweep =
      submit_sweep(ann, red, small_sweep.replace("[1, 2]", "{List.filled_by(50, seed => seed)}"))
    tasks.all(
      () => wait_for_status(bo, submit_run(bo, blue)),
      () => wait_for_status(ann, submit_run(ann, red)),
    )

    expect ann.get(sweep).int_at("runs.queued") > 75
  })
}
