import server/scenarios { TestClient, kill, start }
import ./clients { create_team, sign_up, submit_run, wait_for_status, with_server }
import ./gossip/scenario { Scenario }
import ./gossip/simulation { Simulation }

// Runs `scene` with a client and the path of a finished run.
fn with_finished(body: Str, scene: fn(TestClient, Str)) {
  with_server(() => {
    ann = sign_up("ann")
    run = submit_run(ann, create_team(ann, "red"), body)
    wait_for_status(ann, run)
    scene(ann, run)
  })
}

test "the report names the false death and the real one" with scenarios {
  with_finished(clients.small_run, (ann, run) => {
    report = ann.get("{run}/report")
    expect report.json_at("false_deaths") == `[{"node":1,"count":1,"while_paused":1}]`
    expect report.json_at("real_deaths") == `[{"node":2,"aware":4,"unaware":0,"is_missed":false}]`
    expect ann.get(run).int_at("event_count") == ann.get("{run}/events").int_at("items.size")
  })
}

test "a run's detection has the times of each real death" with scenarios {
  with_finished(clients.plain_run, (ann, run) => {
    expect ann.get("{run}/detection").body == clients.plain_detection

    team = run.cut_text("/runs").0
    [paused, late, calm] = [
      clients.plain_run.replace("}]", `}, {"type": "pause", "node": 16, "from_ms": 67600}]`),
      clients.plain_run.replace("60000", "119000"),
      clients.plain_run.cut_text(`"faults"`).0 + `"faults": []}`,
    ].map(body => submit_run(ann, team, body)) else panic("there are three runs")

    for path in [paused, late, calm] { wait_for_status(ann, path) }
    expect ann.get("{paused}/detection").int_at("deaths.0.detection_ms") == 7600
    expect ann.get("{paused}/report").json_at("real_deaths.0.is_missed") == "true"
    expect ann.get("{late}/detection").json_at("deaths")
      == `[{"node":9,"crashed_at_ms":119000,"first_detection_ms":null,"detection_ms":null}]`
    expect ann.get("{calm}/detection").body == `{"deaths":[]}`
  })
}

test "the views show a death just when its detection says" with scenarios {
  with_finished(clients.plain_run, (ann, run) => {
    death = json.decode<DetectionReply>(ann.get("{run}/detection").body).deaths[0]
    (some(first_ms), some(last_ms)) =
      (death.first_detection_ms, death.detection_ms) else panic("it's detected")
    aware = [first_ms - 1, first_ms, last_ms - 1, last_ms].map(elapsed_ms => {
      reply = ann.get("{run}/views?at_ms={death.crashed_at_ms + elapsed_ms}")
      json.decode<ViewsReply>(reply.body).views.count(view => view[death.node].status is :dead)
    })

    expect aware == [0, 1, 18, 19]
  })
}

test "the log can be narrowed by kind, node and time" with scenarios {
  with_finished(clients.small_run, (ann, run) => {
    expect ann.get("{run}/events?kind=false_death").int_at("items.0.member") == 1
    expect ann.get("{run}/events?kind=paused&kind=crashed").int_at("items.size") == 2
    expect ann.get("{run}/events?kind=paused&kind=crashed&until_ms=35000").int_at("items.size") == 1
    expect ann.get("{run}/events?node=2&from_ms=35000").json_at("items")
      == `[{"at_ms":35000,"node":2,"kind":"crashed","member":2,"incarnation":0}]`
    expect ann.get("{run}/events?{each("kind=born", "cursor=x", "limit=0")}").status() == 400
  })
}

test "the timeline follows a node's view, and agrees with the views at any time" with scenarios {
  with_finished(clients.small_run, (ann, run) => {
    timeline = ann.get("{run}/timeline?node=0&member=1")
    expect timeline.int_at("items.size") == 3
    var previous = "alive"
    for at, status in ["suspect", "dead", "alive"] {
      expect timeline.text_at("items.{at}.status") == status
      at_ms = timeline.int_at("items.{at}.at_ms")
      expect ann.get("{run}/views?at_ms={at_ms - 1}").text_at("views.0.1.status") == previous
      expect ann.get("{run}/views?at_ms={at_ms}").text_at("views.0.1.status") == status
      previous = status
    }

    expect ann.get("{run}/views").json_at("views.0.1") == `{"status":"alive","incarnation":1}`
    expect ann.get("{run}/views?at_ms=60001").status() == 400
  })
}

data Submitted is Json {
  parameters: scenario.Parameters,
  seed: Int,
  duration_ms: scenario.LengthMs,
}

test "a log of several turns pages back whole, though the server was killed as it ran"
    with scenarios {
  set_time_limit(5m)
  Submitted { parameters, seed, duration_ms } = json.decode<Submitted>(clients.long_run)
  var direct = Simulation(Scenario { parameters, seed, duration_ms })
  expected = direct.advance(Int.max_value())

  with_server(() => {
    ann = sign_up("ann")
    team = create_team(ann, "red")

    // A slow disk keeps the run going for long enough to catch it with part of its log saved.
    scenarios.set_disk_fault(:slow(1s))
    run = submit_run(ann, team, clients.long_run)
    expect scenarios.becomes_true(1m, () => ann.get(run).int_at("event_count") > 0)
    expect ann.get(run).text_at("status") == "running"
    expect ann.get("{run}/events").status() == 409 and ann.get("{run}/report").status() == 409
    expect ann.get("{run}/detection").body == ann.get("{run}/report").body
    kill()
    scenarios.set_disk_fault(:ok)
    start([])
    wait_for_status(ann, run)

    var log = List<Event>(), cursor: Text? = ""
    while cursor is some(position) {
      page = json.decode<Page<Event>>(ann.get("{run}/events?limit=10000&cursor={position}").body)
      log.extend(page.items)
      cursor = page.next
    }

    expect log.size > 2 * events_per_chunk and log == expected
  })
}

test "another team gets none of a run's results, by either team's path" with scenarios {
  with_finished(clients.small_run, (_, run) => {
    bo = sign_up("bo")
    by_own_team = "{create_team(bo, "blue")}/runs/{clients.id_of(run)}"
    for result in ["report", "detection", "events", "timeline", "views"] {
      expect bo.get("{run}/{result}").status() == 404
      expect bo.get("{by_own_team}/{result}").status() == 404
    }
  })
}
