import server/scenarios { kill, start }
import ./clients { create_team, sign_up, small_run, submit_run, with_server }

test "a run is kept with its script, and runs are listed newest first" with scenarios {
  with_server(() => {
    ann = sign_up("ann")
    team = create_team(ann, "red")
    run = submit_run(ann, team)
    _ = submit_run(ann, team, small_run.replace("check", "later"))

    kill()
    start([])
    expect ann.get(run).json_at("faults.1") == `{"type":"crash","node":2,"at_ms":35000}`
    first = ann.get("{team}/runs?limit=1")
    second = ann.get("{team}/runs?limit=1&cursor={first.text_at("next")}")
    expect first.text_at("items.0.name") == "later" and second.text_at("items.0.name") == "check"
    expect second.json_at("next") == "null"
  })
}

test "a run that's out of range, or whose fault can't happen, is refused" with scenarios {
  with_server(() => {
    ann = sign_up("ann")
    team = create_team(ann, "red")
    mistakes = [
      (`"cluster_size": 5`, `"cluster_size": 1`, "cluster_size"),
      (`"cluster_size": 5`, `"cluster_size": 513`, "cluster_size"),
      (`"probe_interval_ms": 1000`, `"probe_interval_ms": 49`, "probe_interval_ms"),
      (`"fanout": 2`, `"fanout": 2, "loss_rate": 1.01`, "loss_rate"),
      (`"duration_ms": 60000`, `"duration_ms": 86400001`, "duration_ms"),
      (`"seed": 1,`, "", "seed"),
      (`"node": 2`, `"node": 5`, "faults[1] names a node"),
      (`"until_ms": 25000`, `"until_ms": 5000`, "faults[0] has to end"),
    ]

    for (right, wrong, complaint) in mistakes {
      reply = ann.post("{team}/runs", small_run.replace(right, wrong))
      expect reply.status() == 400 and reply.contains(complaint)
    }

    expect ann.get("{team}/runs").int_at("items.size") == 0
  })
}
