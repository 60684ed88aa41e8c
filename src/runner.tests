import server/scenarios
import ./clients { create_team, sign_up, small_run, submit_run, wait_for_status, with_server }

const small_counts =
  `{"false_deaths":1,"false_deaths_while_paused":1,"real_deaths":1,"missed_deaths":0}`

test "a submitted run is queued, and then finishes with its counts" with scenarios {
  with_server(() => {
    ann = sign_up("ann")
    team = create_team(ann, "red")
    reply = ann.post("{team}/runs", small_run)
    expect reply.status() == 202 and reply.text_at("status") == "queued"

    run = "{team}/runs/{reply.text_at("id")}"
    wait_for_status(ann, run)
    expect ann.get(run).json_at("counts") == small_counts
  })
}

// This runs many times, each with a crash, a power loss or a disk fault at a different step.
test "whatever fails, an accepted run finishes, and a retry doesn't add another" with scenarios {
  set_time_limit(5m)
  with_server(() => {
    ann = sign_up("ann")
    team = create_team(ann, "red")
    rig = ann.with_header("idempotency-key", "k")
    first = simulate(() => {
      reply = rig.post("{team}/runs", small_run)
      scenarios.wait(1s)
      reply
    })

    run = submit_run(rig, team)
    if first.end is :status(202) { expect run.ends_with(first.text_at("id")) }
    wait_for_status(ann, run)
    expect ann.get(run).json_at("counts") == small_counts
    expect ann.get("{team}/runs").int_at("items.size") == 1
  })
}
