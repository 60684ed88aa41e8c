import server/scenarios { TestClient }
import ./clients {
  add_member, create_team, sign_up, submit_run, submit_sweep, wait_for_status, with_server,
}

// Acts as an open page, which reads `path` again at each event, and only then. Returns how many
// events it took to see it finished.
fn follow(client: TestClient, path: Str) -> Int {
  stream = client.stream("{path}/updates")
  var events = 0
  loop {
    expect stream.next(1m).contains("changed")
    events += 1
    if client.get(path).text_at("status") == "finished" { return events }
  }
}

test "an open page is told when its run or its sweep finishes" with scenarios {
  with_server(() => {
    ann = sign_up("ann")
    team = create_team(ann, "red")
    scenarios.set_disk_fault(:slow(1s))
    expect follow(ann, submit_run(ann, team)) > 1
    expect follow(ann, submit_sweep(ann, team)) > 1
    expect ann.get("{team}/{each("runs", "sweeps")}/missing/updates").status() == 404
  })
}

test "a stream ends when its watcher leaves the team, or its run is deleted" with scenarios {
  with_server(() => {
    (ann, bo) = (sign_up("ann"), sign_up("bo"))
    team = create_team(ann, "red")
    seat = add_member(ann, team, bo)
    run = submit_run(ann, team)
    wait_for_status(ann, run)

    stream = bo.stream("{run}/updates")
    expect stream.next(2s).contains("changed")
    expect not stream.next(2s).is_closed()
    expect ann.delete(each(seat, run)).status() == 204
    expect stream.next(2s).is_closed()
  })
}
