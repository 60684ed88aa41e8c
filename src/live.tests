import server/scenarios { anonymous, TestClient }
import ./clients {
  add_member, add_rig, create_team, id_of, sign_up, submit_run, submit_sweep, wait_for_status,
  with_server,
}

// Acts as an open page, which reads `path` again at each event, and only then. Returns how many
// events it took to see it finished.
fn follow(client: TestClient, path: Str) -> Int {
  stream = client.stream("{path}/updates")
  var events = 0
  loop {
    expect stream.next(1m).contains("changed")
    events += 1
    if client.get(path).text_at("status") == "finished" { return events }
  }
}

test "an open page is told when its run or its sweep finishes" with scenarios {
  with_server(() => {
    ann = sign_up("ann")
    team = create_team(ann, "red")
    scenarios.set_disk_fault(:slow(1s))
    expect follow(ann, submit_run(ann, team)) > 1
    expect follow(ann, submit_sweep(ann, team)) > 1
    expect ann.get("{team}/{each("runs", "sweeps")}/missing/updates").status() == 404
  })
}

test "a stream ends when its watcher leaves the team, or its run is deleted" with scenarios {
  with_server(() => {
    (ann, bo) = (sign_up("ann"), sign_up("bo"))
    team = create_team(ann, "red")
    membership = add_member(ann, team, bo)
    run = submit_run(ann, team)
    wait_for_status(ann, run)

    stream = bo.stream("{run}/updates")
    expect stream.next(2s).contains("changed")
    expect not stream.next(2s).is_closed()
    expect ann.delete(each(membership, run)).status() == 204
    expect stream.next(2s).is_closed()
  })
}

// Returns the path of a new run or sweep.
fn submit(client: TestClient, team: Str, subject: Subject) -> Text {
  match subject {
    :run => submit_run(client, team)
    :sweep => submit_sweep(client, team)
  }
}

test "another team is refused a stream just as if its subject didn't exist" with scenarios {
  with_server(() => {
    (ann, bo) = (sign_up("ann"), sign_up("bo"))
    (red, blue) = (create_team(ann, "red"), create_team(bo, "blue"))
    ((red_rig, _), (blue_rig, _)) = (add_rig(ann, red, "red-rig"), add_rig(bo, blue, "blue-rig"))
    path = submit(ann, red, each(Subject.all))
    for insider in [ann, red_rig] {
      expect insider.stream("{path}/updates").next(2s).contains("changed")
    }

    for outsider in [bo, blue_rig] {
      missing = outsider.get("{blue}/runs/missing/updates")
      for tried in [path, path.replace(red, blue)] {
        refusal = outsider.stream("{tried}/updates").response
        expect refusal.status() == 404 and refusal.body == missing.body
      }
    }

    expect anonymous().stream("{path}/updates").response.status() == 401
  })
}

test "a stream says nothing of another team's work, or of its own team's other work"
    with scenarios {
  with_server(() => {
    (ann, bo) = (sign_up("ann"), sign_up("bo"))
    (red, blue) = (create_team(ann, "red"), create_team(bo, "blue"))
    watched = submit(bo, blue, each(Subject.all))
    wait_for_status(bo, watched)
    stream = bo.stream("{watched}/updates")
    expect stream.next(2s).contains("changed")

    for subject in Subject.all {
      for (client, team) in [(ann, red), (bo, blue)] {
        other = submit(client, team, subject)
        wait_for_status(client, other)
        expect client.delete(other).status() == 204
      }
    }

    expect stream.read_for(1m).all(event => not event.contains("changed"))
  })
}

test "a removed member or a revoked key loses an open stream, and can't open another"
    with scenarios {
  with_server(() => {
    (ann, bo) = (sign_up("ann"), sign_up("bo"))
    team = create_team(ann, "red")
    (rig, key) = add_rig(ann, team, "rig")
    (watcher, right, refusal) = each((bo, add_member(ann, team, bo), 404), (rig, key, 401))

    // A slow disk keeps the work going until after the watcher has gone.
    scenarios.set_disk_fault(:slow(1s))
    path = submit(ann, team, each(Subject.all))
    stream = watcher.stream("{path}/updates")
    expect stream.next(2s).contains("changed")
    expect ann.delete(right).status() == 204
    expect ann.get(path).text_at("status") != "finished"

    // It may still be owed the news that the work had started.
    owed = stream.next(2s)
    expect owed.is_closed() or stream.next(2s).is_closed()
    expect watcher.stream("{path}/updates").response.status() == refusal
  })
}
