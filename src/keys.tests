import tasks
import server/scenarios
import ./clients {
  add_member, add_rig, create_team, plain_sweep, sign_up, small_run, submit_run, submit_sweep,
  wait_for_status, with_server,
}

test "a rig submits and reads its team's runs, and does nothing else, until it's revoked"
    with scenarios {
  with_server(() => {
    ann = sign_up("ann")
    (red, blue) = (create_team(ann, "red"), create_team(ann, "blue"))
    (rig, key) = add_rig(ann, red, "nightly")
    (run, sweep) = (submit_run(rig, red), submit_sweep(rig, red))
    for path in [run, sweep] {
      wait_for_status(rig, path)
      expect ann.get(path).text_at("submitted_by") == "key:{clients.id_of(key)}"
      expect rig.delete(path).status() == 403
    }

    expect rig.get("{run}/report").status() == 200
    expect rig.post("{blue}/runs", small_run).status() == 404
    expect rig.post("{red}/keys", `{"label":"spare"}`).status() == 401
    expect rig.get("{red}/members").status() == 401

    expect ann.delete(key).status() == 204
    expect rig.get(run).status() == 401 and rig.post("{red}/runs", small_run).status() == 401
  })
}

test "a key outlives its maker's membership, until it's revoked" with scenarios {
  with_server(() => {
    (ann, cat) = (sign_up("ann"), sign_up("cat"))
    team = create_team(ann, "red")
    membership = add_member(ann, team, cat, "owner")
    (rig, key) = add_rig(cat, team, "rig")
    expect ann.delete(membership).status() == 204
    expect cat.get("{team}/sweeps").status() == 404
    expect rig.post("{team}/sweeps", plain_sweep).status() == 202

    expect ann.delete(key).status() == 204
    expect rig.post("{team}/sweeps", plain_sweep).status() == 401
  })
}

test "only an owner makes a key, with their password if they logged in a while ago" with scenarios {
  with_server(() => {
    (ann, bo, cy) = (sign_up("ann"), sign_up("bo"), sign_up("cy"))
    team = create_team(ann, "red")
    _ = add_member(ann, team, bo)
    expect bo.post("{team}/keys", `{"label":"a"}`).status() == 403
    expect cy.post("{team}/keys", `{"label":"a"}`).status() == 404

    scenarios.move_clock(11m)
    expect ann.post("{team}/keys", `{"label":"a"}`).status() == 403
    created = ann.post("{team}/keys", `{"label":"a","password":"ann password"}`)
    listed = ann.get("{team}/keys")
    expect listed.int_at("items.size") == 1 and not listed.contains(created.text_at("key"))
  })
}

test "only an owner is told that the team has all the keys that it may" with scenarios {
  with_server(() => {
    (ann, bo, cy) = (sign_up("ann"), sign_up("bo"), sign_up("cy"))
    team = create_team(ann, "red")
    _ = add_member(ann, team, bo)
    for _ in 0..100 { _ = add_rig(ann, team, "rig") }

    for (caller, status, code) in [
      (cy, 404, "not_found"),
      (bo, 403, "not_allowed"),
      (ann, 409, "too_many_keys"),
    ] {
      refusal = caller.post("{team}/keys", `{"label":"x"}`)
      expect refusal.status() == status and refusal.text_at("error") == code
    }

    expect ann.get("{team}/keys").int_at("items.size") == 100
  })
}

test "of two keys that are asked for at once, only one takes the last place" with scenarios {
  with_server(() => {
    ann = sign_up("ann")
    team = create_team(ann, "red")
    for _ in 0..99 { _ = add_rig(ann, team, "rig") }
    statuses = tasks.map_index(2, _ => ann.post("{team}/keys", `{"label":"x"}`).status())
    expect statuses.sorted() == [201, 409]
  })
}
