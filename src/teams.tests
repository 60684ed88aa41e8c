import tasks
import server/scenarios { TestClient, becomes_true, kill, start }
import ./clients {
  add_member, create_team, sign_up, small_sweep, submit_sweep, wait_for_status, with_server,
}

test "a team is saved once for each idempotency key, and survives a crash" with scenarios {
  with_server(() => {
    ann = sign_up("ann").with_header("idempotency-key", "k")
    for _ in 0..2 {
      expect ann.post("/teams", `{"name":"red"}`).text_at("role") == "owner"
    }

    kill()
    start([])
    expect ann.get("/teams").int_at("items.size") == 1
  })
}

test "an owner adds people, who can look and leave but not manage" with scenarios {
  with_server(() => {
    (ann, bo, cy) = (sign_up("ann"), sign_up("bo"), sign_up("cy"))
    team = create_team(ann, "red")
    expect bo.get("{team}/members").status() == 404
    expect ann.put("{team}/members/nobody", `{"role":"member"}`).status() == 404

    (bo_seat, cy_seat) = (add_member(ann, team, bo), add_member(ann, team, cy))
    expect bo.get("/teams").text_at("items.0.role") == "member"
    expect bo.get("{team}/members").text_at("items.2.name") == "cy"
    expect bo.put(bo_seat, `{"role":"owner"}`).status() == 403
    expect bo.delete(cy_seat).status() == 403

    expect bo.delete(bo_seat).status() == 204
    expect bo.get("{team}/members").status() == 404
    expect bo.get("/teams").int_at("items.size") == 0
  })
}

test "when both owners leave at once, one has to stay" with scenarios {
  with_server(() => {
    owners = [sign_up("ann"), sign_up("bo")]
    team = create_team(owners[0], "red")
    seats = owners.map(owner => add_member(owners[0], team, owner, "owner"))
    statuses =
      simulate(only: [], () => tasks.map_index(2, i => owners[i].delete(seats[i]).status()))
    expect statuses.sorted() == [204, 409]
  })
}

// Another team takes the last of the disk.
fn fill_disk() {
  eve = sign_up("eve")
  team = create_team(eve, "blue")
  expect becomes_true(5m, () => {
    scenarios.main_host().edit_disk(disk => { disk.free_bytes = 0 })
    eve.post("{team}/sweeps", small_sweep).status() == 507
  })
}

test "on a full disk, people can be removed or demoted, and can leave" with scenarios {
  with_server(() => {
    (ann, bob, cat, dan) = (sign_up("ann"), sign_up("bob"), sign_up("cat"), sign_up("dan"))
    team = create_team(ann, "red")
    (bob_seat, dan_seat) = (add_member(ann, team, bob), add_member(ann, team, dan))
    (ann_seat, cat_seat) =
      (add_member(ann, team, ann, "owner"), add_member(ann, team, cat, "owner"))
    (sweep, spare) = (submit_sweep(ann, team), submit_sweep(ann, team))
    for path in [sweep, spare] { wait_for_status(ann, path) }

    fill_disk()
    expect bob.delete(spare).status() == 204
    expect ann.delete(bob_seat).status() == 204
    expect ann.put(cat_seat, `{"role":"member"}`).status() == 200
    expect dan.delete(dan_seat).status() == 204
    expect ann.post("{team}/sweeps", small_sweep).status() == 507

    for _ in 0..2 {
      expect bob.delete(sweep).status() == 404 and ann.get(sweep).status() == 200
      expect dan.get(sweep).status() == 404
      expect cat.get("/teams").text_at("items.0.role") == "member"
      expect ann.delete(ann_seat).status() == 409
      kill()
      start([])
    }
  })
}
