import tasks
import server/scenarios { kill, start }
import ./clients { add_member, create_team, sign_up, with_server }

test "a team is saved once for each idempotency key, and survives a crash" with scenarios {
  with_server(() => {
    ann = sign_up("ann").with_header("idempotency-key", "k")
    for _ in 0..2 {
      expect ann.post("/teams", `{"name":"red"}`).text_at("role") == "owner"
    }

    kill()
    start([])
    expect ann.get("/teams").int_at("items.size") == 1
  })
}

test "an owner adds people, who can look and leave but not manage" with scenarios {
  with_server(() => {
    (ann, bo, cy) = (sign_up("ann"), sign_up("bo"), sign_up("cy"))
    team = create_team(ann, "red")
    expect bo.get("{team}/members").status() == 404
    expect ann.put("{team}/members/nobody", `{"role":"member"}`).status() == 404

    (bo_seat, cy_seat) = (add_member(ann, team, bo), add_member(ann, team, cy))
    expect bo.get("/teams").text_at("items.0.role") == "member"
    expect bo.get("{team}/members").text_at("items.2.name") == "cy"
    expect bo.put(bo_seat, `{"role":"owner"}`).status() == 403
    expect bo.delete(cy_seat).status() == 403

    expect bo.delete(bo_seat).status() == 204
    expect bo.get("{team}/members").status() == 404
    expect bo.get("/teams").int_at("items.size") == 0
  })
}

test "when both owners leave at once, one has to stay" with scenarios {
  with_server(() => {
    owners = [sign_up("ann"), sign_up("bo")]
    team = create_team(owners[0], "red")
    seats = owners.map(owner => add_member(owners[0], team, owner, "owner"))
    statuses =
      simulate(only: [], () => tasks.map_index(2, i => owners[i].delete(seats[i]).status()))
    expect statuses.sorted() == [204, 409]
  })
}
