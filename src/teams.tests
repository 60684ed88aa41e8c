import runtime
import tasks
import server/scenarios { TestClient, becomes_true, kill, start }
import ./clients {
  add_member, create_team, sign_up, small_sweep, submit_sweep, wait_for_status, with_server,
}

test "a team is saved once for each idempotency key, and survives a crash" with scenarios {
  with_server(() => {
    ann = sign_up("ann").with_header("idempotency-key", "k")
    for _ in 0..2 {
      expect ann.post("/teams", `{"name":"red"}`).text_at("role") == "owner"
    }

    kill()
    start([])
    expect ann.get("/teams").int_at("items.size") == 1
  })
}

test "an owner adds people, who can look and leave but not manage" with scenarios {
  with_server(() => {
    (ann, bo, cy) = (sign_up("ann"), sign_up("bo"), sign_up("cy"))
    team = create_team(ann, "red")
    expect bo.get("{team}/members").status() == 404
    expect ann.put("{team}/members/nobody", `{"role":"member"}`).status() == 404

    (bo_membership, cy_membership) = (add_member(ann, team, bo), add_member(ann, team, cy))
    expect bo.get("/teams").text_at("items.0.role") == "member"
    expect bo.get("{team}/members").text_at("items.2.name") == "cy"
    expect bo.put(bo_membership, `{"role":"owner"}`).status() == 403
    expect bo.delete(cy_membership).status() == 403

    expect bo.delete(bo_membership).status() == 204
    expect bo.get("{team}/members").status() == 404
    expect bo.get("/teams").int_at("items.size") == 0
  })
}

test "when both owners leave at once, one has to stay" with scenarios {
  with_server(() => {
    owners = [sign_up("ann"), sign_up("bo")]
    team = create_team(owners[0], "red")
    memberships = owners.map(owner => add_member(owners[0], team, owner, "owner"))
    statuses =
      simulate(only: [], () => tasks.map_index(2, i => owners[i].delete(memberships[i]).status()))
    expect statuses.sorted() == [204, 409]
  })
}

// Another team takes the last of the disk.
fn fill_disk() {
  eve = sign_up("eve")
  team = create_team(eve, "blue")
  expect becomes_true(5m, () => {
    scenarios.main_host().edit_disk(disk => { disk.free_bytes = 0 })
    eve.post("{team}/sweeps", small_sweep).status() == 507
  })
}

test "on a full disk, people can be removed or demoted, and can leave" with scenarios {
  with_server(() => {
    (ann, bob, cat, dan) = (sign_up("ann"), sign_up("bob"), sign_up("cat"), sign_up("dan"))
    team = create_team(ann, "red")
    (bob_membership, dan_membership) = (add_member(ann, team, bob), add_member(ann, team, dan))
    (ann_membership, cat_membership) =
      (add_member(ann, team, ann, "owner"), add_member(ann, team, cat, "owner"))
    (sweep, spare) = (submit_sweep(ann, team), submit_sweep(ann, team))
    for path in [sweep, spare] { wait_for_status(ann, path) }

    fill_disk()
    expect bob.delete(spare).status() == 204
    expect ann.delete(bob_membership).status() == 204
    expect ann.put(cat_membership, `{"role":"member"}`).status() == 200
    expect dan.delete(dan_membership).status() == 204
    expect ann.post("{team}/sweeps", small_sweep).status() == 507

    for _ in 0..2 {
      expect bob.delete(sweep).status() == 404 and ann.get(sweep).status() == 200
      expect dan.get(sweep).status() == 404
      expect cat.get("/teams").text_at("items.0.role") == "member"
      expect ann.delete(ann_membership).status() == 409
      kill()
      start([])
    }
  })
}

type Person = Int where 0 <= it < 3
type Shortage = disk | memory

// With no `role`, it's a removal.
data Change { caller: Person, person: Person, role: Role?, has_idempotency_key: Bool }
type Changes = List<Change> where it.size <= 6

table power(role: Role?) -> Int {
  none          => 0
  some(:member) => 1
  some(:owner)  => 2
}

test "whenever a sweep can be deleted, no removal, demotion or departure is refused for room" (
  shortage: Shortage,
  others: (Role, Role),
  changes: Changes,
) with scenarios {
  set_time_limit(5m)
  with_server(() => {
    people = ["ann", "bob", "cat"].map(name => sign_up(name))
    (team, own) = (create_team(people[0], "red"), create_team(people[0], "green"))
    var roles: List<Role?> = [Role.owner, others.0, others.1]
    memberships = List.filled_by(3, at => {
      add_member(people[0], team, people[at], [Role.owner, others.0, others.1][at].name)
    })

    sweep = submit_sweep(people[0], own)
    wait_for_status(people[0], sweep)
    match shortage {
      :disk => fill_disk()
      :memory => runtime.simulate_memory_shortage(true)
    }

    for at, change in changes {
      Change { caller, person, role, has_idempotency_key } = change
      client = if has_idempotency_key {
        people[caller].with_header("idempotency-key", "{at}")
      } else {
        people[caller]
      }

      reply = if role is some(wanted) {
        client.put(memberships[person], json.encode(NewRole { role: wanted }))
      } else {
        client.delete(memberships[person])
      }

      only_saves_reply = has_idempotency_key and role is not none and role == roles[person]
      expect reply.status() < 500 or power(role) > power(roles[person]) or only_saves_reply
      if reply.status() < 300 { roles[person] = role }
    }

    expect people[0].post("{own}/sweeps", small_sweep).status() == 507
    expect people[0].delete(sweep).status() == 204
  })
}

type Repeat = cancel | same_role | login

test "on a full disk, nobody can put off their removal by repeating a request" with scenarios {
  set_time_limit(10m)
  repeat = each(Repeat.all)
  with_server(() => {
    (ann, bob) = (sign_up("ann"), sign_up("bob"))
    team = create_team(ann, "red")
    membership = add_member(ann, team, bob, "owner")
    sweep = submit_sweep(ann, team)
    wait_for_status(ann, sweep)

    // If each of these saved its reply, they'd use up the store's reserve.
    fill_disk()
    for number in 0..20_000 {
      client = bob.with_header("idempotency-key", "{number}")
      reply = match repeat {
        :cancel => client.post("{sweep}/cancel", "")
        :same_role => client.put(membership, `{"role":"owner"}`)
        :login => scenarios.anonymous().post("/login", "name=bob&password=bob+password", :form)
      }

      if reply.status() != 200 { break }
    }

    expect ann.delete(membership).status() == 204
  })
}
