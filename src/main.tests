// Tests that find every route by themselves, including any that's added later.
import server/access_test { Customer }
import server/request_search
import server/scenarios
import ./clients {
  add_member, add_rig, create_team, id_of, sign_up, small_run, small_sweep, submit_run,
  submit_sweep, wait_for_status, with_server,
}

// Creates one team, with a client for each role.
fn set_up_customer(name: Str) -> Customer {
  (owner, member, spare) = (sign_up(name), sign_up("{name}-member"), sign_up("{name}-spare"))
  team = create_team(owner, name)
  _ = add_member(owner, team, member)
  spare_membership = add_member(owner, team, spare, "owner")
  (rig, _) = add_rig(owner, team, "{name}-rig")
  (old_rig, old_key) = add_rig(owner, team, "{name}-old-rig")

  network_faults = `[{"type":"loss","rate":0.1},{"type":"link","sender":0,"receiver":3},`
  run = small_run.replace("check", name).replace("[", network_faults)
  wait_for_status(member, submit_run(member, team, run))
  sweep = small_sweep.replace("timeouts", name).replace("[1, 2]", "[1]")
  sweep_path = submit_sweep(member, team, sweep)
  wait_for_status(member, sweep_path)
  for route in ["comparison", "comparison.csv"] {
    _ = member.get("{team}/{route}?sweep={id_of(sweep_path)}")
  }

  _ = member.get("{team}/ranking?sweep={id_of(sweep_path)}&deadline_ms=10000")

  // A link is only valid between two different nodes, which the test doesn't guess.
  link = `"faults": [{"type":"link","sender":0,"receiver":3}]}`
  for (kind, body) in [("runs", run), ("sweeps", sweep)] {
    reply = member.post("{team}/{kind}", body.cut_text(`"faults"`).0 + link)
    wait_for_status(member, "{team}/{kind}/{reply.text_at("id")}")
  }

  Customer {
    people: [owner, member, rig],
    refused: [
      (member, "PUT DELETE /teams/:team/members/*"),
      (member, "GET POST DELETE /teams/:team/keys/*"),
      (rig, "PUT DELETE /*"),
      (rig, "POST /teams/:team/sweeps/:id/cancel"),
    ],
    leavers: [
      (spare, owner.new_request("DELETE", spare_membership, "")),
      (old_rig, owner.new_request("DELETE", old_key, "")),
    ],
  }
}

// This can't judge a report, a timeline or a stream, which have no name in them. privacy.tests and
// live.tests cover those.
test "each route keeps teams apart" with scenarios {
  set_time_limit(5m)

  // Any account may be added to any team, by an owner who has been given its id.
  access_test.run(with_server, set_up_customer, [
    :shared_input("PUT /teams/:team/members/:id", "id"),
  ])
}

// This fails if a generated request breaks a rule in state_rules.stet, panics or gets a 500.
test "no sequence of requests breaks a rule" (seed: request_search.Seed) with scenarios {
  set_time_limit(20m)
  request_search.run(with_server, seed, set_up_customer)
}
