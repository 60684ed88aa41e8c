// What an outsider is sent. The access test in main.tests knows a leak by a team's name, which a
// report, a timeline and a stream don't have, so these compare whole replies.
import server/scenarios { TestClient }
import server/two_worlds
import ./clients {
  add_member, add_rig, create_team, id_of, sign_up, small_run, small_sweep, submit_run,
  submit_sweep, wait_for_status, with_server,
}
import ./crowds { fill_with_sweeps, with_places }
import ./servers { StandIn, with_stand_in }

const one_run_sweep = small_sweep.replace("[1, 2]", "[1]").replace("[4000, 60000]", "[4000]")

// Ann's sweep is the secret, and Bo is the outsider. Each of `routes` takes a sweep in its query.
fn hide_sweep(edit worlds: two_worlds.Worlds, body: Str, routes: [Str]) {
  (ann, bo) = (sign_up("ann"), sign_up("bo"))
  (red, blue) = (create_team(ann, "red"), create_team(bo, "blue"))

  // Bo has a sweep too, so that his own lists and totals have something in them.
  own = submit_sweep(bo, blue, body)
  wait_for_status(bo, own)
  hidden = worlds.secretly(owner: ann, outsiders: [bo], () => {
    sweep = submit_sweep(ann, red, body)
    wait_for_status(ann, sweep)
    ann.get("{sweep}/runs")
  })

  (run, sweep) = (hidden.text_at("items.0.id"), hidden.text_at("items.0.sweep"))
  for team in [red, blue] {
    for route in routes {
      worlds.also_get(["{team}/{route}sweep={sweep}", "{team}/{route}sweep={id_of(own)}"])
    }

    _ = bo.delete("{team}/runs/{run}")
    _ = bo.delete("{team}/members/{ann.get("/me").text_at("id")}")
    _ = bo.post("{team}/keys", `{"label":"rig"}`)
  }
}

// `two_worlds` tries every combination of the values in a scene's replies as a route's required
// inputs. The ranking has three of those, which is too many for a run with a real log. So that run
// is hidden on a server without the ranking, and a run with few values on the whole server.
fn without_ranking(scene: fn()) { with_stand_in(StandIn { has_ranking: false }, scene) }

test "another team can't tell that a sweep and its run exist" with scenarios {
  set_time_limit(10m)
  two_worlds.run(without_ranking, worlds => {
    hide_sweep(edit worlds, one_run_sweep, ["comparison?", "comparison.csv?"])
  })
}

const terse_sweep = """
  \{"seeds": [1], "duration_ms": 50, "faults": [\{"type": "crash", "node": 1, "at_ms": 0}],
   "parameters": \{"cluster_size": [2], "probe_interval_ms": [50], "fanout": [1],
                  "suspicion_timeout_ms": [50], "indirect_probes": [1]}}
  """

test "no route of the whole server tells another team that a sweep exists" with scenarios {
  set_time_limit(10m)
  two_worlds.run(with_server, worlds => {
    hide_sweep(edit worlds, terse_sweep, [
      "comparison?", "comparison.csv?", "ranking?deadline_ms=50&",
    ])
  })
}

test "another team's member or key gets the same refusal as for an id that doesn't exist"
    with scenarios {
  with_server(() => {
    (ann, bo) = (sign_up("ann"), sign_up("bo"))
    (red, blue) = (create_team(ann, "red"), create_team(bo, "blue"))
    (rig, _) = add_rig(bo, blue, "rig")
    (run, sweep) = (submit_run(ann, red), submit_sweep(ann, red))
    for path in [run, sweep] { wait_for_status(ann, path) }

    paths = ["", "/report", "/detection", "/events", "/timeline", "/views"].map(
      part => "{run}{part}"
    )
      + ["", "/runs", "/runs.csv"].map(part => "{sweep}{part}")
      + ["", ".csv"].map(format => "{red}/comparison{format}?sweep={id_of(sweep)}")
      + ["{red}/ranking?sweep={id_of(sweep)}&deadline_ms=10000"]

    missing = bo.get("{blue}/runs/missing")
    for path in paths {
      expect ann.get(path).status() == 200
      for outsider in [bo, rig] {
        for refusal in [outsider.get(path), outsider.get(path.replace(red, blue))] {
          expect refusal.status() == 404 and refusal.body == missing.body
        }
      }
    }
  })
}

type Limit = members | runs | keys

fn reach(limit: Limit, owner: TestClient, team: Str) {
  match limit {
    :keys => for _ in 0..100 { _ = add_rig(owner, team, "rig") }
    :members => for number in 1..1000 {
      if number == 500 { scenarios.wait(1h) }  // Sign-ups have a limit on their rate.
      _ = add_member(owner, team, sign_up("member{number}"))
    }
    :runs => _ = fill_with_sweeps(owner, team)
  }
}

test "whatever limit a team has reached, an outsider is refused as if it didn't exist"
    with scenarios {
  set_time_limit(10m)
  limit = each(Limit.all)
  with_places(1, () => {
    (ann, bo, cy) = (sign_up("ann"), sign_up("bo"), sign_up("cy"))
    red = create_team(ann, "red")
    (rig, _) = add_rig(bo, create_team(bo, "blue"), "rig")
    membership = add_member(ann, red, cy, "owner")
    expect ann.delete(membership).status() == 204
    reach(limit, ann, red)

    additions: List<(Text, Text, Text)> = [
      ("POST", "{red}/keys", `{"label":"x"}`),
      ("PUT", membership, `{"role":"member"}`),
      ("POST", "{red}/runs", small_run),
      ("POST", "{red}/sweeps", small_sweep),
    ]

    for (method, path, body) in additions {
      for outsider in [bo, cy, rig] {
        real = outsider.call(method, path, body)
        missing = outsider.call(method, path.replace(red, "/teams/missing"), body)
        expect real.status() == missing.status() and real.body == missing.body
      }
    }

    expect additions.any(((method, path, body)) => ann.call(method, path, body).status() == 409)
  })
}
