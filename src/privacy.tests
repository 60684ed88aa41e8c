// What an outsider is sent. The access test in main.tests knows a leak by a team's name, which a
// report, a timeline and a stream don't have, so these compare whole replies.
import server/scenarios
import server/two_worlds
import ./clients {
  add_rig, create_team, id_of, sign_up, small_run, small_sweep, submit_run, submit_sweep,
  wait_for_status, with_server,
}

const one_run_sweep = small_sweep.replace("[1, 2]", "[1]").replace("[4000, 60000]", "[4000]")

test "another team can't tell that a sweep and its run exist" with scenarios {
  set_time_limit(10m)
  two_worlds.run(with_server, worlds => {
    (ann, bo) = (sign_up("ann"), sign_up("bo"))
    (red, blue) = (create_team(ann, "red"), create_team(bo, "blue"))

    // Bo has a sweep too, so that his own lists and totals have something in them.
    own = submit_sweep(bo, blue, one_run_sweep)
    wait_for_status(bo, own)
    hidden = worlds.secretly(owner: ann, outsiders: [bo], () => {
      sweep = submit_sweep(ann, red, one_run_sweep)
      wait_for_status(ann, sweep)
      ann.get("{sweep}/runs")
    })

    (run, sweep) = (hidden.text_at("items.0.id"), hidden.text_at("items.0.sweep"))
    for team in [red, blue] {
      for route in ["comparison", "comparison.csv"] {
        worlds.also_get(["{team}/{route}?sweep={sweep}", "{team}/{route}?sweep={id_of(own)}"])
      }

      _ = bo.delete("{team}/runs/{run}")
      _ = bo.delete("{team}/members/{ann.get("/me").text_at("id")}")
      _ = bo.post("{team}/keys", `{"label":"rig"}`)
    }
  })
}

test "another team's member or key gets the same refusal as for an id that doesn't exist"
    with scenarios {
  with_server(() => {
    (ann, bo) = (sign_up("ann"), sign_up("bo"))
    (red, blue) = (create_team(ann, "red"), create_team(bo, "blue"))
    (rig, _) = add_rig(bo, blue, "rig")
    (run, sweep) = (submit_run(ann, red), submit_sweep(ann, red))
    for path in [run, sweep] { wait_for_status(ann, path) }

    paths = ["", "/report", "/detection", "/events", "/timeline", "/views"].map(
      part => "{run}{part}"
    )
      + ["", "/runs", "/runs.csv"].map(part => "{sweep}{part}")
      + ["", ".csv"].map(format => "{red}/comparison{format}?sweep={id_of(sweep)}")

    missing = bo.get("{blue}/runs/missing")
    for path in paths {
      expect ann.get(path).status() == 200
      for outsider in [bo, rig] {
        for refusal in [outsider.get(path), outsider.get(path.replace(red, blue))] {
          expect refusal.status() == 404 and refusal.body == missing.body
        }
      }
    }
  })
}
