import server/saved_state_disk
import server/scenarios
import ../clients { create_team, sign_up, submit_run, submit_sweep, wait_for_status }
import ../crowds { crowded_server, endless_long }
import ../servers

// Leaves each run's job as a release that had only one queue would have saved it.
fn unsort_jobs() {
  with saved_state.Store = saved_state_disk.open(database) {
    database.upkeep().run(() => database.change(rules.no_caller(), (state, tx) => {
      for ((team, run), stored) in state.runs.all().to_list() {
        line = line_for(team, access.viewer_for_job(team).open(stored).order)
        QuickRuns {}.remove_for(edit tx, line)
        LongRuns {}.remove_for(edit tx, line)
        UnsortedRuns {}.add(edit tx, line, RunId { team, run })
      }

      UnsortedRuns {}.add(edit tx, "red", RunId { team: "red", run: "deleted" })
    }))
  }
}

fn serve_or_unsort() -> u8 {
  if Env.args().is_empty() { return servers.serve(crowded_server(1)) }
  unsort_jobs() catch e { panic("the store can't be changed: {e}") }
  0
}

test "runs that an earlier release left waiting finish, and a quick one doesn't wait"
    with scenarios {
  expect UnsortedRuns.name == "simulations"
  scenarios.run(serve_or_unsort, () => {
    ann = sign_up("ann")
    team = create_team(ann, "red")
    endless = submit_run(ann, team, endless_long.run())
    (sweep, quick) = (submit_sweep(ann, team), submit_run(ann, team))
    expect [sweep, quick].all(path => ann.get(path).text_at("status") != "finished")
    scenarios.kill()
    expect scenarios.run_command("unsort").exit_code == 0

    scenarios.start([])
    wait_for_status(ann, quick)
    expect ann.delete(endless).status() == 204
    wait_for_status(ann, sweep)
  })
}
