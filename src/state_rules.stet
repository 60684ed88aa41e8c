// The rules that every change to the stored data has to pass.
//
// A rule with a message is one that a request may break, and gets 409 with that text. Only a bug
// breaks any other.
part of state

pub State is saved_state.Stored {
  keeps_members = true
  keeps_jobs = true

  fn rules(before: State, after: State, edit tx: Tx) {
    // A new table won't compile until it's listed here. Give it its rules too.
    State { teams: _, sweeps: _, runs: _, scripts: _, outcomes: _, detections: _, logs: _ } = after

    // A rule is proved of every route and job only if its `proved require` is in this function.
    kept_true_creator = tx.keeps_rule(
      "a team's creator is the member who made it",
      has_true_creators(before, after, tx),
    )
    proved require kept_true_creator
    guard_teams(before, after, edit tx)

    guard_sweeps(before, after, edit tx)
    guard_runs(before, after, edit tx)

    // Being fixed isn't enough, since a row could be removed in one change and replaced in the
    // next. So the rules for scripts and results also say when each may go.
    kept_are_fixed = tx.keeps_rule(
      "a fault script or a report never changes",
      are_scripts_and_reports_fixed(before, after),
    )
    proved require kept_are_fixed
    guard_scripts_and_reports(before, after, edit tx)
    guard_detections(before, after, edit tx)
    guard_logs(before, after, edit tx)
  }
}

fn has_true_creators(before: State, after: State, tx: Tx) -> Bool {
  after.teams.all_new_values(before.teams, team => team.creator, id => id == tx.user_id)
}

fn guard_teams(before: State, after: State, edit tx: Tx) {
  by_owner = after.teams.all_changes(before.teams, (_, was, now) => match (was, now) {
    (none, _) => true
    (some(old_team), some(new_team)) => {
      old_team.roles.get(tx.user_id) == :owner or new_team == old_team.without(tx.user_id)
    }
    (some(_), none) => false
  })

  tx.guard_rule("only an owner changes a team, though anyone may leave", by_owner)

  tx.guard_rule(
    "a member creates at most 20 teams",
    after.teams.count_by(it => it.creator, tx.user_id) <= 20,
    message: "You can create at most 20 teams.",
  )

  tx.guard_rule(
    "a team has an owner, and at most 1,000 members",
    after.teams.all_new_values(
      before.teams,
      team => team.roles,
      roles => {
        roles.size <= 1000 and roles.any((_, role) => role is :owner)
      },
    ),
    message: "A team needs an owner, and can have at most 1,000 members.",
  )
}

// Whether a change is made by one of the team's members, or with one of its keys.
fn State.is_by_team(self, tx: Tx, team: Str) -> Bool {
  if tx.user_id.strip_prefix("key:") is some(key_id) {
    return api_keys.list(tx.members, :team(team)).any(key => key.id == key_id)
  }

  @role(team, tx.user_id) is not none
}

fn guard_sweeps(before: State, after: State, edit tx: Tx) {
  sweeps_by_team = after.sweeps.all_changes(before.sweeps, ((team, id), was, now) => {
    after.is_by_team(tx, team)
      and (was is none or now is none)
      and (now is none) == (after.runs.count_by(it => it.sweep, (team, id)) == 0)
  })

  tx.guard_rule("only a team adds or removes its sweeps, along with their runs", sweeps_by_team)
}

fn guard_runs(before: State, after: State, edit tx: Tx) {
  // A job's changes have no user. They may move a run on, but not add or remove one.
  by_team = after.runs.all_changes(before.runs, ((team, _), was, now) => {
    is_progress = tx.user_id == "" and was is not none and now is not none
    (is_progress or after.is_by_team(tx, team)) and (now?.owner else team) == team
  })

  tx.guard_rule("only a team adds or removes its runs", by_team)

  moves_forward = after.runs.all_changes(before.runs, ((team, _), was, now) => {
    reader = private_rows.read_as(team)
    old_run = was?.read(reader) else return true
    new_run = now?.read(reader) else return true
    new_run.order == old_run.order
      and stage(old_run.progress) <= stage(new_run.progress)
      and not old_run.has_ended()
  })

  tx.guard_rule("a run only moves forward, and is fixed once it has ended", moves_forward)

  cancels_whole_sweep = after.runs.all_changes(before.runs, ((team, _), _, now) => {
    run = now?.read(private_rows.read_as(team)) else return true
    if run.progress is not :cancelled { return true }
    after.role(team, tx.user_id) is not none
      and run.order.sweep is some(sweep)
      and after.has_sweep_ended((team, sweep))
      and run.event_count == 0
      and run.log_bytes == 0
  })

  tx.guard_rule(
    "only a member cancels a run, with the rest of its sweep, and it then counts no log",
    cancels_whole_sweep,
  )

  tx.guard_rule(
    "a team keeps at most 50,000 runs",
    after.runs.all_new_values(
      before.runs,
      run => run.owner,
      team => after.runs.count_under(team) <= 50_000,
    ),
    message: "A team can keep at most 50,000 runs. Delete some first.",
  )
}

// This is asked for each run that's cancelled, so it reads the index's sum and not every run. No
// run is past the last stage, so the sum is this high only if they have all reached it.
fn State.has_sweep_ended(self, sweep: Key) -> Bool {
  @runs.sum_by(it => it.sweep, sweep) == last_stage * @runs.count_by(it => it.sweep, sweep)
}

fn are_scripts_and_reports_fixed(before: State, after: State) -> Bool {
  after.scripts.all_changes(before.scripts, (_, was, now) => was is none or now is none)
    and after.outcomes.all_changes(before.outcomes, (_, was, now) => was is none or now is none)
}

fn guard_scripts_and_reports(before: State, after: State, edit tx: Tx) {
  scripts_stay = after.scripts.all_changes(before.scripts, (key, _, now) => {
    now is not none or not (after.runs.has(key) or after.sweeps.has(key))
  })

  tx.guard_rule("a fault script goes only with its run or its sweep", scripts_stay)

  reports_match = after.runs.all_changes(before.runs, (key, _, _) => {
    after.report_matches_run(key, private_rows.read_as(key.0))
  })
    and after.outcomes.all_changes(before.outcomes, (key, _, _) => {
      after.report_matches_run(key, private_rows.read_as(key.0))
    })

  tx.guard_rule("a run has a report once it's finished, and shows its counts", reports_match)
}

fn State.progress(self, key: Key, reader: Reader) -> Progress? {
  stored = try @runs.get(key)
  stored.read(reader)?.progress
}

fn State.report_matches_run(self, key: Key, reader: Reader) -> Bool {
  stored = @outcomes.get(key)
  some(:finished(counts)) = @progress(key, reader) else return stored is none
  stored?.read(reader) is some(report) and report.counts() == counts
}

fn guard_detections(before: State, after: State, edit tx: Tx) {
  detections_match = after.detections.all_changes(before.detections, (key, was, now) => {
    after.detections_match_report(key, private_rows.read_as(key.0))
      and (was is none or now is none and not after.runs.has(key))
  })
    and after.outcomes.all_changes(before.outcomes, (key, _, now) => {
      now is not none or not after.detections.has(key)
    })

  tx.guard_rule(
    "detection times are for every real death in a report, and are fixed until it goes",
    detections_match,
  )
}

fn State.detections_match_report(self, key: Key, reader: Reader) -> Bool {
  stored = @detections.get(key) else return true
  found = stored.read(reader) else return false
  report = @outcomes.get(key)
  report?.read(reader) is some(Outcome { real_deaths, .. })
    and not real_deaths.is_empty()
    and found.deaths.map(death => death.node) == real_deaths.map(death => death.node)
}

fn guard_logs(before: State, after: State, edit tx: Tx) {
  logs_stay = after.logs.all_changes(before.logs, ((team, id, _), _, now) => {
    progress = after.progress((team, id), private_rows.read_as(team))
    if now is some(chunk) {
      chunk.owner == team and progress == :running
    } else {
      progress is none | some(:failed(_) | :cancelled)
    }
  })

  tx.guard_rule(
    "a log is written while its run is running, and stays unless that fails, is cancelled or goes",
    logs_stay,
  )
}
