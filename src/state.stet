// The stored data, and the rules that every change to it has to pass.
import server/api_keys
import server/private_rows { Private, Reader }
import server/saved_state { Tx }
import server/store { InMemory, OnDisk, Table }
import ./gossip/detection { Detection }
import ./gossip/outcome { Counts, Outcome }
import ./gossip/scenario { LengthMs, Parameters, Scenario, Script }
import ./grid { Grid }

pub type Name = Text where 1 <= it.char_count() <= 100

pub type Role = owner | member

// `roles` is keyed by the member's id.
pub data Team { name: Name, creator: Text, roles: Map<Text, Role> }

fn Team.without(take self, member: Str) -> Team {
  @roles.retain((id, _) => id != member)
  self
}

pub data TeamIndexes { creator: store.Index<Text>, member: store.Index<Text> }

pub TeamIndexes is store.Indexes<Text, Team> {
  fn add_keys(edit self, _id: Text, team: Team) {
    @creator.add(team.creator)
    for member, _ in team.roles { @member.add(member) }
  }
}

// A team's id, and the id of one of its runs or sweeps.
pub type Key = (Text, Text)

// What was asked for. The fault script may be long, so it's kept in a table of its own.
pub data Order {
  name: Name?,
  sweep: Text?,
  parameters: Parameters,
  seed: Int,
  duration_ms: LengthMs,
  submitted_at: Moment,
  submitted_by: Text,
}

pub data StoredScript { faults: Script }

// A sweep's runs share one script, which is kept under the sweep's id.
pub fn Order.script_id(self, run_id: Str) -> Text { @sweep else run_id }

pub fn Order.scenario(self, script: StoredScript) -> Scenario {
  Scenario {
    parameters: @parameters,
    seed: @seed,
    duration_ms: @duration_ms,
    faults: script.faults,
  }
}

pub type Failure = too_many_events | over_quota | internal_error
pub type Progress = queued | running | finished(Counts) | failed(Failure) | cancelled

// A run goes through these stages in order, and never changes once it has ended.
pub table stage(progress: Progress) -> Size {
  :queued                                  => 0
  :running                                 => 1
  :finished(_) or :failed(_) or :cancelled => 2
}

// `event_count` and `log_bytes` are for the part of the log that has been saved.
pub data Run {
  order: Order,
  progress: Progress = :queued,
  event_count: Size = 0,
  log_bytes: Size = 0,
}

pub fn Run.has_real_deaths(self) -> Bool {
  @progress is :finished(counts) and counts.real_deaths > 0
}

// `log_bytes` is summed for each team. `sweep` has "" for a run that was submitted by itself, and
// sums the runs' stages, which gives a number that rises whenever one of them moves on.
// `with_real_deaths` has each team's finished runs that should have Detections.
pub data RunIndexes {
  log_bytes: store.Index<Text>,
  sweep: store.Index<Key>,
  with_real_deaths: store.Index<Text>,
}

pub RunIndexes is store.Indexes<Key, Private<Run>> {
  fn add_keys(edit self, key: Key, stored: Private<Run>) {
    @log_bytes.add_amount(key.0, stored.read_for_index(@log_bytes).log_bytes)
    run = stored.read_for_index(@sweep)
    @sweep.add_amount((key.0, run.order.sweep else ""), stage(run.progress))
    if stored.read_for_index(@with_real_deaths).has_real_deaths() { @with_real_deaths.add(key.0) }
  }
}

pub data Sweep {
  name: Name?,
  grid: Grid,
  seeds: List<Int>,
  duration_ms: LengthMs,
  submitted_at: Moment,
  submitted_by: Text,
}

// A part of a run's event log, from `events.pack`.
pub data Chunk { packed: List<u8> }

// A finished run's real deaths, in node order. A run has no such row if it has no real death, or if
// an earlier release finished it and it hasn't been measured yet.
pub data Detections { deaths: List<Detection> }

pub type State {
  pub teams: Table<Text, Team, InMemory, TeamIndexes> = Table(),
  pub runs: Table<Key, Private<Run>, InMemory, RunIndexes> = Table(),
  pub sweeps: Table<Key, Private<Sweep>> = Table(),
  pub scripts: Table<Key, Private<StoredScript>, OnDisk> = Table(),
  pub outcomes: Table<Key, Private<Outcome>, OnDisk> = Table(),
  pub detections: Table<Key, Private<Detections>, OnDisk> = Table(),
  // by team, run and position
  pub logs: Table<(Text, Text, Int), Private<Chunk>, OnDisk> = Table(),
}

pub State is store.Tables

pub fn State.role(self, team: Str, member: Str) -> Role? {
  try @teams.read(team, row => copy row.roles.get(member))
}

// Whether a change is made by one of the team's members, or with one of its keys.
fn State.is_by_team(self, tx: Tx, team: Str) -> Bool {
  if tx.user_id.strip_prefix("key:") is some(key_id) {
    return api_keys.list(tx.members, :team(team)).any(key => key.id == key_id)
  }

  @role(team, tx.user_id) is not none
}

fn State.progress(self, key: Key, reader: Reader) -> Progress? {
  stored = try @runs.get(key)
  stored.read(reader)?.progress
}

pub spec fn State.run(self, team: Text, id: Text) -> Run? {
  if @runs.row((team, id)) is some(stored) {
    copy stored.read(private_rows.read_as(team))
  } else {
    none
  }
}

fn State.has_sweep_ended(self, sweep: Key) -> Bool {
  @runs.sum_by(it => it.sweep, sweep) == stage(:cancelled) * @runs.count_by(it => it.sweep, sweep)
}

fn State.report_matches_run(self, key: Key, reader: Reader) -> Bool {
  stored = @outcomes.get(key)
  some(:finished(counts)) = @progress(key, reader) else return stored is none
  stored?.read(reader) is some(report) and report.counts() == counts
}

fn State.detections_match_report(self, key: Key, reader: Reader) -> Bool {
  stored = @detections.get(key) else return true
  found = stored.read(reader) else return false
  report = @outcomes.get(key)
  report?.read(reader) is some(Outcome { real_deaths, .. })
    and not real_deaths.is_empty()
    and found.deaths.map(death => death.node) == real_deaths.map(death => death.node)
}

pub const database = saved_state.Database<State>.new()

pub State is saved_state.Stored {
  keeps_members = true
  keeps_jobs = true

  fn rules(before: State, after: State, edit tx: Tx) {
    // A new table won't compile until it's listed here. Give it a rule, or write `name: _`.
    State { teams, runs, sweeps, scripts, outcomes, detections, logs } = after

    true_creator = teams.all_new_values(before.teams, team => team.creator, id => id == tx.user_id)
    kept_true_creator = tx.keeps_rule("a team's creator is the member who made it", true_creator)
    proved require kept_true_creator

    by_owner = teams.all_changes(before.teams, (_, was, now) => match (was, now) {
      (none, _) => true
      (some(old_team), some(new_team)) => {
        old_team.roles.get(tx.user_id) == :owner or new_team == old_team.without(tx.user_id)
      }
      (some(_), none) => false
    })

    tx.guard_rule("only an owner changes a team, though anyone may leave", by_owner)

    // A job's changes have no user. They may move a run on, but not add or remove one.
    by_team = runs.all_changes(before.runs, ((team, _), was, now) => {
      is_progress = tx.user_id == "" and was is not none and now is not none
      (is_progress or after.is_by_team(tx, team)) and (now?.owner else team) == team
    })

    tx.guard_rule("only a team adds or removes its runs", by_team)

    sweeps_by_team = sweeps.all_changes(before.sweeps, ((team, id), was, now) => {
      after.is_by_team(tx, team)
        and (was is none or now is none)
        and (now is none) == (runs.count_by(it => it.sweep, (team, id)) == 0)
    })

    tx.guard_rule("only a team adds or removes its sweeps, along with their runs", sweeps_by_team)

    moves_forward = runs.all_changes(before.runs, ((team, _), was, now) => {
      reader = private_rows.read_as(team)
      old_run = was?.read(reader) else return true
      new_run = now?.read(reader) else return true
      new_run.order == old_run.order
        and stage(old_run.progress) <= stage(new_run.progress)
        and old_run.progress is :queued | :running
    })

    tx.guard_rule("a run only moves forward, and is fixed once it has ended", moves_forward)

    cancels_whole_sweep = runs.all_changes(before.runs, ((team, _), _, now) => {
      run = now?.read(private_rows.read_as(team)) else return true
      if run.progress is not :cancelled { return true }
      after.role(team, tx.user_id) is not none
        and run.order.sweep is some(sweep)
        and after.has_sweep_ended((team, sweep))
        and run.event_count == 0
        and run.log_bytes == 0
    })

    tx.guard_rule(
      "only a member cancels a run, with the rest of its sweep, and it then counts no log",
      cancels_whole_sweep,
    )

    are_fixed = scripts.all_changes(before.scripts, (_, was, now) => was is none or now is none)
      and outcomes.all_changes(before.outcomes, (_, was, now) => was is none or now is none)

    kept_are_fixed = tx.keeps_rule("a fault script or a report never changes", are_fixed)
    proved require kept_are_fixed

    // Without these three, a result could be removed in one change and replaced in the next.
    scripts_stay = scripts.all_changes(before.scripts, (key, _, now) => {
      now is not none or not (runs.has(key) or sweeps.has(key))
    })

    tx.guard_rule("a fault script goes only with its run or its sweep", scripts_stay)

    reports_match = runs.all_changes(before.runs, (key, _, _) => {
      after.report_matches_run(key, private_rows.read_as(key.0))
    })
      and outcomes.all_changes(before.outcomes, (key, _, _) => {
        after.report_matches_run(key, private_rows.read_as(key.0))
      })

    tx.guard_rule("a run has a report once it's finished, and shows its counts", reports_match)

    detections_match = detections.all_changes(before.detections, (key, was, now) => {
      after.detections_match_report(key, private_rows.read_as(key.0))
        and (was is none or now is none and not runs.has(key))
    })
      and outcomes.all_changes(before.outcomes, (key, _, now) => {
        now is not none or not detections.has(key)
      })

    tx.guard_rule(
      "detection times are for every real death in a report, and are fixed until it goes",
      detections_match,
    )

    logs_stay = logs.all_changes(before.logs, ((team, id, _), _, now) => {
      progress = after.progress((team, id), private_rows.read_as(team))
      if now is some(chunk) {
        chunk.owner == team and progress == :running
      } else {
        progress is none | some(:failed(_) | :cancelled)
      }
    })

    tx.guard_rule(
      "a log is written while its run is running, and stays unless that fails, is cancelled or goes",
      logs_stay,
    )

    // A rule with a message is one that a request may break, and gets 409 with that text.
    tx.guard_rule(
      "a member creates at most 20 teams",
      teams.count_by(it => it.creator, tx.user_id) <= 20,
      message: "You can create at most 20 teams.",
    )

    tx.guard_rule(
      "a team has an owner, and at most 1,000 members",
      teams.all_new_values(
        before.teams,
        team => team.roles,
        roles => {
          roles.size <= 1000 and roles.any((_, role) => role is :owner)
        },
      ),
      message: "A team needs an owner, and can have at most 1,000 members.",
    )

    tx.guard_rule(
      "a team keeps at most 50,000 runs",
      runs.all_new_values(before.runs, run => run.owner, team => runs.count_under(team) <= 50_000),
      message: "A team can keep at most 50,000 runs. Delete some first.",
    )
  }
}
