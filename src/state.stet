// The stored data. state_rules.stet has the rules that every change to it has to pass.
part state_rules

import server/api_keys
import server/private_rows { Private, Reader }
import server/saved_state { Tx }
import server/store { InMemory, OnDisk, Table }
import ./gossip/detection { Detection }
import ./gossip/outcome { Counts, Outcome }
import ./gossip/scenario { LengthMs, Parameters, Scenario, Script }
import ./grid { Grid }

pub type Name = Text where 1 <= it.char_count() <= 100

pub type Role = owner | member

// `roles` is keyed by the member's id.
pub data Team { name: Name, creator: Text, roles: Map<Text, Role> }

fn Team.without(take self, member: Str) -> Team {
  @roles.retain((id, _) => id != member)
  self
}

pub data TeamIndexes { creator: store.Index<Text>, member: store.Index<Text> }

pub TeamIndexes is store.Indexes<Text, Team> {
  fn add_keys(edit self, _id: Text, team: Team) {
    @creator.add(team.creator)
    for member, _ in team.roles { @member.add(member) }
  }
}

// A team's id, and the id of one of its runs or sweeps.
pub type Key = (Text, Text)

// What was asked for. The fault script may be long, so it's kept in a table of its own.
pub data Order {
  name: Name?,
  sweep: Text?,
  parameters: Parameters,
  seed: Int,
  duration_ms: LengthMs,
  submitted_at: Moment,
  submitted_by: Text,
}

pub data StoredScript { faults: Script }

// A sweep's runs share one script, which is kept under the sweep's id.
pub fn Order.script_id(self, run_id: Str) -> Text { @sweep else run_id }

pub fn Order.scenario(self, script: StoredScript) -> Scenario {
  Scenario {
    parameters: @parameters,
    seed: @seed,
    duration_ms: @duration_ms,
    faults: script.faults,
  }
}

pub type Failure = too_many_events | over_quota | internal_error
pub type Progress = queued | running | finished(Counts) | failed(Failure) | cancelled

const last_stage = 2

// A run goes through these stages in order, and never changes once it has ended.
pub table stage(progress: Progress) -> Size {
  :queued                                  => 0
  :running                                 => 1
  :finished(_) or :failed(_) or :cancelled => last_stage
}

// `event_count` and `log_bytes` are for the part of the log that has been saved.
pub data Run {
  order: Order,
  progress: Progress = :queued,
  event_count: Size = 0,
  log_bytes: Size = 0,
}

pub fn Run.has_ended(self) -> Bool { stage(@progress) == last_stage }

pub fn Run.has_real_deaths(self) -> Bool {
  @progress is :finished(counts) and counts.real_deaths > 0
}

// The `sweep` index has this in place of a sweep's id, for a run that was submitted by itself.
pub const no_sweep = ""

// `log_bytes` is summed for each team. `sweep` sums the stages of a sweep's runs, which gives a
// number that rises whenever one of them moves on.
// `with_real_deaths` has each team's finished runs that should have Detections.
pub data RunIndexes {
  log_bytes: store.Index<Text>,
  sweep: store.Index<Key>,
  with_real_deaths: store.Index<Text>,
}

pub RunIndexes is store.Indexes<Key, Private<Run>> {
  fn add_keys(edit self, key: Key, stored: Private<Run>) {
    @log_bytes.add_amount(key.0, stored.read_for_index(@log_bytes).log_bytes)
    run = stored.read_for_index(@sweep)
    @sweep.add_amount((key.0, run.order.sweep else no_sweep), stage(run.progress))
    if stored.read_for_index(@with_real_deaths).has_real_deaths() { @with_real_deaths.add(key.0) }
  }
}

pub data Sweep {
  name: Name?,
  grid: Grid,
  seeds: List<Int>,
  duration_ms: LengthMs,
  submitted_at: Moment,
  submitted_by: Text,
}

// A part of a run's event log, from `events.pack`.
pub data Chunk { packed: List<u8> }

// A finished run's real deaths, in node order. A run has no such row if it has no real death, or if
// an earlier release finished it and it hasn't been measured yet.
pub data Detections { deaths: List<Detection> }

pub type State {
  pub teams: Table<Text, Team, InMemory, TeamIndexes> = Table(),
  pub runs: Table<Key, Private<Run>, InMemory, RunIndexes> = Table(),
  pub sweeps: Table<Key, Private<Sweep>> = Table(),
  pub scripts: Table<Key, Private<StoredScript>, OnDisk> = Table(),
  pub outcomes: Table<Key, Private<Outcome>, OnDisk> = Table(),
  pub detections: Table<Key, Private<Detections>, OnDisk> = Table(),
  // by team, run and position
  pub logs: Table<(Text, Text, Int), Private<Chunk>, OnDisk> = Table(),
}

pub State is store.Tables

pub fn State.role(self, team: Str, member: Str) -> Role? {
  try @teams.read(team, row => copy row.roles.get(member))
}

pub spec fn State.run(self, team: Text, id: Text) -> Run? {
  if @runs.row((team, id)) is some(stored) {
    copy stored.read(private_rows.read_as(team))
  } else {
    none
  }
}

pub const database = saved_state.Database<State>.new()
