// The stored data, and the rules that every change to it has to pass.
import server/private_rows { Private }
import server/saved_state { Tx }
import server/store { InMemory, OnDisk, Table }
import ./gossip/scenario { LengthMs, Parameters, Scenario, Script }

pub type Name = Text where 1 <= it.char_count() <= 100

pub type Role = owner | member

// `roles` is keyed by the member's id.
pub data Team { name: Name, creator: Text, roles: Map<Text, Role> }

fn Team.without(take self, member: Str) -> Team {
  @roles.retain((id, _) => id != member)
  self
}

pub data TeamIndexes { creator: store.Index<Text>, member: store.Index<Text> }

pub TeamIndexes is store.Indexes<Text, Team> {
  fn add_keys(edit self, _id: Text, team: Team) {
    @creator.add(team.creator)
    for member, _ in team.roles { @member.add(member) }
  }
}

// A team's id, and the id of one of its runs.
pub type Key = (Text, Text)

// What was asked for. The fault script may be long, so it's kept in a table of its own.
pub data Order {
  name: Name?,
  parameters: Parameters,
  seed: Int,
  duration_ms: LengthMs,
  submitted_at: Moment,
  submitted_by: Text,
}

pub data StoredScript { faults: Script }

pub fn Order.scenario(self, script: StoredScript) -> Scenario {
  Scenario {
    parameters: @parameters,
    seed: @seed,
    duration_ms: @duration_ms,
    faults: script.faults,
  }
}

pub data Run { order: Order }

pub type State {
  pub teams: Table<Text, Team, InMemory, TeamIndexes> = Table(),
  pub runs: Table<Key, Private<Run>> = Table(),
  pub scripts: Table<Key, Private<StoredScript>, OnDisk> = Table(),
}

pub State is store.Tables

pub fn State.role(self, team: Str, member: Str) -> Role? {
  try @teams.read(team, row => copy row.roles.get(member))
}

pub const database = saved_state.Database<State>.new()

pub State is saved_state.Stored {
  keeps_members = true

  fn rules(before: State, after: State, edit tx: Tx) {
    // A new table won't compile until it's listed here. Give it a rule, or write `name: _`.
    State { teams, runs, scripts } = after

    true_creator = teams.all_new_values(before.teams, team => team.creator, id => id == tx.user_id)
    tx.guard_rule("a team's creator is the member who made it", true_creator)

    by_owner = teams.all_changes(before.teams, (_, was, now) => match (was, now) {
      (none, _) => true
      (some(old_team), some(new_team)) => {
        old_team.roles.get(tx.user_id) == :owner or new_team == old_team.without(tx.user_id)
      }
      (some(_), none) => false
    })

    tx.guard_rule("only an owner changes a team, though anyone may leave", by_owner)

    by_team = runs.all_changes(before.runs, ((team, _), _, now) => {
      after.role(team, tx.user_id) is not none and (now?.owner else team) == team
    })

    tx.guard_rule("only a team changes its runs", by_team)

    scripts_are_fixed =
      scripts.all_changes(before.scripts, (_, was, now) => was is none or now is none)
    tx.guard_rule("a fault script never changes", scripts_are_fixed)

    // A rule with a message is one that a request may break, and gets 409 with that text.
    tx.guard_rule(
      "a member creates at most 20 teams",
      teams.count_by(it => it.creator, tx.user_id) <= 20,
      message: "You can create at most 20 teams.",
    )

    tx.guard_rule(
      "a team has an owner, and at most 1,000 members",
      teams.all_new_values(
        before.teams,
        team => team.roles,
        roles => {
          roles.size <= 1000 and roles.any((_, role) => role is :owner)
        },
      ),
      message: "A team needs an owner, and can have at most 1,000 members.",
    )

    tx.guard_rule(
      "a team keeps at most 50,000 runs",
      runs.all_new_values(before.runs, run => run.owner, team => runs.count_under(team) <= 50_000),
      message: "A team can keep at most 50,000 runs. Delete some first.",
    )
  }
}
