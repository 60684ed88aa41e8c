// The stored data, and the rules that every change to it has to pass.
import server/saved_state { Tx }
import server/store

pub type Name = Text where 1 <= it.char_count() <= 100

pub type Role = owner | member

// `roles` is keyed by the member's id.
pub data Team { name: Name, creator: Text, roles: Map<Text, Role> }

pub data TeamIndexes { creator: store.Index<Text>, member: store.Index<Text> }

pub TeamIndexes is store.Indexes<Text, Team> {
  fn add_keys(edit self, _id: Text, team: Team) {
    @creator.add(team.creator)
    for member, _ in team.roles { @member.add(member) }
  }
}

pub type State { pub teams: store.Table<Text, Team, store.InMemory, TeamIndexes> = store.Table() }
pub State is store.Tables

pub const database = saved_state.Database<State>.new()

pub State is saved_state.Stored {
  keeps_members = true

  fn rules(before: State, after: State, edit tx: Tx) {
    // A new table won't compile until it's listed here. Give it a rule, or write `name: _`.
    State { teams } = after

    true_creator = teams.all_new_values(before.teams, team => team.creator, id => id == tx.user_id)
    tx.guard_rule("a team's creator is the member who made it", true_creator)

    // A rule with a message is one that a request may break, and gets 409 with that text.
    tx.guard_rule(
      "a member creates at most 20 teams",
      teams.count_by(it => it.creator, tx.user_id) <= 20,
      message: "You can create at most 20 teams.",
    )
  }
}
