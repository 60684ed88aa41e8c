// Who may do what. Handlers reach a team's rows only through a Viewer, and don't test the caller
// themselves.
import error
import server/api_keys
import server/http { Request, Response, SignedIn }
import server/marks
import server/members { Members }
import server/private_rows { Private, Reader }
import server/saved_state { Tx }
import ./state { database, Key, Role, State }

pub type Action = see_runs | submit | cancel_or_delete | see_people | leave | manage

// A rig is a caller with one of the team's API keys.
type Standing = person(Role) | rig

table may(standing: Standing, action: Action) -> Bool {
  _               | :see_runs or :submit  => true
  :person(_)      | :cancel_or_delete     => true
  :person(_)      | :see_people or :leave => true
  :person(:owner) | :manage               => true
  _               | _                     => false
}

// The right to work with one team's rows. It can't be saved, so each request gets its own.
pub check Viewer { reader: Reader }

// Someone outside the team gets 404, as if it didn't exist.
pub fn viewer_for(
  state: State,
  accounts: Members,
  caller: SignedIn<Text>,
  team: Str,
  action: Action,
) -> Viewer {
  claim if succeeds {
    result.reader.owner == team
      and (state.teams.row(team) is some(row) and row.roles.has(caller.id)
        or api_keys.team_of(accounts, caller) == team)
  }

  // A key may only submit and read, only an owner may manage, and nobody else in the team is
  // refused.
  spec is_rig = api_keys.team_of(accounts, caller) == team
  spec role = state.teams.row(team)?.roles.get(caller.id)
  claim succeeds
    == if is_rig {
      action is :see_runs | :submit
    } else {
      role == :owner or role == :member and action is not :manage
    }

  standing: Standing = if api_keys.team_of(accounts, caller) == team {
    :rig
  } else {
    :person(error.found(state.role(team, caller.id)))
  }

  if not may(standing, action) {
    fail error.forbidden("your role doesn't allow this", "not_allowed")
  }

  Viewer { reader: private_rows.read_as(team) }
}

// For a job that works on one of `team`'s runs. Only runner.stet and its parts may call this.
pub fn viewer_for_job(team: Str) -> Viewer {
  claim result.reader.owner == team

  Viewer { reader: private_rows.read_as(team) }
}

pub fn Viewer.team(self) -> Str { @reader.owner }

pub fn Viewer.key(self, id: Str) -> Key { (@team(), id) }

// Makes a row that only this team can open.
pub fn Viewer.seal<T>(self, take row: T) -> Private<T> { Private(@team(), row) }

// A row that's missing, or is another team's, gets 404.
pub fn Viewer.open<T: Copy + Owned>(self, stored: Private<T>?) -> T {
  claim if succeeds { stored is some(row) and row.owner == @reader.owner }

  row = error.found(stored)
  error.found(copy row.read(@reader))
}

// Like `database.read`, for a caller who may take this action in the team.
pub fn read<T: Copy + Owned>(
  caller: SignedIn<Text>,
  request: Request,
  team: Str,
  action: Action,
  f: fn(State, Viewer) -> T fails error.Error,
) -> T {
  accounts = database.members()
  database.read(request, state => f(state, viewer_for(state, accounts, caller, team, action)))
}

// Like `database.write`, for a caller who may take this action in the team.
pub fn write(
  caller: SignedIn<Text>,
  request: Request,
  team: Str,
  action: Action,
  f: pure fn(edit State, edit Tx, Viewer) -> Response fails error.Error allowing marks.InTx,
) -> Response {
  // A retry gets its stored reply without running the change, so it's let in only if the caller is
  // still in the team. Leaving has an empty reply, which it's safe to repeat.
  claim before saved_state.Database.write(_, _, _, _) {
    action is :leave or viewer_for(caller: caller, team: team) returned _
  }

  if action is not :leave {
    _ = viewer_for(database.state(), database.members(), caller, team, :see_runs)
  }

  database.write(request, caller, (state, tx) => {
    viewer = viewer_for(state, tx.members, caller, team, action)
    f(edit state, edit tx, viewer)
  })
}
