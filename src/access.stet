// Who may do what. Handlers reach a team's rows only through a Viewer, and don't test the caller
// themselves.
import error
import server/http { Request, Response, SignedIn }
import server/private_rows { Private, Reader }
import ./state { database, Key, Role, State }

pub type Action = see_runs | submit | delete | see_people | leave | manage

table may(role: Role, action: Action) -> Bool {
  :owner  | _       => true
  :member | :manage => false
  :member | :see_runs or :submit or :delete or :see_people or :leave => true
}

// The right to work with one team's rows. It can't be saved, so each request gets its own.
pub check Viewer { reader: Reader }

// Someone outside the team gets 404, as if it didn't exist.
pub fn viewer_for(state: State, caller: SignedIn<Text>, team: Str, action: Action) -> Viewer {
  claim if succeeds {
    result.reader.owner == team and state.teams.row(team) is some(row) and row.roles.has(caller.id)
  }

  role = error.found(state.role(team, caller.id))
  if not may(role, action) {
    fail error.forbidden("your role doesn't allow this", "not_allowed")
  }

  Viewer { reader: private_rows.read_as(team) }
}

// For a job that works on one of `team`'s runs. Only src/runner.stet may call this.
pub fn viewer_for_job(team: Str) -> Viewer {
  claim result.reader.owner == team

  Viewer { reader: private_rows.read_as(team) }
}

pub fn Viewer.team(self) -> Str { @reader.owner }

pub fn Viewer.key(self, id: Str) -> Key { (@team(), id) }

// Makes a row that only this team can open.
pub fn Viewer.seal<T>(self, take row: T) -> Private<T> { Private(@team(), row) }

// A row that's missing, or is another team's, gets 404.
pub fn Viewer.open<T: Copy + Owned>(self, stored: Private<T>?) -> T {
  claim if succeeds { stored is some(row) and row.owner == @reader.owner }

  row = error.found(stored)
  error.found(copy row.read(@reader))
}

// Like `database.read`, for a caller who may take this action in the team.
pub fn read<T: Copy + Owned>(
  caller: SignedIn<Text>,
  request: Request,
  team: Str,
  action: Action,
  f: fn(State, Viewer) -> T fails error.Error,
) -> T {
  database.read(request, state => f(state, viewer_for(state, caller, team, action)))
}
