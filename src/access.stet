// Who may do what. Handlers reach a team's rows only through a Viewer, and don't test the caller
// themselves.
import error
import server/http { Request, Response, SignedIn }
import server/private_rows { Private, Reader }
import ./state { database, Role, State }

pub type Action = see_people | leave | manage

table may(role: Role, action: Action) -> Bool {
  :owner  | _                     => true
  :member | :see_people or :leave => true
  :member | :manage               => false
}

// The right to work with one team's rows. It can't be saved, so each request gets its own.
pub check Viewer { reader: Reader }

// Someone outside the team gets 404, as if it didn't exist.
pub fn viewer_for(state: State, caller: SignedIn<Text>, team: Str, action: Action) -> Viewer {
  claim if succeeds {
    result.reader.owner == team and state.teams.row(team) is some(row) and row.roles.has(caller.id)
  }

  role = error.found(state.role(team, caller.id))
  if not may(role, action) {
    fail error.forbidden("your role doesn't allow this", "not_allowed")
  }

  Viewer { reader: private_rows.read_as(team) }
}

pub fn Viewer.team(self) -> Str { @reader.owner }

// Like `database.read`, for a caller who may take this action in the team.
pub fn read<T: Copy + Owned>(
  caller: SignedIn<Text>,
  request: Request,
  team: Str,
  action: Action,
  f: pure fn(State, Viewer) -> T fails error.Error,
) -> T {
  database.read(request, state => f(state, viewer_for(state, caller, team, action)))
}
