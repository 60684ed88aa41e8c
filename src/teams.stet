// Teams, and who is in them.
import error
import json { Json }
import server/http { Created, Reply, Request, Response, SignedIn }
import server/verbs { Verbs }
import ./access { Action }
import ./paging { Page, Wanted }
import ./state { database, Name, Role, Team }

pub fn add_routes(edit router: http.Router<Text>) {
  router.write("POST /teams", create)
  router.read("GET /teams", list)
  router.read("GET /teams/:team/members", list_members)
  router.write("PUT /teams/:team/members/:id", set_member)
  router.write("DELETE /teams/:team/members/:id", remove_member)
}

data NewTeam is Json { name: Name }

// `role` is the caller's.
data TeamReply is Json { id: Text, name: Text, role: Role }

fn create(caller: SignedIn<Text>, request: Request, new: NewTeam) -> Response {
  response = database.write(request, caller, (state, tx) => {
    id = tx.new_id()
    roles = Map.of_pairs([(tx.user_id, Role.owner)])
    state.teams.insert(id, Team { name: new.name, creator: tx.user_id, roles })
    Created(TeamReply { id, name: new.name, role: :owner }).respond()
  })

  // A retry mustn't show the team to a creator who is no longer in it.
  if response.is_repeat {
    body = response.bytes() else panic("a stored reply has its body")
    first = json.decode<TeamReply>(body) catch _ { panic("the stored reply is a team") }
    if database.state().role(first.id, caller.id) is none {
      fail error.conflict(
        "this write was already done, and its response isn't sent again",
        "already_done",
      )
    }
  }

  response
}

fn list(caller: SignedIn<Text>, request: Request, wanted: Wanted) -> Page<TeamReply> {
  database.read(request, state => {
    rows = state.teams.all_with_key(it => it.member, caller.id)
    Page.of(rows.page(wanted.cursor, wanted.limit, (id, team) => {
      TeamReply { id, name: team.name, role: try team.roles.get(caller.id) }
    }))
  })
}

data MemberReply is Json { id: Text, name: Text, role: Role }
data MembersReply is Json { items: List<MemberReply> }

fn list_members(caller: SignedIn<Text>, request: Request, team: Str) -> MembersReply {
  roles = access.read(caller, request, team, :see_people, (state, viewer) => {
    copy error.found(state.teams.get(viewer.team())).roles
  })

  accounts = database.members()
  items = roles.map((id, role) => {
    account = accounts.get(id) else panic("accounts are never removed")
    MemberReply { id, name: account.name, role }
  })

  MembersReply { items }
}

data NewRole is Json { role: Role }

// Adds an account, with no need for its consent, or changes its role. It goes by id, which can't be
// guessed as a name can.
fn set_member(
  caller: SignedIn<Text>,
  request: Request,
  team: Str,
  id: Str,
  new: NewRole,
) -> Response {
  access.write(caller, request, team, :manage, (state, tx, viewer) => {
    account = error.found(tx.members.get(id))
    role = state.role(viewer.team(), account.id)
    if role != new.role {
      // A demotion has to work on a full disk, as a removal does.
      if role == :owner { tx.allow_when_full() }
      _ = state.teams.update(viewer.team(), row => { row.roles[account.id] = new.role })
    }

    http.json_of(200, MemberReply { id: account.id, name: account.name, role: new.role })
  })
}

// Anyone may leave, but only an owner removes others. It has to work whenever they could still
// delete results, as on a full disk.
fn remove_member(caller: SignedIn<Text>, request: Request, team: Str, id: Str) -> Response {
  action: Action = if id == caller.id { :leave } else { :manage }
  access.write(caller, request, team, action, (state, tx, viewer) => {
    _ = error.found(state.role(viewer.team(), id))
    tx.allow_when_full()
    _ = state.teams.update(viewer.team(), row => row.roles.retain((member, _) => member != id))
    http.empty(204)
  })
}
