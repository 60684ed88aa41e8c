// A team's API keys, with which its test rigs submit runs and read the results.
import error
import json { Json }
import server/account
import server/api_keys { Key }
import server/http { Request, Response, SignedIn }
import server/members
import server/verbs { Verbs }
import ./access
import ./state { database }

pub fn add_routes(edit router: http.Router<Text>) {
  router.with(members.slow, group => group.write("POST /teams/:team/keys", create))
  router.read("GET /teams/:team/keys", list)
  router.write("DELETE /teams/:team/keys/:id", revoke)
}

const max_keys = 100

// A key outlasts the session that makes it, so ten minutes after logging in this needs the
// password. The library adds the key's text to the reply, and that's the only time it's shown.
fn create(caller: SignedIn<Text>, request: Request, team: Str) -> Response {
  (password, label) = (account.password_if_sent(request), account.text_in(request, "label"))
  api_keys.create(
    request,
    caller,
    password,
    label,
    database,
    password_grace: 10m,
    rights: :team(team),
    // The library tests its limit before we've checked the caller, so it must never be reached.
    max_keys: max_keys + 1,
    (state, tx, key) => {
      _ = access.viewer_for(state, tx.members, caller, team, :manage)
      if api_keys.list(tx.members, :team(team)).count(other => other.id != key.id) >= max_keys {
        fail error.conflict("the team has too many keys, so revoke one first", "too_many_keys")
      }

      http.json_of(201, key)
    },
  )
}

data KeysReply is Json { items: List<Key> }

fn list(caller: SignedIn<Text>, request: Request, team: Str) -> KeysReply {
  accounts = database.members()
  access.read(caller, request, team, :manage, (_, viewer) => {
    KeysReply { items: api_keys.list(accounts, :team(viewer.team())) }
  })
}

fn revoke(caller: SignedIn<Text>, request: Request, team: Str, id: Str) -> Response {
  access.write(caller, request, team, :manage, (_, tx, viewer) => {
    api_keys.revoke(edit tx, :team(viewer.team()), id)
    http.empty(204)
  })
}
