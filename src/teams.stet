// Teams, and who is in them.
import json { Json }
import server/http { Created, Reply, Request, Response, SignedIn }
import server/verbs { Verbs }
import ./state { database, Name, Role, Team }

pub fn add_routes(edit router: http.Router<Text>) { router.write("POST /teams", create) }

data NewTeam is Json { name: Name }

// `role` is the caller's.
data TeamReply is Json { id: Text, name: Text, role: Role }

fn create(caller: SignedIn<Text>, request: Request, new: NewTeam) -> Response {
  database.write(request, caller, (state, tx) => {
    id = tx.new_id()
    roles = Map.of_pairs([(tx.user_id, Role.owner)])
    state.teams.insert(id, Team { name: new.name, creator: tx.user_id, roles })
    Created(TeamReply { id, name: new.name, role: :owner }).respond()
  })
}
