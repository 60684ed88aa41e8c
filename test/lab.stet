// What the scripts share, for starting the built server and calling it.
import exec
import json { Json }
import settings
import web

data Login is Json { name: Text, password: Text }
data Joined is Json { token: Text }
pub data Created is Json { id: Text }
pub data Counts { false_deaths: Int, real_deaths: Int, missed_deaths: Int }
pub data Run is Json { status: Text, event_count: Int, counts: Counts? }
pub data RunCounts { queued: Int, running: Int, finished: Int, failed: Int, cancelled: Int }
pub data Sweep is Json { runs: RunCounts }
pub data Page<T> { items: List<T> }

pub Page<T: Json> is Json

pub data Pause { kind: Text, node: Int, from_ms: Int, until_ms: Int }
pub Pause is Json { kind as "type" }

pub data Crash { kind: Text, node: Int, at_ms: Int }
pub Crash is Json { kind as "type" }

// Starts the server, and waits until it says that it's ready.
pub fn start(take variables: List<exec.EnvVar> = []) -> exec.Child {
  program = settings.program("PROGRAM") else panic("PROGRAM isn't set")
  options = exec.Start {
    output: :pipe,
    error: :inherit,
    settings: variables,
    overrides: exec.any_environment(),
  }

  :started(server) = exec.start(program, options) else panic("the server didn't start")
  if Exec.stream(server, :output)?.next() is none { panic("the server didn't start") }
  server
}

pub fn check(holds: Bool, what: Literal) {
  if not holds { panic("it isn't true that {what}") }
}

// Signs up a member with a team of their own. Returns their client and the team's id.
pub fn join(name: Str) -> (web.Client, Text) {
  url = settings.url("URL") else panic("URL isn't set")
  var api = web.Client { site: web.site(url) }
  token =
    api.post_json<Joined>("/join", json.encode(Login { name, password: "a long password" })).token
  api.auth = web.bearer_from_secret(copy token, url)
  team = create_team(api)
  (api, team)
}

pub fn create_team(api: web.Client) -> Text {
  api.post_json<Created>("/teams", `{"name":"lab"}`).id
}
