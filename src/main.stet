// A server that runs seeded simulations of a gossip membership protocol for teams. NOTES.md lists
// the rules that must always hold, and README.md says what checks each of them.
import cores
import net
import settings
import system
import server/auth
import server/config
import server/http
import server/marks
import server/members
import server/private_rows
import server/saved_state
import server/saved_state_disk
import ./access
import ./accounts
import ./comparison
import ./downloads
import ./keys
import ./live
import ./privacy
import ./ranking
import ./results
import ./runner
import ./runs
import ./state { database }
import ./sweeps
import ./teams
import ./workers { Workers }

// A team's rows can be opened only for a caller who is in that team, for the job that runs a
// simulation, and by the rules on stored data.
claim never uses private_rows.read_as except [
  access.viewer_for,
  access.viewer_for_job,
  state.State.rules,
]

// A write in a team goes through `access.write`, which checks the caller of a retry too.
claim never uses saved_state.Database.write except [access.write, teams.create]

// That would hide a member's replies in every team, so one team could spoil their retries in
// another.
claim never uses saved_state.Tx.withhold_stored_responses

// For routes that take a team's API key as well as a session.
const admits_keys = http.Options { caller_kinds: ["_", "team_key"] }

pub fn add_routes(edit router: http.Router<Text>) {
  add_routes_except_ranking(edit router)
  router.with(admits_keys, group => ranking.add_routes(edit group))
}

// A new route goes here. privacy.tests also serves these by themselves, and says why.
pub fn add_routes_except_ranking(edit router: http.Router<Text>) {
  accounts.add_routes(edit router)
  teams.add_routes(edit router)
  keys.add_routes(edit router)
  router.with(admits_keys, group => {
    runs.add_routes(edit group)
    results.add_routes(edit group)
    sweeps.add_routes(edit group)
    comparison.add_routes(edit group)
    downloads.add_routes(edit group)
    live.add_routes(edit group)
  })

  router.health("/healthz", () => true)
}

fn sign_in(request: http.SignInRequest) -> auth.SignIn<Text> {
  members.identify_caller(request, database.members())
}

const http_config = http.Config { max_body: 256 << 10, logged_params: ["team", "id"] }

// Serves on one core. `set_up` adds the routes and the background work.
pub fn serve(
  host: Host,
  port: net.Port,
  set_up: scope readonly fn(edit http.Router<Text>) allowing marks.Routing,
) {
  http.serve(host, port, http_config, sign_in, http.coded_errors, set_up, store: database.upkeep())
}

fn main() {
  system.private_file_modes()  // so that this machine's other users can't read what it saves
  host = settings.host("HOST") else "127.0.0.1"
  port = settings.port("PORT") else 8080
  capacity = runner.Capacity {
    workers: settings.int("WORKERS", min: 1, max: 64) else 4,
    events_per_run: settings.int("MAX_RUN_EVENTS", min: 1) else 100_000_000,
    log_bytes_per_team: settings.int("MAX_TEAM_LOG_BYTES", min: 1) else 20_000_000_000,
  }

  // Check the settings first, since opening the data may upgrade it, and that can't be undone.
  http_config.validate(host)
  with saved_state.Store = saved_state_disk.open(database), Workers = workers.new_queue() {
    cores.each(config.core_count(port), _ => {
      serve(host, port, router => {
        add_routes(edit router)
        runner.start(edit router, capacity)
        router.background(() => workers.serve(capacity.workers))
      })
    })
  }
}
