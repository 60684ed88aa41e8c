// A server that runs seeded simulations of a gossip membership protocol for teams. NOTES.md lists
// the rules that must always hold, and README.md says what checks each of them.
import cores
import settings
import system
import server/auth
import server/config
import server/http
import server/members
import server/private_rows
import server/saved_state
import server/saved_state_disk
import server/work_queue
import ./access
import ./accounts
import ./comparison
import ./downloads
import ./keys
import ./live
import ./privacy
import ./ranking
import ./results
import ./runner
import ./runs
import ./state { database }
import ./sweeps
import ./teams
import ./workers { Workers }

// A team's rows can be opened only for a caller who is in that team, for the job that runs a
// simulation, and by the rules on stored data.
claim never uses private_rows.read_as except [
  access.viewer_for,
  access.viewer_for_job,
  state.State.rules,
]

// A write in a team goes through `access.write`, which checks the caller of a retry too.
claim never uses saved_state.Database.write except [access.write, teams.create]

// That would hide a member's replies in every team, so one team could spoil their retries in
// another.
claim never uses saved_state.Tx.withhold_stored_responses

// Only privacy.tests leaves out the ranking, and it says why.
pub fn add_routes(
  edit router: http.Router<Text>,
  capacity: runner.Capacity,
  has_ranking: Bool = true,
) {
  accounts.add_routes(edit router)
  teams.add_routes(edit router)
  keys.add_routes(edit router)

  // These take a team's API key as well as a session.
  router.with(http.Options { caller_kinds: ["_", "team_key"] }, group => {
    runs.add_routes(edit group)
    results.add_routes(edit group)
    sweeps.add_routes(edit group)
    comparison.add_routes(edit group)
    if has_ranking { ranking.add_routes(edit group) }
    downloads.add_routes(edit group)
    live.add_routes(edit group)
  })

  runner.start(edit router, capacity)
  router.health("/healthz", () => true)
}

pub fn sign_in(request: http.SignInRequest) -> auth.SignIn<Text> {
  members.identify_caller(request, database.members())
}

fn main() {
  system.private_file_modes()  // so that this machine's other users can't read what it saves
  host = settings.host("HOST") else "127.0.0.1"
  port = settings.port("PORT") else 8080
  capacity = runner.Capacity {
    workers: settings.int("WORKERS", min: 1, max: 64) else 4,
    events_per_run: settings.int("MAX_RUN_EVENTS", min: 1) else 100_000_000,
    log_bytes_per_team: settings.int("MAX_TEAM_LOG_BYTES", min: 1) else 20_000_000_000,
  }

  http_config = http.Config { max_body: 256 << 10, logged_params: ["team", "id"] }

  // Check the settings first, since opening the data may upgrade it, and that can't be undone.
  http_config.validate(host)
  with saved_state.Store = saved_state_disk.open(database), Workers = work_queue.new(1024) {
    cores.each(config.core_count(port), _ => {
      http.serve(host, port, http_config, sign_in, http.coded_errors, router => {
        add_routes(edit router, capacity)
        router.background(() => workers.serve(capacity.workers))
      }, store: database.upkeep())
    })
  }
}
