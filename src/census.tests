// Lets a scene count the server's stored rows, which shows what a deletion has left behind.
import server/saved_state
import server/saved_state_disk
import server/scenarios
import server/store
import ./main
import ./state { database }

// Like `clients.with_server`, for a scene that calls `row_counts`.
pub fn with_census(settings: [Str] = [], scene: fn()) {
  scenarios.run(serve_or_count, settings: settings, scene)
}

// Stops the server for a moment, and returns the tables that aren't empty, as in "runs=1 logs=2".
pub fn row_counts() -> Text {
  scenarios.kill()
  counted = scenarios.run_command("count")
  expect counted.exit_code == 0
  scenarios.start([])
  counted.stdout.trim()
}

fn serve_or_count() -> u8 {
  if Env.args().is_empty() { main.main() } else { count_rows() }
}

// The command that `row_counts` runs.
pub fn count_rows() -> u8 {
  print_row_counts() catch e { panic("the store can't be read: {e}") }
  0
}

fn print_row_counts() {
  with saved_state.Store = saved_state_disk.open(database) {
    Console.print(store.read_state(database.state(), state => {
      sizes = [
        ("sweeps", state.sweeps.size()),
        ("runs", state.runs.size()),
        ("scripts", state.scripts.size()),
        ("outcomes", state.outcomes.size()),
        ("detections", state.detections.size()),
        ("logs", state.logs.size()),
      ]
      sizes.filter(((_, size)) => size > 0).map(((name, size)) => "{name}={size}").join(" ")
    }))
  }
}
