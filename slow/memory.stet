// Short memory with several teams, workers and neighbours. It takes a few minutes, so the gate
// doesn't run it. README.md says how to.
import ../test/hungry { Crowd }

fn main() {
  hungry.check_short_memory(40, [
    Crowd { folder: "teams", workers: "4", teams: 4 },
    Crowd { folder: "sweep", workers: "4" },
    Crowd { folder: "many", workers: "1", teams: 20 },
    Crowd { folder: "endless", workers: "16", has_endless_run: true },
  ])
}
