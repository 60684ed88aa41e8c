// For a scene whose server has to differ from the real one. Other scenes use `clients.with_server`.
import error
import tasks
import server/saved_state
import server/saved_state_disk
import server/scenarios
import server/work_queue
import ./main
import ./runner { Capacity }
import ./state { database }
import ./workers { Work, Workers }

pub const two_workers = Capacity {
  workers: 2,
  events_per_run: 1_000_000,
  log_bytes_per_team: 10_000_000,
}

// A real turn takes no time in a scene. The others are `paced_turn` and `stalling_turn`.
pub type Turns = real | paced | stalling

// The differences are data, because a closure wouldn't see the store that `serve` opens.
pub data StandIn {
  capacity: Capacity = two_workers,
  turns: Turns = :real,
  has_ranking: Bool = true,
  measures_deaths: Bool = true,
}

pub fn with_stand_in(server: StandIn, scene: fn()) { scenarios.run(() => serve(server), scene) }

// Like `main`, this exits if the disk fails as it starts, and a simulation then starts it again.
pub fn serve(server: StandIn) -> u8 {
  open_and_serve(server) catch e {
    Log.line("the server failed: {e}")
    return 1
  }

  0
}

fn open_and_serve(server: StandIn) {
  StandIn { capacity, turns, has_ranking, measures_deaths } = server
  with saved_state.Store = saved_state_disk.open(database), Workers = workers.new_queue() {
    main.serve("127.0.0.1", 8090, router => {
      if has_ranking {
        main.add_routes(edit router)
      } else {
        main.add_routes_except_ranking(edit router)
      }

      if measures_deaths {
        runner.start(edit router, capacity)
      } else {
        runner.start_without_measuring(edit router, capacity)
      }

      router.background(() => run_workers(turns, capacity.workers))
    })
  }
}

fn run_workers(turns: Turns, count: Int) {
  match turns {
    :real => workers.serve(count)
    :paced => tasks.each_index(count, _ => work_queue.worker(Workers, paced_turn))
    :stalling => work_queue.worker(Workers, stalling_turn)
  }
}

fn take_a_second() {
  if tasks.sleep(1s) is not :woke { fail error.unavailable("the turn was canceled") }
}

pub const paced_turn_line = "a worker took a turn"

fn paced_turn(work: Frozen<Work>) -> Frozen<Work>? {
  Log.line("{paced_turn_line}")
  take_a_second()
  workers.run_turn(work)
}

// Stalling turns never get anywhere with a run that has this many nodes.
pub const endless_size = 3

fn stalling_turn(work: Frozen<Work>) -> Frozen<Work>? {
  take_a_second()
  if work.simulation.cluster.nodes.size == endless_size { return work }
  var next = copy work.value
  next.detector.follow(next.simulation.advance(200_000))
  Frozen.of(next)
}
