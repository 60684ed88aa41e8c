// The workers that all teams share. A worker runs a simulation for only one short turn at a time,
// and teams take turns, so nobody waits for another team's long run to end.
import cores
import error
import runtime
import sha256
import tasks
import server/work_queue
import ./gossip/detection { Detector }
import ./gossip/events { Event }
import ./gossip/scenario { Scenario }
import ./gossip/simulation { Simulation }

// A turn has this much of `Simulation.advance`'s effort, which takes some tens of milliseconds.
const effort_per_turn = 200_000

// Every chunk of a log but the last has this many events, so an event's number gives its chunk.
// Stored logs depend on it, so it can't change.
pub const events_per_chunk = 8192

// A simulation between turns. `chunks` are the packed parts of its log that the last turn
// completed, and `unpacked` is the start of the next.
pub data Work {
  simulation: Simulation,
  detector: Detector,
  chunks: List<List<u8>> = [],
  unpacked: List<Event> = [],
  event_count: Size = 0,
}

pub fn Work.new(scenario: Scenario) -> Work {
  Work { simulation: Simulation(scenario), detector: Detector(scenario.parameters.cluster_size) }
}

fn Work.advanced(take self) -> Work {
  fresh = @simulation.advance(effort_per_turn)
  @detector.follow(fresh)
  @event_count += fresh.size
  pending = replace(edit @unpacked, []) + fresh
  @chunks.clear()
  for chunk in pending.chunks(events_per_chunk) {
    if chunk.size == events_per_chunk or @simulation.is_over() {
      @chunks.push(events.pack(chunk))
    } else {
      @unpacked.extend(chunk)
    }
  }

  self
}

// A turn's result is none if the simulation has met a bug.
pub locked port Workers = work_queue.Queue<Frozen<Work>, Frozen<Work>?>

pub fn new_queue() -> work_queue.Queue<Frozen<Work>, Frozen<Work>?> { work_queue.new(1024) }

// Runs `count` workers until it's canceled.
pub fn serve(count: Int) {
  tasks.each_index(count, _ => work_queue.worker(Workers, run_turn))
}

// A panic would happen again from the same seed. Any other stop, as for memory, may not.
pub fn run_turn(work: Frozen<Work>) -> Frozen<Work>? {
  tasks.isolated(() => {
    some(
      cores.compute(() => Frozen.of(work.value.advanced()))
        else fail error.unavailable("the turn was canceled")
    )
  }) catch tasks.StopReport(stop) {
    if stop.reason is not :panic { fail error.unavailable("the turn was stopped") }
    none
  }
}

// Waits for one of `team`'s turns, and returns the work as it is after that, or none if it has met
// a bug. Fails if the turn runs short of memory, or if this task is canceled, as by a shutdown.
// Neither says anything against the work.
pub fn take_turn(team: Str, work: Frozen<Work>) -> Frozen<Work>? {
  // Only a worker's own answer ends a run. A failure to get one, whatever its cause, never does.
  claim if succeeds { work_queue.call returned _ }

  // The queue tells tenants apart by a number other than 0.
  runtime.set_tenant(1 + Int(sha256.sha256(team).load_le64(0) >> 2))
  work_queue.call(Workers, work)
}
