// These runs have a model of memory, and their steps take simulated time.
import semaphore
import sim

const memory_limit = 120
const step_time = 100ms

shared port Memory = Ledger { claim_bytes, free }
shared port Cores = semaphore.Semaphore

type Ledger { limit: Int = memory_limit, used: Int = 0 }

unique type Block { bytes: Int } cleanup Memory.free(bytes)

fn Ledger.claim_bytes(edit self, bytes: Int) -> Block? {
  if @used + bytes > @limit { return none }
  @used += bytes
  Block { bytes }
}

fn Ledger.free(edit self, bytes: Int) { @used -= bytes }

with Room = Occupancy(), Memory = Ledger {}, Cores = semaphore.Semaphore.new(4)

// A run grows to `bytes` over its first five steps. Each step needs twice that again, and finds out
// halfway through whether it's there.
data Model { size: Int = 512, bytes: Int, steps: Int = 5 }

const small = Model { size: 20, bytes: 1 }

// Returns whether it finished.
fn Model.run(self, team: Str, wanted_for: Duration = forever) -> ignorable Bool {
  arrived = Clock.monotonic()
  occupy(
    team,
    @size,
    () => Clock.monotonic() - arrived < wanted_for,
    seat => {
      var held = List<Block>()
      for step in 1..=@steps {
        bytes = @bytes * min(step, 5) / 5
        _ = seat.take_step(
          () => semaphore.with_permit(Cores, () => {
            _ = tasks.sleep(step_time / 2)
            working = Memory.claim_bytes(2 * bytes) else fail Shortage {}
            _ = tasks.sleep(step_time / 2)
            working.bytes
          }) catch tasks.CancelReason(_) {
            fail error.unavailable("the step was canceled")
          }
        )

        held.clear()
        held.push(Memory.claim_bytes(bytes) else fail error.unavailable("the result didn't fit"))
      }

      true
    },
  ) else false
}

fn time_of<E>(f: fn() fails E) -> Duration {
  began = Clock.monotonic()
  f()
  Clock.monotonic() - began
}

type Few = Int where 1 <= it <= 8
type Bytes = Int where 1 <= it <= memory_limit / 3

data SweepSketch { size: Few, bytes: Bytes, steps: Few, batches: Few }
type Sweeps = List<SweepSketch> where it.size <= 6

// Each sweep is another team's, and has four runs in progress, as its line would.
fn run_sweeps(sweeps: [SweepSketch]) {
  tasks.each_index(sweeps.size, team => {
    SweepSketch { size, bytes, steps, batches } = sweeps[team]
    tasks.each_index(
      4,
      _ => for _ in 0..batches { Model { size: 64 * size, bytes, steps }.run_as_job("{team}") },
    )
  })
}

test "runs that each fit alone take at most three times as long as they would one after another" (
  sweeps: Sweeps,
  workers: Few,
) {
  with Cores = semaphore.Semaphore.new(workers) {
    one_by_one = step_time * sweeps.sum(sweep => 4 * sweep.batches * sweep.steps)
    expect time_of(() => run_sweeps(sweeps)) <= one_by_one * 3
  }
}

test "with enough memory, no run waits or begins again" (sweeps: Sweeps)
    with Room = Occupancy(),
      Memory = Ledger { limit: 24 * memory_limit },
      Cores = semaphore.Semaphore.new(24) {
  longest = sweeps.map(sweep => sweep.batches * sweep.steps).max() else 0
  expect time_of(() => run_sweeps(sweeps)) == step_time * longest
}

// Tries again after each failure, as its job would.
fn Model.run_as_job(self, team: Str) {
  while not (@run(team) catch _ { false }) and tasks.sleep(1s) is :woke {}
}

// Returns how long `f` takes, while another team's runs have been going for ten minutes.
fn time_beside(crowd: [Model], f: fn() fails error.Error) -> Duration {
  tasks.cancel_when(
    () => {
      _ = tasks.sleep(10m)
      time_of(f)
    },
    () => tasks.each_index(crowd.size, at => crowd[at].run_as_job("crowd")),
  )
}

fn Model.endless(self) -> Model { Model { ..self, steps: 1_000_000 } }

// Two of these never fit together, but one leaves some room.
const large = Model { bytes: memory_limit / 3 - 2 }
const oversized = Model { bytes: memory_limit / 2 }

test "a small run isn't held up by others that are short of memory" {
  crowd = List.filled(4, each(large.endless(), oversized))
  expect time_beside(crowd, () => { Model { ..small, steps: 50 }.run("own") }) < 10s
}

test "large runs keep finishing beside a small one that never ends" {
  sweep = SweepSketch { size: 8, bytes: large.bytes, steps: 5, batches: 8 }
  expect time_beside([small.endless()], () => run_sweeps([sweep, sweep])) < step_time * 320 * 2
}

test "a run that doesn't fit beside an older one stops waiting once unwanted, or fails its job" {
  _ = time_beside([large.endless()], () => {
    expect time_of(() => { expect not large.run("own", wanted_for: 1s) }) <= 2s
    expect large.run("own") fails error.Error { .. }
  })
}

// A run has been going by itself for an hour, and then memory is short for a while.
fn outlast(outage: Duration) -> Bool? {
  mended = Clock.monotonic() + 1h + outage
  occupy(
    "own",
    512,
    () => true,
    seat => {
      _ = tasks.sleep(1h)
      seat.take_step(() => if Clock.monotonic() < mended { fail Shortage {} } else { true })
    },
  )
}

test "a shortage is waited out or fails the job, as a cancel does, but never ends the run" {
  expect time_of(() => { expect outlast(55s) == true }) == 1h + 55s
  expect outlast(65s) fails error.Error { .. }
  expect tasks.limit_waits(1h + 25s, () => outlast(55s)) fails error.Error { .. }
}

test "a job that's stopped leaves its room to the next" {
  sim.allow_panics(1)
  expect tasks.isolated(
    () => occupy<Bool>("own", 512, () => true, _ => panic("a bug"))
  ) fails tasks.StopReport { .. }
  expect time_of(() => { expect oversized.run("own") fails error.Error { .. } }) < 1s
}
