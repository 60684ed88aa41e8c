import sim
import ./gossip/scenario { Crash, Parameters }

fn lossy(duration_ms: scenario.LengthMs) -> Scenario {
  parameters = Parameters {
    cluster_size: 10,
    probe_interval_ms: 100,
    fanout: 2,
    suspicion_timeout_ms: 500,
    indirect_probes: 1,
    loss_rate: 0.3,
  }

  Scenario { parameters, seed: 1, duration_ms }
}

test "the chunks of all the turns are the whole log, and only the last is short" {
  var work = Work(lossy(400_000)), chunks = List<List<Event>>(), turns = 0
  while not work.simulation.is_over() {
    work = work.advanced()
    chunks.append(work.chunks.map(chunk => events.unpack(chunk)))
    turns += 1
  }

  var whole = Simulation(lossy(400_000))
  log = whole.advance(Int.max_value())
  expect turns > 1 and work.event_count == log.size
  expect chunks == log.chunks(events_per_chunk).map(chunk => copy chunk)
}

shared port Finishers = FinishOrder { add, teams }

type FinishOrder { names: List<Text> = [] }
fn FinishOrder.add(edit self, team: Str) { @names.push(team) }
fn FinishOrder.teams(self) -> List<Text> { @names }

test "a team that asks for one turn doesn't wait behind another's twenty" {
  with Workers = work_queue.new(100), Finishers = FinishOrder {} {
    // Each asks in turn, with "small" last, and only then does the one worker start.
    tasks.cancel_when(
      () => tasks.each_index(21, i => {
        team = if i < 20 { "large" } else { "small" }
        _ = tasks.sleep(100ms * i)
        _ = take_turn(team, Frozen.of(Work(lossy(100))))
        Finishers.add(team)
      }),
      () => {
        _ = tasks.sleep(10s)
        serve(1)
      },
    )

    expect Finishers.teams().size == 21 and Finishers.teams()[..3].has("small")
  }
}

test "a simulation that panics is given up, and its worker goes on" {
  sim.allow_panics(1)
  unchecked = Scenario { ..lossy(100), faults: [:crash(Crash { node: 10, at_ms: 0 })] }
  with Workers = work_queue.new(100) {
    tasks.cancel_when(
      () => {
        expect take_turn("red", Frozen.of(Work(unchecked))) is none
        expect take_turn("red", Frozen.of(Work(lossy(100)))) is not none
      },
      () => serve(1),
    )
  }
}
