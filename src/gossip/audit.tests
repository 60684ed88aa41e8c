// Runs generated scenarios, and audits each log against the spec's words. The audit works
// everything out again from the log and the script, and shares no logic with the simulation.
import codec
import json
import sha256
import ./events { Event, Kind }
import ./outcome { FalseDeaths, Outcome }
import ./reports { Report, Status }
import ./scenario { Parameters, Scenario }
import ./simulation { Simulation }
import ./sketches {
  calm_from_ms, fate, has_crashed, is_paused, is_running, max_latency_ms, next_running, Sketch,
  stormy, Ticks,
}

fn play(scenario: Scenario, effort: Int) -> (List<Event>, Simulation) {
  var simulation = Simulation(scenario), log = List<Event>()
  while not simulation.is_over() { log.append(simulation.advance(effort)) }
  (log, simulation)
}

data Belief { report: Report = Report {}, since_ms: Int = 0 }

fn audit_change(scenario: Scenario, event: Event, was: Belief, now: Report, own: Report) {
  // A view only ever moves up the order in which reports are merged.
  expect now.incarnation > was.report.incarnation
    or now.incarnation == was.report.incarnation
      and (was.report.status, now.status) is (:alive, :suspect)
        | (:alive, :dead)
        | (:suspect, :dead)

  // Only a node itself raises its incarnation.
  expect (event.kind is :refuted) == (event.node == event.member)
  expect event.kind is :refuted or now.incarnation <= own.incarnation

  // A suspicion times out when it's due, and never sooner or later.
  if was.report.status is :suspect {
    due_ms =
      next_running(scenario, event.node, was.since_ms + scenario.parameters.suspicion_timeout_ms)
    expect if event.kind is :declared_dead { event.at_ms == due_ms } else { event.at_ms <= due_ms }
  } else {
    expect event.kind is not :declared_dead
  }
}

// A node held this report about a member from one moment up to another.
data Spell { report: Report, since_ms: Int, until_ms: Int }

// `spells[node][member]` is all that the node ever believed about the member, in order.
type Spells = List<List<List<Spell>>>

fn spells_of(scenario: Scenario, log: [Event]) -> Spells {
  (size, until_ms) = (scenario.parameters.cluster_size, scenario.duration_ms)
  first: List<Spell> = [Spell { report: Report {}, since_ms: 0, until_ms }]
  var spells = List.filled(size, List.filled(size, first))
  for event in log {
    report = event.new_view() else continue
    edit held = spells[event.node][event.member]
    held[held.size - 1].until_ms = event.at_ms
    held.push(Spell { report, since_ms: event.at_ms, until_ms })
  }

  spells
}

// Whether a running node held a report that `fits`, at a moment when a message from it could have
// reached `event.node` just in time for this event.
fn has_source(scenario: Scenario, spells: Spells, event: Event, fits: fn(Report) -> Bool) -> Bool {
  // A node that has just resumed reads all that came during its pause.
  var arrival_ms = Int(event.at_ms)
  while is_paused(scenario, event.node, arrival_ms - 1) { arrival_ms -= 1 }

  for sender, held in spells {
    if sender == event.node { continue }
    for spell in held[event.member] {
      if not fits(spell.report) { continue }
      first_ms = max(spell.since_ms, arrival_ms - max_latency_ms)
      for sent_ms in first_ms..min(spell.until_ms + 1, event.at_ms) {
        if is_running(scenario, sender, sent_ms)
            and fate(scenario, sender, event.node, sent_ms) is not :is_lost {
          return true
        }
      }
    }
  }

  false
}

// Whether both nodes are running, and every message between them gets through.
fn are_in_touch(scenario: Scenario, a: Int, b: Int, at_ms: Int) -> Bool {
  is_running(scenario, a, at_ms)
    and is_running(scenario, b, at_ms)
    and fate(scenario, a, b, at_ms) is :arrives
    and fate(scenario, b, a, at_ms) is :arrives
}

// The longest time for which two nodes stay in touch, between two moments.
fn longest_contact_ms(scenario: Scenario, a: Int, b: Int, from_ms: Int, until_ms: Int) -> Int {
  var longest = 0, current = 0
  for at_ms in from_ms..until_ms {
    current = if are_in_touch(scenario, a, b, at_ms) { current + 1 } else { 0 }
    longest = max(longest, current)
  }

  longest
}

// Nothing is learned from nowhere, or across a cut link or a total loss.
fn audit_sources(scenario: Scenario, log: [Event], spells: Spells) {
  interval_ms = scenario.parameters.probe_interval_ms
  for at, event in log {
    Event { at_ms, node, member, incarnation, .. } = event
    match event.kind {
      :heard_alive | :heard_suspect | :heard_dead => {
        expect has_source(scenario, spells, event, report => report == event.new_view())
      }
      :refuted => expect has_source(scenario, spells, event, report => {
        report.status is not :alive and report.incarnation + 1 == incarnation
      })
      :suspected => expect log[at - 1] == Event { ..event, kind: :probe_failed }
      :probe_failed => {
        expect longest_contact_ms(scenario, node, member, at_ms - interval_ms, at_ms) < interval_ms
      }
      :paused =>
        expect is_paused(scenario, node, at_ms) and not is_paused(scenario, node, at_ms - 1)
      :resumed => expect is_paused(scenario, node, at_ms - 1)
      :crashed => {
        expect has_crashed(scenario, node, at_ms) and not has_crashed(scenario, node, at_ms - 1)
      }
      :declared_dead | :false_death => {}  // `audit` has these.
    }
  }
}

// A node may have all the others to probe in this pass, and again in the next, before it comes to
// one member. Its ping tells the member that it's suspected, and the ack has the refutation.
fn time_to_refute_ms(scenario: Scenario) -> Int {
  Parameters { cluster_size, probe_interval_ms, .. } = scenario.parameters
  (2 * cluster_size - 3) * probe_interval_ms + 2 * max_latency_ms
}

// No suspicion lasts while its member is running and can be reached, whatever the timeout.
fn audit_refutations(scenario: Scenario, spells: Spells) {
  for node, held in spells {
    for member, of_member in held {
      for spell in of_member.filter(spell => spell.report.status is :suspect) {
        if spell.until_ms - spell.since_ms <= time_to_refute_ms(scenario) { continue }
        expect longest_contact_ms(scenario, node, member, spell.since_ms, spell.until_ms)
          <= time_to_refute_ms(scenario)
      }
    }
  }
}

// Returns the log.
fn audit(scenario: Scenario) -> ignorable List<Event> {
  (log, simulation) = play(scenario, 1_000_000)
  (size, end_ms) = (scenario.parameters.cluster_size, scenario.duration_ms)
  expect log.map(event => event.at_ms).is_sorted() and log.all(event => event.at_ms < end_ms)

  var beliefs = List.filled(size, List.filled(size, Belief {})), wronged = List<Event>()
  for event in log {
    Event { at_ms, node, member, .. } = event
    if event.kind is not :paused | :crashed { expect next_running(scenario, node, at_ms) == at_ms }
    report = event.new_view() else continue
    audit_change(scenario, event, beliefs[node][member], report, beliefs[member][member].report)
    beliefs[node][member] = Belief { report, since_ms: at_ms }

    is_new = not wronged.any(it => it.member == member and it.incarnation == report.incarnation)
    if report.status is :dead and is_new and not has_crashed(scenario, member, at_ms) {
      wronged.push(Event { ..event, kind: :false_death })
    }
  }

  expect log.filter(event => event.kind is :false_death) == wronged
  outcome = Outcome.of(simulation.cluster)
  survivors =
    List.filled_by(size, node => node).filter(node => not has_crashed(scenario, node, end_ms))
  for node in 0..size {
    // The log has every change to the view, and no suspicion was left past its timeout.
    expect beliefs[node].map(belief => belief.report) == simulation.cluster.nodes[node].view
    for belief in beliefs[node].filter(belief => belief.report.status is :suspect) {
      due_ms = belief.since_ms + scenario.parameters.suspicion_timeout_ms
      expect next_running(scenario, node, due_ms) == end_ms
    }

    deaths = wronged.filter(event => event.member == node)
    while_paused = deaths.count(event => is_paused(scenario, node, event.at_ms))
    expect outcome.false_deaths.filter(entry => entry.node == node)
      == [FalseDeaths { node, count: deaths.size, while_paused }].filter(entry => entry.count > 0)

    is_noticed =
      survivors.size > 0 and survivors.all(it => beliefs[it][node].report.status is :dead)
    expect outcome.real_deaths.filter(death => death.node == node).map(death => death.is_missed)
      == [not is_noticed].filter(_ => not survivors.has(node))
  }

  spells = spells_of(scenario, log)
  audit_sources(scenario, log, spells)
  audit_refutations(scenario, spells)
  log
}

test "every log obeys the protocol, and agrees with its report" (sketch: Sketch) {
  audit(sketch.scenario())
}

test "if the timeout outlasts the faults, every suspicion is refuted in time" (sketch: Sketch) {
  timeout_ms = calm_from_ms + time_to_refute_ms(sketch.scenario()) + 1
  log = audit(sketch.passing_storm(timeout_ms))
  expect log.all(event => event.new_view()?.status != :dead)
}

test "a scenario always gives the same log, however it's sliced" (sketch: Sketch, effort: Ticks) {
  expect play(sketch.scenario(), 1 + effort).0 == play(sketch.scenario(), 1_000_000).0
}

test "the protocol is obeyed when there is more news than fits in a message" { audit(stormy(7)) }

// Teams compare today's runs with old ones. If this fails, a change has altered what every seed
// means, so be sure that it's wanted before you update the digest.
test "a seed gives the same log from one release to the next, and another seed doesn't" {
  log = play(stormy(7), 1_000_000).0
  expect codec.hex(sha256.sha256(json.encode(log))).first_bytes(16) == "3c235dec899ed370"
  expect play(stormy(8), 1_000_000).0 != log
}
