fn scripted(faults: Str) -> Scenario {
  parameters = Parameters {
    cluster_size: 3,
    probe_interval_ms: 1000,
    fanout: 2,
    suspicion_timeout_ms: 5000,
    indirect_probes: 1,
    loss_rate: 0.5,
  }

  Scenario { parameters, seed: 1, duration_ms: 100, faults: json.decode<List<Fault>>("[{faults}]") }
}

test "a fault that could never take effect is a flaw" {
  (fault, flaw) = each(
    (`{"type":"crash","node":3,"at_ms":0}`, Flaw.unknown_node),
    (`{"type":"pause","node":3,"from_ms":0}`, Flaw.unknown_node),
    (`{"type":"link","sender":3,"receiver":0}`, Flaw.unknown_node),
    (`{"type":"link","sender":0,"receiver":3}`, Flaw.unknown_node),
    (`{"type":"link","sender":1,"receiver":1}`, Flaw.link_to_itself),
    (`{"type":"loss","rate":1,"from_ms":5,"until_ms":5}`, Flaw.ends_before_it_begins),
    (`{"type":"crash","node":2,"at_ms":100}`, Flaw.begins_after_the_run),
  )

  sound = `{"type":"crash","node":2,"at_ms":99}`
  expect first_flaw(scripted(sound).faults, 3, 100) is none
  expect first_flaw(scripted("{sound},{fault}").faults, 3, 100) == (1, flaw)
}

test "overlapping losses each take their share, from their start up to their end" {
  scenario = scripted(`{"type":"loss","rate":0.5,"from_ms":10,"until_ms":20}`)
  expect [9, 10, 19, 20].map(at => scenario.delivery_rate(at)) == [0.5, 0.25, 0.25, 0.5]
}

test "a link fails in one direction" {
  scenario = scripted(`{"type":"link","sender":0,"receiver":1,"until_ms":20}`)
  expect scenario.is_cut(0, 1, 19)
  expect not (scenario.is_cut(0, 1, 20) or scenario.is_cut(1, 0, 19) or scenario.is_cut(0, 2, 19))
}

test "overlapping pauses end with the last, and a crash outlasts them" {
  scenario = scripted(
    [
      `{"type":"crash","node":1,"at_ms":55}`,
      `{"type":"pause","node":1,"from_ms":50,"until_ms":60}`,
      `{"type":"pause","node":1,"from_ms":15,"until_ms":30}`,
      `{"type":"pause","node":1,"from_ms":10,"until_ms":20}`,
    ].join(",")
  )

  expect [9, 20, 30, 50, 55, 60].map(at => scenario.process(1, at))
    == [:running, :paused, :running, :paused, :crashed, :crashed]
  expect scenario.process(0, 55) == :running
}

test "a node is down from its first crash" {
  crashes: List<(NodeId, TimeMs)> = [(0, 90), (1, 60), (0, 70), (0, 80)]
  faults = crashes.map(((node, at_ms)) => Fault.crash(Crash { node, at_ms }))
  expect crashed_node_ms(faults, 100) == 30 + 40
}
