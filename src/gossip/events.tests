test "packed events read back the same" (events: List<Event>) {
  expect unpack(pack(events)) == events
}

test "a busy log takes only a few bytes for each event" {
  events = List.filled_by(1000, i => {
    Event { at_ms: 80_000_000 + i, node: i % 100, kind: :heard_alive, member: 99, incarnation: 40 }
  })

  expect pack(events).size <= 8 * events.size
}
