fn Network.events_by(edit self, now: Tick) -> List<Event> {
  var events = List<Event>()
  while @next_event(now) is some(event) { events.push(event) }
  events
}

test "a perfect network delivers each message once, in order, after its delay" {
  var network = Network.new(Conditions { min_delay: 3, max_delay: 3 })
  network.send(0, 10)
  network.send(1, 10)
  expect network.events_by(12).is_empty()
  expect network.events_by(13) == [:deliver(0), :discard(0), :deliver(1), :discard(1)]
}

test "a poor network loses, duplicates and reorders, and counts what it does" {
  var network = Network.new(Conditions { loss_percent: 30, duplicate_percent: 50, max_delay: 5 })
  for id in 0..1000 { network.send(id, 0) }

  var arrivals = List<MessageId>(), discarded = Set<MessageId>()
  for event in network.events_by(5) {
    if event is :discard(id) { discarded.add(id) }
    if event is :deliver(id) {
      expect not discarded.has(id)
      arrivals.push(id)
    }
  }

  Traffic { sent, lost, duplicated } = network.traffic
  expect sent == 1000 and discarded.size == 1000
  expect 250 < lost < 350 and 300 < duplicated < 400
  expect Set.of(arrivals).size == sent - lost and arrivals.size == sent - lost + duplicated
  expect not arrivals.is_sorted()
}
