// What the parts of a tick may change, and what they leave alone. This is only for claims.
part of simulation

// The setup is the board, the timing and whether floods are noted. The past is where the clock
// stands, and how many of the earlier ticks each district waited.
spec fn keeps_setup_and_past(before: Simulation, after: Simulation) -> Bool {
  after.now == before.now
    and after.timing == before.timing
    and after.journal.notes_floods() == before.journal.notes_floods()
    and identical(after.cluster.board, before.cluster.board)
    and every id: Int {
      after.waits_before(id, after.now) == before.waits_before(id, after.now)
    }
}

// It hasn't moved unless it has crashed, and nor has it lost its chance of a step in this tick.
spec fn has_had_no_turn(before: Simulation, after: Simulation, district: Int) -> Bool {
  (if before.may_step_from(district, after.now) { after.may_step_from(district, after.now) })
    and (after.step_or_checkpoint(district) == before.step_or_checkpoint(district)
      or (before.is_up(district) and not after.is_up(district)))
}

spec fn stays_put(before: Simulation, after: Simulation, district: Int) -> Bool {
  after.is_up(district) == before.is_up(district)
    and after.step_or_checkpoint(district) == before.step_or_checkpoint(district)
    and after.plan_of(district).step_tick == before.plan_of(district).step_tick
}

// It has taken the step that it planned, and plans no other for this tick.
spec fn has_stepped(before: Simulation, after: Simulation, district: Int) -> Bool {
  before.is_up(district)
    and after.is_up(district)
    and after.step_or_checkpoint(district) == before.step_or_checkpoint(district) + 1
    and before.plan_of(district).step_tick <= after.now < after.plan_of(district).step_tick
    and after.may_step_from(district, after.now + 1)
}

// This event may change what the district's inlets hold.
spec fn changes_inlets(cluster: Cluster, event: Event, district: Int) -> Bool {
  match event {
    :advance(id) | :restart(id) => id == district
    :deliver(id) => cluster.in_flight.get(id) is some(:flow(flow))
      and link_receiver(cluster.board, flow.link) == district
    else => false
  }
}
