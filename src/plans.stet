// What keeps a district from missing a turn, though most ticks pass it over. This is only for
// claims.
part of simulation

spec fn Simulation.is_planned(self) -> Bool {
  (every id: Int { @may_step_from(id, @now + 1) })
    and (every id: Int { @knows_its_inlets(id) })
    and every id: Int { @has_turn_in_time(id) }
}

// Its next step is planned for when it's due or, if it's overdue, for `tick` at the latest.
spec fn Simulation.may_step_from(self, district: Int, tick: Int) -> Bool {
  next = @step_of(district) + 1
  due = next * @timing.ticks_per_step
  if @is_up(district) and next <= @cluster.board.steps {
    due <= @plan_of(district).step <= max(due, tick)
  } else {
    @plan_of(district).step == not_scheduled
  }
}

// Its plan awaits only a flow that it needs and lacks, and has each extra report that it has
// earned.
spec fn Simulation.knows_its_inlets(self, district: Int) -> Bool {
  node = node_of(@cluster, district) else return true
  plan = @plan_of(district)
  awaits_what_it_needs(@cluster.board, node, plan.awaited)
    and (plan.report <= @now or lists_extra_reports(node, plan.extra_reports))
}

spec fn awaits_what_it_needs(board: Board, node: Node, awaited: LinkId?) -> Bool {
  opaque

  if awaited is some(link) { node.is_held_up_by(board, link) }
}

spec fn lists_extra_reports(node: Node, listed: [Size]) -> Bool {
  opaque

  every at, inlet in node.inlets {
    if has_whole_answer(inlet) { listed.has(at) }
  }
}

// This event may change what the district's inlets hold.
spec fn changes_inlets(cluster: Cluster, event: Event, district: Int) -> Bool {
  match event {
    :advance(id) | :restart(id) => id == district
    :deliver(id) => cluster.in_flight.get(id) is some(:flow(flow))
      and link_receiver(cluster.board, flow.link) == district
    else => false
  }
}

spec fn Simulation.has_turn_in_time(self, district: Int) -> Bool {
  plan = @plan_of(district)
  turn = @turns.tick_of(district)
  if @is_up(district) {
    turn <= @now or (turn <= plan.next_turn() and plan.extra_reports.is_empty())
  } else {
    turn == not_scheduled
  }
}

spec fn Simulation.plan_of(self, district: Int) -> Plan { @plans.get(district) else Plan {} }

// A district whose next turn is in a later tick has nothing left to do in this one.
proof fn misses_nothing(simulation: Simulation, district: Int) {
  require simulation.is_planned() and simulation.turns.tick_of(district) > simulation.now
  claim simulation.has_asked(district)
  claim simulation.plan_of(district).step > simulation.now or simulation.lacks_a_flow(district)

  prove simulation.may_step_from(district, simulation.now + 1)
  prove simulation.knows_its_inlets(district) and simulation.has_turn_in_time(district)
}

spec fn is_same_tick(before: Simulation, after: Simulation) -> Bool {
  after.now == before.now
    and after.timing == before.timing
    and after.journal.notes_floods() == before.journal.notes_floods()
    and identical(after.cluster.board, before.cluster.board)
    and every id: Int {
      after.waits_before(id, after.now) == before.waits_before(id, after.now)
    }
}

// It hasn't moved unless it has crashed, and nor has it lost its chance of a step in this tick.
spec fn has_had_no_turn(before: Simulation, after: Simulation, district: Int) -> Bool {
  (if before.may_step_from(district, after.now) { after.may_step_from(district, after.now) })
    and (after.step_of(district) == before.step_of(district)
      or (before.is_up(district) and not after.is_up(district)))
}

spec fn stays_put(before: Simulation, after: Simulation, district: Int) -> Bool {
  after.is_up(district) == before.is_up(district)
    and after.step_of(district) == before.step_of(district)
    and after.plan_of(district).step == before.plan_of(district).step
}

// It has taken the step that it planned, and plans no other for this tick.
spec fn has_stepped(before: Simulation, after: Simulation, district: Int) -> Bool {
  before.is_up(district)
    and after.is_up(district)
    and after.step_of(district) == before.step_of(district) + 1
    and before.plan_of(district).step <= after.now < after.plan_of(district).step
    and after.may_step_from(district, after.now + 1)
}
