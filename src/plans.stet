// Each district's plan, and what keeps it from missing a turn, though most ticks pass it over.
part of simulation

// The tick at which a district's machine next does each thing. A spare starts with a new plan.
data Plan {
  step_tick: Int = not_scheduled,  // When it could first take its next step. It waits from then on.
  report_tick: Int = not_scheduled,
  finish_save_tick: Int = not_scheduled,
  awaited: LinkId? = none,         // It won't try that step again until this link's flow has come.
  extra_reports: List<Size> = [],  // The inlets that have earned one in this tick, in any order.
}

// When it next has something to do, if no flow reaches it first.
fn Plan.next_turn(self) -> Int {
  timer = min(@report_tick, @finish_save_tick)
  if @awaited is none { min(@step_tick, timer) } else { timer }
}

// The tick from which this step may be taken.
fn step_due(board: Board, timing: Timing, step: Int) -> Int {
  if step <= board.steps { step * timing.ticks_per_step } else { not_scheduled }
}

fn Simulation.next_step_due(self, district: DistrictId) -> Int {
  step_due(@cluster.board, @timing, @cluster.sites[district].running().water.step + 1)
}

// This ends any wait for the step that was planned. A wait is noted only then, so that it costs
// nothing while it lasts.
fn Simulation.plan_step(edit self, district: DistrictId, tick: Int) {
  proved require tick >= @now
  claim keeps_setup_and_past(old self, self)
  claim identical(self, Simulation { ..old self, journal: @journal, plans: @plans })
  claim every id: Int {
    was = (old self).plan_of(id)
    @plan_of(id) == if id == district { Plan { ..was, step_tick: tick } } else { was }
  }

  planned = replace(edit @plans[district].step_tick, tick)
  if planned < @now { @journal.note_wait(district, @now - planned) }
}

// Every plan is up to date, and every district's next turn is early enough for its plan.
spec fn Simulation.is_planned(self) -> Bool {
  (every id: Int { @may_step_from(id, @now + 1) })
    and (every id: Int { @knows_its_inlets(id) })
    and every id: Int { @has_turn_in_time(id) }
}

// Its next step is planned for when it's due or, if it's overdue, for `tick` at the latest.
spec fn Simulation.may_step_from(self, district: Int, tick: Int) -> Bool {
  next = @step_or_checkpoint(district) + 1
  due = next * @timing.ticks_per_step
  if @is_up(district) and next <= @cluster.board.steps {
    due <= @plan_of(district).step_tick <= max(due, tick)
  } else {
    @plan_of(district).step_tick == not_scheduled
  }
}

// Its plan awaits only a flow that it needs and lacks, and has each extra report that it has
// earned.
spec fn Simulation.knows_its_inlets(self, district: Int) -> Bool {
  node = node_of(@cluster, district) else return true
  plan = @plan_of(district)
  awaits_what_it_needs(@cluster.board, node, plan.awaited)
    and (plan.report_tick <= @now or lists_extra_reports(node, plan.extra_reports))
}

spec fn awaits_what_it_needs(board: Board, node: Node, awaited: LinkId?) -> Bool {
  opaque

  if awaited is some(link) { node.is_held_up_by(board, link) }
}

spec fn lists_extra_reports(node: Node, listed: [Size]) -> Bool {
  opaque

  every at, inlet in node.inlets {
    if has_whole_answer(inlet) { listed.has(at) }
  }
}

spec fn Simulation.has_turn_in_time(self, district: Int) -> Bool {
  plan = @plan_of(district)
  turn = @turns.tick_of(district)
  if @is_up(district) {
    turn <= @now or (turn <= plan.next_turn() and plan.extra_reports.is_empty())
  } else {
    turn == not_scheduled
  }
}

spec fn Simulation.plan_of(self, district: Int) -> Plan { @plans.get(district) else Plan {} }

// A district whose next turn is in a later tick has nothing left to do in this one.
proof fn misses_nothing(simulation: Simulation, district: Int) {
  require simulation.is_planned() and simulation.turns.tick_of(district) > simulation.now
  claim simulation.has_asked(district)
  claim simulation.plan_of(district).step_tick > simulation.now or simulation.lacks_a_flow(district)

  prove simulation.may_step_from(district, simulation.now + 1)
  prove simulation.knows_its_inlets(district) and simulation.has_turn_in_time(district)
}
