// What a tick has to do for each district. These are the terms of the simulation's claims. Here an
// order counts as a flow, unless it's needless.
part of simulation

// A running district whose next step is due takes it, unless a flow is still missing at the end of
// the tick. That, and nothing else, counts as a tick waited.
spec fn waits_only_as_needed(before: Simulation, after: Simulation, district: Int) -> Bool {
  next = before.step_or_checkpoint(district) + 1
  is_due = next <= after.cluster.board.steps and next * after.timing.ticks_per_step <= after.now
  steps = after.step_or_checkpoint(district) - before.step_or_checkpoint(district)
  waits = after.ticks_waited(district) - before.ticks_waited(district)
  if not after.is_up(district) {
    waits == 0
  } else if is_due {
    (steps == 1 and waits == 0) or (steps == 0 and waits == 1 and after.lacks_a_flow(district))
  } else {
    steps == 0 and waits == 0
  }
}

// The same goes for the ticks that are passed over. If a running district's next step is due in any
// of them, it lacks a flow, and just those ticks count as waited.
spec fn skips_no_step(before: Simulation, after: Simulation, district: Int) -> Bool {
  next = before.step_or_checkpoint(district) + 1
  ticks_due = after.now - max(before.now, next * before.timing.ticks_per_step - 1)
  waits = after.ticks_waited(district) - before.ticks_waited(district)
  if before.is_up(district) and next <= before.cluster.board.steps and ticks_due > 0 {
    waits == ticks_due and before.lacks_a_flow(district)
  } else {
    waits == 0
  }
}

spec fn has_whole_answer(inlet: Inlet) -> Bool { inlet.inbox.missing >= inlet.reported + 16 }

// On every link, the first flow that it lacks is one that its latest report can bring.
spec fn Simulation.has_asked(self, district: Int) -> Bool {
  if node_of(@cluster, district) is some(node) {
    every inlet in node.inlets { not has_whole_answer(inlet) }
  }
}

spec fn Simulation.is_up(self, district: Int) -> Bool { node_of(@cluster, district) is not none }

spec fn Simulation.lacks_a_flow(self, district: Int) -> Bool {
  node_of(@cluster, district) is some(node) and any inlet in node.inlets {
    not inlet.inbox.has_had(node.water.step)
      and not is_needless(@cluster.board, inlet.link, node.water.step)
  }
}

// A district that's down counts as being at its durable checkpoint.
spec fn Simulation.step_or_checkpoint(self, district: Int) -> Int {
  if @cluster.sites.get(district) is some(site) { water_of(site).step } else { 0 }
}

spec fn Simulation.ticks_waited(self, district: Int) -> Int { @waits_before(district, @now + 1) }

// The journal has the waits that have ended, and the plan says when the present one began.
spec fn Simulation.waits_before(self, district: Int, tick: Int) -> Int {
  tally = @journal.tallies.get(district) else return 0
  tally.ticks_waited + max(tick - @plan_of(district).step_tick, 0)
}

spec fn Simulation.is_due_to_crash(self, district: Int, now: Int) -> Bool {
  any crash in @crashes_to_come.items() { crash.district == district and crash.at_tick <= now }
}
