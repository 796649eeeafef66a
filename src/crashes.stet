// The first part of a tick: spares take over, and then machines crash.
part of simulation

fn Simulation.start_spares(edit self) {
  proved require @is_planned()
  claim @is_planned() and keeps_setup_and_past(old self, self)
  claim every id: Int {
    has_had_no_turn(old self, self, id) and (@is_up(id) or not (old self).is_up(id))
  }

  while @takeovers.first_due(@now) is some(district) { @restart(district) }
}

fn Simulation.restart(edit self, district: DistrictId) {
  proved require @is_planned()
  claim @is_planned() and keeps_setup_and_past(old self, self)
  claim every id: Int {
    has_had_no_turn(old self, self, id) and (@is_up(id) or not (old self).is_up(id))
  }

  @takeovers.set(district, not_scheduled)
  @apply(:restart(district))

  // It asks for its neighbors' records straight away.
  @plans[district] = Plan { step_tick: max(@next_step_due(district), @now), report_tick: @now }
  @turns.set(district, @now)
}

fn Simulation.crash_machines(edit self) {
  proved require @is_planned()
  claim @is_planned() and keeps_setup_and_past(old self, self)
  claim every id: Int { has_had_no_turn(old self, self, id) }
  claim every id: Int {
    @is_up(id) == (old self).is_up(id) or (old self).is_due_to_crash(id, @now)
  }

  while @crashes_to_come.first() is some(crash) and crash.at_tick <= @now {
    invariant every id: Int { has_had_no_turn(old self, self, id) }
    invariant every id: Int { (old self).is_up(id) or not @is_up(id) }
    invariant every left in @crashes_to_come.items() { (old @crashes_to_come.items()).has(left) }

    @crash_next()
  }
}

fn Simulation.crash_next(edit self) {
  proved require @is_planned()
  claim @is_planned() and keeps_setup_and_past(old self, self)
  claim every id: Int { has_had_no_turn(old self, self, id) }

  spec crashes = (old @crashes_to_come).items()
  claim crashes.size > 0 and @crashes_to_come.items() == crashes[1..]
  claim every id: Int {
    id == crashes[0].district or @is_up(id) == (old self).is_up(id)
  }

  crash = @crashes_to_come.pop_front() else panic("a crash is due")
  @journal.note_crash(crash, @cluster.sites[crash.district].running())
  prove @is_planned() and keeps_setup_and_past(old self, self)
  @apply(:crash(crash.district))
  @plan_step(crash.district, not_scheduled)
  @turns.set(crash.district, not_scheduled)
  @takeovers.set(crash.district, crash.takeover_tick())
}
