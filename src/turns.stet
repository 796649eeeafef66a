// The last part of a tick: each district that has something to do steps, saves and then reports.
part of simulation

fn Simulation.take_turns(edit self) {
  proved require @is_planned()
  claim @is_planned() and keeps_setup_and_past(old self, self)
  claim every id: Int {
    stays_put(old self, self, id) or has_stepped(old self, self, id)
  }

  claim every id: Int { @turns.tick_of(id) > @now }

  while @turns.first_due(@now) is some(district) {
    @advance_if_due(district)
    @save_if_due(district)
    @report_if_due(district)
    @turns.set(district, @plans[district].next_turn())
  }
}

// A step takes one tick, once its rain is known. So a district that's behind gains on the clock.
fn Simulation.advance_if_due(edit self, district: DistrictId) {
  proved require @is_planned() and @turns.tick_of(district) <= @now
  claim @is_planned() and keeps_setup_and_past(old self, self) and identical(@turns, old @turns)
  claim every id: Int {
    stays_put(old self, self, id) or has_stepped(old self, self, id)
  }

  if @plans[district].step_tick > @now or @plans[district].awaited is not none { return }
  @plans[district].awaited = @cluster.sites[district].running().awaited_link(@cluster.board)
  if @plans[district].awaited is not none { return }

  prove @is_planned() and keeps_setup_and_past(old self, self)
  @apply(:advance(district))
  @plan_step(district, max(@next_step_due(district), @now + 1))

  // An order that it went without counts toward an extra report.
  @plans[district].extra_reports = find_extra_reports(@cluster.sites[district].running())
  prove has_stepped(old self, self, district)
  prove @knows_its_inlets(district) and @has_turn_in_time(district)
}

fn Simulation.save_if_due(edit self, district: DistrictId) {
  proved require @is_planned() and @turns.tick_of(district) <= @now
  claim @is_planned() and keeps_setup_and_past(old self, self) and identical(@turns, old @turns)
  claim every id: Int { stays_put(old self, self, id) }

  if @plans[district].finish_save_tick <= @now {
    @plans[district].finish_save_tick = not_scheduled
    @apply(:finish_save(district))
    @journal.note_checkpoint(district)
  }

  is_due =
    @cluster.sites[district].running().is_due_to_save(@cluster.board, @timing.steps_per_checkpoint)
  if is_due and @cluster.allows(:begin_save(district)) {
    @apply(:begin_save(district))
    @plans[district].finish_save_tick = @now + @timing.ticks_per_save
  }
}
