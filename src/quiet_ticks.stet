// Passes over the ticks in which nothing happens, so that a fine clock doesn't make a run slow.
part of simulation

// Moves the clock on to just before the next tick in which something can happen.
fn Simulation.skip_quiet_ticks(edit self) {
  claim identical(self, Simulation { ..old self, now: @now })
  claim every district: Int { skips_no_step(old self, self, district) }

  busy = Tick.of(@next_busy_tick()) else fail OutOfTicks {}
  @now = busy - 1
}

fn Simulation.next_busy_tick(self) -> Int {
  claim result > @now
  claim result == @now + 1 or every id: Int { @rests_until(id, result) }

  var earliest = min(@network.next_due() else not_scheduled, @takeovers.next_due())
  if @crashes_to_come.first() is some(crash) { earliest = min(earliest, crash.at_tick) }
  for district in 0..@timers.size {
    invariant every id in 0..district { @rests_until(id, earliest) }

    if earliest <= @now + 1 { break }
    earliest = min(earliest, @next_turn(district))
  }

  max(earliest, @now + 1)
}

// When a district next has something to do, if no message reaches it first.
fn Simulation.next_turn(self, district: DistrictId) -> Int {
  claim @rests_until(district, result)

  site = @cluster.sites[district]
  timers = @timers[district]
  node = site.node else return not_scheduled

  var earliest = if node.inlets.is_empty() { not_scheduled } else { timers.report }
  if site.writing is not none { earliest = min(earliest, timers.finish_save) }
  if timers.step > @now or node.can_advance(@cluster.board) {
    earliest = min(earliest, timers.step)
  }

  earliest
}
