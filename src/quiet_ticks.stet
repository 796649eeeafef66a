// Passes over the ticks in which nothing happens, so that a fine clock doesn't make a run slow.
part of simulation

// Moves the clock on to just before the next tick in which something can happen.
fn Simulation.skip_quiet_ticks(edit self) {
  proved require @is_planned()
  claim @is_planned() and identical(self, Simulation { ..old self, now: @now })
  claim every district: Int { skips_no_step(old self, self, district) }

  busy = Tick.of(@next_busy_tick()) else fail OutOfTicks {}
  @now = busy - 1
}

fn Simulation.next_busy_tick(self) -> Int {
  claim result > @now
  claim result == @now + 1 or every id: Int { result <= @turns.tick_of(id) }

  var earliest = min(@turns.next_due(), @takeovers.next_due())
  if @network.next_due() is some(due) { earliest = min(earliest, due) }
  if @crashes_to_come.first() is some(crash) { earliest = min(earliest, crash.at_tick) }
  max(earliest, @now + 1)
}
