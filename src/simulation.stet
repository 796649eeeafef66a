// Plays a scenario tick by tick. This decides only when things happen, and the cluster decides what
// they do, so a mistake here can stall a run but can't misplace any water.
import ./board { DistrictId }
import ./cluster { Cluster, Event, Site }
import ./journal { Journal }
import ./network { Network, Tick, Traffic }
import ./scenario { Crash, Scenario, StepCount, Timing }

pub data Outcome { cluster: Cluster, journal: Journal, traffic: Traffic, last_tick: Tick }

// When a district next does each thing. `restart` and `finish_save` only count while it's down, or
// writing a checkpoint.
data Timers { report: Int = 0, finish_save: Int = 0, restart: Int = 0 }

type Simulation {
  timing: Timing,
  cluster: Cluster,
  network: Network,
  journal: Journal,
  crashes_to_come: Deque<Crash>,
  timers: List<Timers>,
  now: Tick = 0,
}

pub fn run(scenario: Scenario, steps_per_row: StepCount = 1) -> Outcome {
  var simulation = Simulation.new(scenario, steps_per_row)
  while not simulation.is_over() { simulation.tick() }

  Simulation { cluster, journal, network, now, .. } = take simulation
  Outcome { cluster, journal, traffic: network.traffic, last_tick: now }
}

fn Simulation.new(scenario: Scenario, steps_per_row: StepCount) -> Simulation {
  Simulation {
    timing: scenario.timing,
    cluster: Cluster.new(scenario.board),
    network: Network.new(scenario.network),
    journal: Journal.new(scenario.board, steps_per_row),
    crashes_to_come: Deque.of(scenario.crashes),
    timers: List.filled(scenario.board.districts.size, Timers {}),
  }
}

fn Simulation.is_over(self) -> Bool {
  @crashes_to_come.is_empty() and @cluster.sites.all(site => is_settled(site, @cluster.board.steps))
}

// It has saved its last step, and its logs hold only that step's flows, which nobody will take in.
fn is_settled(site: Site, last_step: Int) -> Bool {
  node = site.node else return false
  node.saved == last_step and node.outlets.all(outlet => outlet.log.first >= last_step)
}

fn Simulation.tick(edit self) {
  @now += 1
  for district in 0..@timers.size { @restart_if_due(district) }
  while @crashes_to_come.first() is some(crash) and crash.at_tick <= @now { @crash_next() }
  while @network.next_event(@now) is some(event) { @apply(event) }

  for district in 0..@timers.size {
    if @cluster.sites[district].node is none { continue }
    @advance_if_due(district)
    @save_if_due(district)
    @report_if_due(district)
  }
}

// Applies an event, and hands the messages that it sends to the network.
fn Simulation.apply(edit self, event: Event) {
  first_new = @cluster.messages_sent
  @cluster.apply(event)
  for id in first_new..@cluster.messages_sent { @network.send(id, @now) }
}

fn Simulation.crash_next(edit self) {
  crash = @crashes_to_come.pop_front() else panic("a crash is due")
  @journal.note_crash(crash, @cluster.sites[crash.district].running())
  @apply(:crash(crash.district))
  @timers[crash.district].restart = crash.at_tick + crash.down_for
}

fn Simulation.restart_if_due(edit self, district: DistrictId) {
  if @cluster.allows(:restart(district)) and @timers[district].restart <= @now {
    @apply(:restart(district))
    @timers[district].report = @now  // It asks for its neighbors' records straight away.
  }
}

// A step takes one tick, once its rain is known. So a district that's behind gains on the clock.
fn Simulation.advance_if_due(edit self, district: DistrictId) {
  steps_due = min(@now / @timing.ticks_per_step, @cluster.board.steps)
  if @cluster.sites[district].running().water.step >= steps_due { return }
  if not @cluster.allows(:advance(district)) { return @journal.note_wait(district) }

  @apply(:advance(district))
  @journal.note_step(@cluster.sites[district].running(), @now)
}

fn Simulation.save_if_due(edit self, district: DistrictId) {
  if @cluster.allows(:finish_save(district)) and @timers[district].finish_save <= @now {
    @apply(:finish_save(district))
    @journal.note_checkpoint(district)
  }

  is_due =
    @cluster.sites[district].running().is_due_to_save(@cluster.board, @timing.steps_per_checkpoint)
  if is_due and @cluster.allows(:begin_save(district)) {
    @apply(:begin_save(district))
    @timers[district].finish_save = @now + @timing.ticks_per_save
  }
}

fn Simulation.report_if_due(edit self, district: DistrictId) {
  if @timers[district].report <= @now {
    @apply(:report(district))
    @timers[district].report = @now + @timing.ticks_per_report
  }
}
