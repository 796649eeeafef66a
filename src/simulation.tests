import ./board { Board, District, LinkId, Pump, PumpStop }
import ./journal { Recovery }
import ./model { BoardSketch, Few, pumps_and_twins, undisturbed }
import ./timeline
import ./trouble { Trouble, heavy_loss, stretched }

// Water runs from Top through Middle to Bottom. Step n is due at tick 10n.
const chain = Board {
  steps: 12,
  districts: [
    District { name: "Top", start: 50, limit: 50 },
    District { name: "Middle", start: 0, limit: 50 },
    District { name: "Bottom", start: 0, limit: 50 },
  ],
  pumps: [Pump { from: 0, to: 1, rate: 4 }, Pump { from: 1, to: 2, rate: 3 }],
}

fn crash_middle(at_tick: Int, down_for: Int) -> Crash { Crash { district: 1, at_tick, down_for } }

fn run_chain(crashes: List<Crash>) -> Journal { run(Scenario { board: chain, crashes }).journal }

test "with no faults, nobody waits or replays, and the logs stay short" {
  tallies = run_chain([]).tallies
  expect tallies.all(tally => tally.ticks_waited == 0 and tally.replayed == 0)
  expect tallies.map(tally => tally.checkpoints) == [3, 3, 3]
  expect tallies.map(tally => tally.peak_log_size) == [6, 6, 0]
}

test "only the crashed district replays, and only the one below it waits" {
  crash = crash_middle(85, down_for: 30)
  journal = run_chain([crash])

  // It asks at tick 115, and has the records at 117.
  expect journal.recoveries
    == [Recovery { crash, crashed_at_step: 8, checkpoint: 5, replayed: 3, caught_up_at: 119 }]
  expect journal.tallies.map(tally => tally.replayed) == [0, 3, 0]
  expect journal.rows.keys().filter(step => journal.rows[step].cells[1].was_replayed) == [6, 7, 8]

  // Bottom's step 10 is due at tick 100, and needs the flow that Middle sends at 120.
  expect journal.tallies.map(tally => tally.ticks_waited) == [0, 2, 21]
}

test "a crash while a checkpoint is being written falls back to the one before" {
  // The checkpoint of step 10 is begun at tick 100, and becomes durable during tick 103.
  expect run_chain([crash_middle(103, down_for: 1)]).recoveries[0].checkpoint == 5
  expect run_chain([crash_middle(104, down_for: 1)]).recoveries[0].checkpoint == 10
}

test "a spare may crash in the middle of its replay" {
  [first, second] = run_chain([
    crash_middle(85, down_for: 30),
    crash_middle(118, down_for: 2),
  ]).recoveries else panic("there were two crashes")
  expect first.replayed == 1 and first.caught_up_at is none
  expect second.crashed_at_step == 6 and second.replayed == 3 and second.caught_up_at == 124
}

test "a spare that crashes as it takes over leaves the whole replay to the next" {
  recoveries =
    run_chain([crash_middle(85, down_for: 30), crash_middle(115, down_for: 2)]).recoveries
  expect recoveries.map(recovery => recovery.replayed) == [0, 3]
  expect recoveries[0].caught_up_at is none and recoveries[1].caught_up_at == 121
}

test "getting as far as the spare before doesn't count as catching up" {
  crashes = [85, 87, 89].map(at_tick => crash_middle(at_tick, down_for: 2))
  expect run_chain(crashes).recoveries.map(recovery => recovery.caught_up_at) == [none, none, 95]
}

test "a crash before the first step or after the last checkpoint replays nothing" {
  crash = crash_middle(each(1, 500), down_for: 3)
  recovery = run_chain([crash]).recoveries[0]
  expect recovery.replayed == 0 and recovery.caught_up_at == crash.at_tick + 3
}

test "rows can be thinned out, but the last is kept" {
  expect run(Scenario { board: chain }, 5).journal.rows.keys() == [0, 5, 10, 12]
}

test "a year of hourly steps can be timed in milliseconds" {
  hour = 3_600_000
  scenario = Scenario {
    board: Board { ..chain, steps: 8760 },
    timing: Timing { ticks_per_step: hour, ticks_per_save: 200, ticks_per_report: hour / 2 },
    crashes: [crash_middle(8 * hour + 5, down_for: 3 * hour)],
  }

  outcome = run(scenario)
  expect_full_recovery(scenario, outcome)

  // Bottom's step 10 needs Middle's step 9, which comes 10 ticks after the eleventh hour.
  expect outcome.journal.tallies.map(tally => tally.ticks_waited) == [0, 2, hour + 11]
}

fn expect_full_recovery(scenario: Scenario, outcome: Outcome) {
  Outcome { cluster, journal, .. } = outcome
  steps = scenario.board.steps
  expect journal.rows.keys() == List.filled_by(steps + 1, step => step)
  for step, expected in undisturbed(scenario.board) {
    row = journal.rows[step]
    expect row.cells.map(cell => cell.level) == expected.levels
    expect (row.traveling, row.rain, row.outflow)
      == (expected.canals.sum(), expected.rain, expected.outflow)
  }

  // A district takes again just the steps that its own crashes undid.
  for district, tally in journal.tallies {
    recoveries = journal.recoveries.filter(recovery => recovery.crash.district == district)
    expect tally.replayed
      == recoveries.sum(recovery => recovery.crashed_at_step - recovery.checkpoint)
  }

  expect cluster.sites.sum(site => site.running().log_size())
    == min(steps, 1) * pumps_and_twins(scenario.board).size
}

fn expect_timeline(scenario: Scenario, outcome: Outcome) {
  expected = timeline.play(scenario)
  journal = outcome.journal
  expect outcome.last_tick == expected.now
  expect journal.recoveries == expected.stories.map(story => Recovery {
    crash: story.crash,
    crashed_at_step: story.crashed_at_step,
    checkpoint: story.checkpoint,
    replayed: story.replayed.size,
    caught_up_at: story.caught_up_at,
  })

  for district, machine in expected.machines {
    tally = journal.tallies[district]
    expect tally.ticks_waited == machine.ticks_waited
    expect tally.checkpoints == machine.checkpoints
    expect tally.peak_log_size == machine.peak_log
  }
}

test "whatever the trouble, the run ends, with the water and the timing of the plain models" (
  sketch: BoardSketch,
  trouble: Trouble,
) {
  set_time_limit(120s)
  scenario = trouble.scenario(sketch)
  outcome = run(scenario)
  expect_full_recovery(scenario, outcome)
  expect_timeline(scenario, outcome)
}

test "a dry polder runs ahead until the rain comes, and then waits so that it doesn't flood" {
  pump_stop = PumpStop { stop_at: 50, resume_at: 40 }
  scenario = Scenario {
    board: Board {
      steps: 8,
      districts: [
        District { name: "Polder", start: 30, limit: 32, target: 30, rain: [0, 0, 0, 0, 0, 5] },
        District { name: "Boezem", start: 0, limit: 60, pump_stop },
      ],
      pumps: [Pump { from: 0, to: 1, rate: 8 }],
    },
    crashes: [Crash { district: 1, at_tick: 25, down_for: 60 }],
  }

  outcome = run(scenario)
  expect_full_recovery(scenario, outcome)
  expect outcome.cluster.balance().spilled == 0

  // Step 6 is due at tick 60, and needs the order that the boezem's spare sends at 90.
  expect tick_of_step(scenario, 0, 5) == 50 and outcome.journal.tallies[0].ticks_waited == 31
}

type StepsPerShower = Int where 1 <= it <= 60

// On the drawn boards it rains so often that a district seldom gets far ahead of its orders.
test "a run with long dry spells and long outages ends, and matches the plain models" (
  sketch: BoardSketch,
  trouble: Trouble,
  steps_per_shower: StepsPerShower,
  ticks_per_report: TicksPerReport,
  loss_percent: Few,
) {
  set_time_limit(120s)
  var scenario = Trouble { ..trouble, steps: 60, loss_percent }.scenario(sketch)
  scenario.timing.ticks_per_report = ticks_per_report
  for edit district in scenario.board.districts {
    for at, edit rain in district.rain {
      if at % steps_per_shower != 0 { rain = 0 }
    }
  }

  scenario.crashes = stretched(scenario.crashes, 5)
  outcome = run(scenario)
  expect_full_recovery(scenario, outcome)
  expect_timeline(scenario, outcome)
}

fn with_finer_clock(take scenario: Scenario, factor: Int) -> Scenario {
  scenario.timing.ticks_per_step *= factor
  scenario.timing.ticks_per_save *= factor
  scenario.timing.ticks_per_report *= factor
  scenario.network.max_delay = scenario.network.longest_delay() * factor
  scenario.network.min_delay *= factor
  scenario.crashes = stretched(scenario.crashes, factor)
  scenario
}

// This runs out of time if any kind of wait is played a tick at a time.
test "a run ends just as well on a clock that's a billion times finer" (
  sketch: BoardSketch,
  trouble: Trouble,
) {
  set_time_limit(120s)
  scenario = with_finer_clock(trouble.scenario(sketch), 1_000_000_000)
  expect_full_recovery(scenario, run(scenario))
}

fn tick_of_step(scenario: Scenario, district: DistrictId, step: Int) -> Tick {
  var simulation = Simulation.new(scenario, 1)
  while simulation.cluster.sites[district].running().water.step < step { simulation.tick() }
  simulation.now
}

test "a replay that needs several answers of 16 flows catches up" (
  sketch: BoardSketch,
  trouble: Trouble,
) {
  var scenario = Trouble {
    ..trouble,
    steps: 50,
    steps_per_checkpoint: 45,
    loss_percent: min(trouble.loss_percent, heavy_loss),
  }.scenario(sketch)

  district = scenario.board.pumps.first()?.to else 0
  scenario.crashes = []
  at_tick = tick_of_step(scenario, district, 40) + 1
  scenario.crashes = [Crash { district, at_tick, down_for: 3 }]

  outcome = run(scenario)
  expect_full_recovery(scenario, outcome)
  expect_timeline(scenario, outcome)
  recovery = outcome.journal.recoveries[0]
  expect recovery.replayed == 40

  // If nothing is lost, it takes three round trips at most, and a tick for each step.
  round_trip = scenario.timing.ticks_per_report + 2 * scenario.network.longest_delay()
  if scenario.network.loss_percent == 0 {
    expect recovery.caught_up_at is some(tick) and tick <= at_tick + 3 + 3 * round_trip + 40
  }
}

fn Simulation.play_until(edit self, tick: Int) {
  while @now < tick { @tick() }
}

type StepsDown = Int where 1 <= it <= 300

test "if nothing is lost, each round trip brings a spare 16 of the flows that it missed" (
  sketch: BoardSketch,
  trouble: Trouble,
  which_pump: Few,
  steps_down: StepsDown,
) {
  set_time_limit(120s)
  var scenario = Trouble { ..trouble, loss_percent: 0 }.scenario(sketch)
  pumps = pumps_and_twins(scenario.board)
  if pumps.is_empty() { return }

  // The long outage comes after the drawn ones, and no machine gets to its second regular report.
  district = pumps[which_pump % pumps.size].to
  at_tick = scenario.crashes.map(crash => crash.at_tick + crash.down_for).max() else 1
  down_for = steps_down * scenario.timing.ticks_per_step
  scenario.crashes.push(Crash { district, at_tick, down_for })
  scenario.board.steps += steps_down
  scenario.timing.ticks_per_report = 1_000_000

  var takeover = Simulation.new(scenario, 1)
  takeover.play_until(at_tick + down_for)
  spare = takeover.cluster.sites[district].running()
  for at, inlet in spare.inlets {
    last_missed = takeover.cluster.sites[scenario.board.sender(inlet.link)].running().water.step
    round_trips = (last_missed + 1 - max(spare.saved, 1)).ceil_div(16)
    var later = copy takeover
    later.play_until(takeover.now + round_trips * 2 * scenario.network.longest_delay())
    expect later.cluster.sites[district].running().inlets[at].inbox.missing > last_missed
  }
}

// What the present machine of a pump's receiver has sent on it, as seen on the network.
data Reporter { first_tick: Int, first_flow: Int, reports: Int = 0 }

type TicksPerReport = Int where 1 <= it <= 500

test "a machine sends each regular report, and at most one extra for every 16 different flows" (
  sketch: BoardSketch,
  trouble: Trouble,
  ticks_per_report: TicksPerReport,
  loss_percent: Few,
) {
  set_time_limit(120s)
  var scenario = Trouble { ..trouble, loss_percent }.scenario(sketch)
  scenario.board.steps += 100
  scenario.timing.ticks_per_report = ticks_per_report

  var simulation = Simulation.new(scenario, 1)
  var reporters = Map<LinkId, Reporter>()
  while not simulation.is_over() {
    first_new = simulation.cluster.messages_sent
    simulation.skip_quiet_ticks()
    simulation.tick()
    Simulation { cluster, now, .. } = simulation
    for district, site in cluster.sites {
      node = site.node else continue
      is_new = scenario.crashes.any(
        crash => crash.district == district and crash.at_tick + crash.down_for == now
      )
      for inlet in node.inlets {
        edit reporter =
          reporters.get_or_insert(inlet.link, Reporter { first_tick: 1, first_flow: 1 })
        if is_new {
          reporter = Reporter { first_tick: now, first_flow: max(node.saved, 1) }
        }

        reporter.reports += cluster.in_flight.count(
          (id, message) => id >= first_new
            and message is :report(report)
            and report.link == inlet.link
        )
        regular = (now - reporter.first_tick) / ticks_per_report + 1
        flows = inlet.inbox.next + inlet.inbox.flows.size - reporter.first_flow
        expect regular <= reporter.reports <= regular + flows / 16
      }
    }
  }
}

// The districts that crash, and all that their water and their orders can reach.
fn reached_by_crashes(scenario: Scenario) -> Set<DistrictId> {
  var reached = Set.of(scenario.crashes.map(crash => crash.district))
  for _ in scenario.board.districts {
    for pump in pumps_and_twins(scenario.board) {
      if reached.has(pump.from) { reached.add(pump.to) }
    }
  }

  reached
}

test "if flows arrive in time, a crash holds up only those that its flows or orders reach" (
  sketch: BoardSketch,
  trouble: Trouble,
) {
  var scenario = Trouble { ..trouble, loss_percent: 0 }.scenario(sketch)
  scenario.timing.ticks_per_step =
    max(scenario.timing.ticks_per_step, scenario.network.longest_delay())
  affected = reached_by_crashes(scenario)
  var simulation = Simulation.new(scenario, 1)
  while not simulation.is_over() {
    simulation.tick()
    on_time = min(simulation.now / scenario.timing.ticks_per_step, scenario.board.steps)
    for district, site in simulation.cluster.sites {
      if affected.has(district) { continue }
      expect site.node?.water.step == on_time
      expect simulation.journal.tallies[district].ticks_waited == 0
    }
  }
}
