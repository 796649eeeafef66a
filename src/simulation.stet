// Plays a scenario tick by tick. This decides only when things happen, and the cluster decides what
// they do, so a mistake here can stall a run but can't misplace any water.
part ending, quiet_ticks, waiting

import ./agenda { Agenda, not_scheduled }
import ./board { Board, DistrictId, LinkId }
import ./cluster { Cluster, Event, Site }
import ./guarantees { water_of }
import ./journal { Journal }
import ./links { is_needless }
import ./network { Network, Tick, Traffic }
import ./node { Inlet, Node }
import ./progress { node_of }
import ./safety { saved_by_receiver }
import ./scenario { Crash, Scenario, StepCount, Timing }
import ./spells { history_agrees }

pub data Outcome { cluster: Cluster, journal: Journal, traffic: Traffic, last_tick: Tick }

// The run would go on past the last tick that can be counted.
pub data OutOfTicks {}

// When a district's machine next does each thing.
data Plan {
  step: Int = not_scheduled,  // When it could first take its next step. It waits from then on.
  report: Int = not_scheduled,
  finish_save: Int = not_scheduled,
  awaited: LinkId? = none,         // It won't try that step again until this link's flow has come.
  extra_reports: List<Size> = [],  // The inlets that have earned one in this tick, in any order.
}

// When it next has something to do, if no flow reaches it first.
fn Plan.next_turn(self) -> Int {
  timer = min(@report, @finish_save)
  if @awaited is none { min(@step, timer) } else { timer }
}

type Simulation {
  timing: Timing,
  cluster: Cluster,
  network: Network,
  journal: Journal,
  crashes_to_come: Deque<Crash>,
  takeovers: Agenda,
  turns: Agenda,  // A district gets a turn only in the ticks in which it has something to do.
  plans: List<Plan>,
  loose_end: LooseEnd? = none,  // What last kept the run from ending.
  now: Tick = 0,
}
  claim @plans.size == @cluster.sites.size
  claim @journal.is_up_to_date(@cluster.board, @cluster.furthest)

pub fn run(
  scenario: Scenario,
  steps_per_row: StepCount = 1,
  notes_floods: Bool = false,
) -> Outcome {
  // It doesn't end until every district has taken the last step, and only that step's flows are
  // logged.
  claim if succeeds {
    identical(result.cluster.board, scenario.board) and result.cluster.is_finished()
  }

  claim if succeeds {
    every site in result.cluster.sites {
      site.node is some(node)
        and every outlet in node.outlets { outlet.log.size() == min(scenario.board.steps, 1) }
    }
  }

  // Whatever crashes and whatever the network does, the spells are those of an undisturbed run.
  claim if succeeds { result.journal.notes_floods() == notes_floods }
  claim if succeeds and result.journal.floods is some(histories) {
    histories.size == scenario.board.districts.size and every district, history in histories {
      history_agrees(scenario.board, district, history, scenario.board.steps)
    }
  }

  var simulation = Simulation.new(scenario, steps_per_row, notes_floods)
  while not simulation.is_over() {
    invariant identical(simulation.cluster.board, scenario.board)
    invariant simulation.journal.notes_floods() == notes_floods

    simulation.skip_quiet_ticks()
    simulation.tick()
  }

  prove every site in simulation.cluster.sites { site.durable.water.step == scenario.board.steps }
  prove every pump: Int {
    saved_by_receiver(scenario.board, simulation.cluster.sites, pump) <= scenario.board.steps
  }

  Simulation { cluster, journal, network, now, .. } = take simulation
  Outcome { cluster, journal, traffic: network.traffic, last_tick: now }
}

fn Simulation.new(
  scenario: Scenario,
  steps_per_row: StepCount,
  notes_floods: Bool = false,
) -> Simulation {
  districts = scenario.board.districts.size
  step = step_due(scenario.board, scenario.timing, 1)
  Simulation {
    timing: scenario.timing,
    cluster: Cluster.new(scenario.board),
    network: Network.new(scenario.network),
    journal: Journal.new(scenario.board, steps_per_row, notes_floods),
    crashes_to_come: Deque.of(scenario.crashes),
    takeovers: Agenda.new(districts, not_scheduled),
    turns: Agenda.new(districts, 1),
    plans: List.filled(districts, Plan { step, report: 1 }),
  }
}

fn step_due(board: Board, timing: Timing, step: Int) -> Int {
  if step <= board.steps { step * timing.ticks_per_step } else { not_scheduled }
}

fn Simulation.tick(edit self) {
  claim @now == old @now + 1 and @timing == old @timing
  claim @journal.notes_floods() == old @journal.notes_floods()
  claim identical(@cluster.board, old @cluster.board)
  claim every district: Int { waits_only_as_needed(old self, self, district) }
  claim every district: Int { @has_asked(district) }

  // A district only goes down when the scenario says so.
  claim every district: Int {
    if (old self).is_up(district) {
      @is_up(district) or (old self).is_due_to_crash(district, @now)
    }
  }

  @now += 1
  @start_spares()
  @crash_machines()
  @deliver_messages()
  @take_turns()
}

fn Simulation.start_spares(edit self) {
  claim is_same_tick(old self, self)
  claim @crashes_to_come.items() == old @crashes_to_come.items()
  claim every id: Int {
    stays_put(old self, self, id) and (@is_up(id) or not (old self).is_up(id))
  }

  while @takeovers.first_due(@now) is some(district) { @restart(district) }
}

fn Simulation.crash_machines(edit self) {
  claim is_same_tick(old self, self)
  claim every id: Int { has_had_no_turn(old self, self, id) }
  claim every id: Int {
    @is_up(id) == (old self).is_up(id) or (old self).is_due_to_crash(id, @now)
  }

  while @crashes_to_come.first() is some(crash) and crash.at_tick <= @now {
    invariant every left in @crashes_to_come.items() { (old @crashes_to_come.items()).has(left) }

    @crash_next()
  }
}

fn Simulation.deliver_messages(edit self) {
  claim is_same_tick(old self, self)
  claim every id: Int {
    stays_put(old self, self, id) and @is_up(id) == (old self).is_up(id)
  }

  while @network.next_event(@now) is some(event) { @deliver(event) }
}

fn Simulation.deliver(edit self, event: Event) {
  @apply(event)
  if event is :deliver(id) and @cluster.in_flight[id] is :flow(flow) { @wake_receiver(flow.link) }
}

// A flow gives its receiver a turn if it was awaited, or earns an extra report. A turn for each
// flow would have a boezem go through all its inlets for every one of them.
fn Simulation.wake_receiver(edit self, link: LinkId) {
  district = @cluster.board.receiver(link)
  node = @cluster.sites[district].node else return
  at = node.find_inlet(link)
  edit plan = @plans[district]
  if plan.awaited == link and node.inlets[at].inbox.is_ready() {
    plan.awaited = none
    @turns.set(district, @now)
  }

  if node.inlets[at].needs_extra_report() {
    plan.extra_reports.push(at)
    @turns.set(district, @now)
  }
}

fn Simulation.take_turns(edit self) {
  claim is_same_tick(old self, self)
  claim every id: Int {
    waits_only_as_needed(old self, self, id) and @is_up(id) == (old self).is_up(id)
  }

  claim every id: Int { @has_asked(id) }

  while @turns.first_due(@now) is some(district) {
    @advance_if_due(district)
    @save_if_due(district)
    @report_if_due(district)
    @turns.set(district, @plans[district].next_turn())
  }
}

// Applies an event, notes any step in the journal, and hands the messages that it sends to the
// network.
fn Simulation.apply(edit self, event: Event) {
  first_new = @cluster.messages_sent
  @cluster.apply(event)
  if event is :advance(district) {
    @journal.note_step(@cluster.board, @cluster.sites[district].running(), @now)
  }

  for id in first_new..@cluster.messages_sent { @network.send(id, @now) }
}

fn Simulation.crash_next(edit self) {
  crash = @crashes_to_come.pop_front() else panic("a crash is due")
  @journal.note_crash(crash, @cluster.sites[crash.district].running())
  @end_wait(crash.district)
  @apply(:crash(crash.district))
  @plans[crash.district] = Plan {}
  @turns.set(crash.district, not_scheduled)
  @takeovers.set(crash.district, crash.at_tick + crash.down_for)
}

fn Simulation.restart(edit self, district: DistrictId) {
  claim is_same_tick(old self, self)
  claim every id: Int {
    stays_put(old self, self, id) and (@is_up(id) or not (old self).is_up(id))
  }

  @takeovers.set(district, not_scheduled)
  @apply(:restart(district))

  // It asks for its neighbors' records straight away.
  @plans[district] = Plan { step: max(@next_step_due(district), @now), report: @now }
  @turns.set(district, @now)
}

// A step takes one tick, once its rain is known. So a district that's behind gains on the clock.
fn Simulation.advance_if_due(edit self, district: DistrictId) {
  proved require @is_up(district)
  claim is_same_tick(old self, self) and @is_up(district)
  claim waits_only_as_needed(old self, self, district)
  claim every id: Int { id == district or is_left_alone(old self, self, id) }
  claim every id: Int { id == district or @has_asked(id) == (old self).has_asked(id) }

  if @plans[district].step > @now or @plans[district].awaited is not none { return }
  @plans[district].awaited = @cluster.sites[district].running().awaited_link(@cluster.board)
  if @plans[district].awaited is not none { return }

  @end_wait(district)
  @apply(:advance(district))
  @plans[district].step = max(@next_step_due(district), @now + 1)

  // An order that it went without counts toward an extra report.
  for at, inlet in @cluster.sites[district].running().inlets {
    if inlet.needs_extra_report() { @plans[district].extra_reports.push(at) }
  }
}

fn Simulation.next_step_due(self, district: DistrictId) -> Int {
  step_due(@cluster.board, @timing, @cluster.sites[district].running().water.step + 1)
}

// A wait is noted when it ends, in a step or a crash, so that it costs nothing while it lasts.
fn Simulation.end_wait(edit self, district: DistrictId) {
  if @plans[district].step < @now { @journal.note_wait(district, @now - @plans[district].step) }
}

fn Simulation.save_if_due(edit self, district: DistrictId) {
  claim is_same_tick(old self, self) and every id: Int { is_left_alone(old self, self, id) }
  claim every id: Int { @has_asked(id) == (old self).has_asked(id) }

  if @plans[district].finish_save <= @now {
    @plans[district].finish_save = not_scheduled
    @apply(:finish_save(district))
    @journal.note_checkpoint(district)
  }

  is_due =
    @cluster.sites[district].running().is_due_to_save(@cluster.board, @timing.steps_per_checkpoint)
  if is_due and @cluster.allows(:begin_save(district)) {
    @apply(:begin_save(district))
    @plans[district].finish_save = @now + @timing.ticks_per_save
  }
}

fn Simulation.report_if_due(edit self, district: DistrictId) {
  proved require @is_up(district)
  claim is_same_tick(old self, self) and every id: Int { is_left_alone(old self, self, id) }
  claim every id: Int {
    @has_asked(id) == (id == district or (old self).has_asked(id))
  }

  // Between regular reports, it sends one only for a link on which it has got 16 flows further.
  spec inlets = (old @cluster).sites[district].running().inlets
  claim @cluster.messages_sent - old @cluster.messages_sent
    == inlets.count(inlet => old @plans[district].report <= @now or has_whole_answer(inlet))

  extra_reports = replace(edit @plans[district].extra_reports, [])
  if @plans[district].report <= @now {
    count = @cluster.sites[district].running().inlets.size
    @plans[district].report = if count == 0 {
      not_scheduled
    } else {
      @now + @timing.ticks_per_report
    }

    for at in 0..count { @apply(:report(district, at)) }
  } else if not extra_reports.is_empty() {
    for at in extra_reports.sorted() {
      if @cluster.sites[district].running().inlets[at].needs_extra_report() {
        @apply(:report(district, at))
      }
    }
  }
}
