// Plays a scenario tick by tick. This decides only when things happen, and the cluster decides what
// they do, so a mistake here can stall a run but can't misplace any water.
//
// A tick runs crashes.stet, deliveries.stet and turns.stet, in that order, and each turn ends with
// reports.stet. They all keep the plans in plans.stet up to date. Between ticks, ending.stet says
// whether the run is over, and quiet_ticks.stet moves the clock on. The terms that their claims
// share are in waiting.stet and effects.stet.
part crashes, deliveries, effects, ending, plans, quiet_ticks, reports, turns, waiting

import ./agenda { Agenda, not_scheduled }
import ./board { Board, DistrictId, LinkId }
import ./cluster { Cluster, Event, Site, node_of, water_of }
import ./journal { Journal }
import ./links { is_link, is_listed_at_both_ends, is_needless, link_receiver, links_are_in_order }
import ./network { Network, Tick, Traffic }
import ./node { Flow, Inlet, Node }
import ./progress { leaves_other_inlets_alone }
import ./safety { saved_by_receiver }
import ./scenario { Crash, Scenario, StepCount, Timing }
import ./spells { history_agrees }

pub data Outcome { cluster: Cluster, journal: Journal, traffic: Traffic, last_tick: Tick }

// The run would go on past the last tick that can be counted.
pub data OutOfTicks {}

type Simulation {
  timing: Timing,
  cluster: Cluster,
  network: Network,
  journal: Journal,
  crashes_to_come: Deque<Crash>,
  takeovers: Agenda,
  turns: Agenda,  // A district gets a turn only in the ticks in which it has something to do.
  plans: List<Plan>,
  loose_end: LooseEnd? = none,  // What last kept the run from ending.
  now: Tick = 0,
}
  claim @plans.size == @turns.districts == @cluster.sites.size
  claim @journal.is_up_to_date(@cluster.board, @cluster.furthest)

pub fn run(
  scenario: Scenario,
  steps_per_row: StepCount = 1,
  notes_floods: Bool = false,
) -> Outcome {
  // It doesn't end until every district has taken the last step, and only that step's flows are
  // logged.
  claim if succeeds {
    identical(result.cluster.board, scenario.board) and result.cluster.is_finished()
  }

  claim if succeeds {
    every site in result.cluster.sites {
      site.node is some(node)
        and every outlet in node.outlets { outlet.log.size() == min(scenario.board.steps, 1) }
    }
  }

  // Whatever crashes and whatever the network does, the spells are those of an undisturbed run.
  claim if succeeds { result.journal.notes_floods() == notes_floods }
  claim if succeeds and result.journal.floods is some(histories) {
    histories.size == scenario.board.districts.size and every district, history in histories {
      history_agrees(scenario.board, district, history, scenario.board.steps)
    }
  }

  var simulation = Simulation.new(scenario, steps_per_row, notes_floods)
  while not simulation.is_over() {
    invariant identical(simulation.cluster.board, scenario.board)
    invariant simulation.is_planned()
    invariant simulation.journal.notes_floods() == notes_floods

    simulation.skip_quiet_ticks()
    simulation.tick()
  }

  prove every site in simulation.cluster.sites { site.durable.water.step == scenario.board.steps }
  prove every pump: Int {
    saved_by_receiver(scenario.board, simulation.cluster.sites, pump) <= scenario.board.steps
  }

  Simulation { cluster, journal, network, now, .. } = take simulation
  Outcome { cluster, journal, traffic: network.traffic, last_tick: now }
}

fn Simulation.new(
  scenario: Scenario,
  steps_per_row: StepCount,
  notes_floods: Bool = false,
) -> Simulation {
  claim result.is_planned() and every district: Int { result.ticks_waited(district) == 0 }

  districts = scenario.board.districts.size
  step_tick = step_due(scenario.board, scenario.timing, 1)

  // The clock stands at 0 until the first tick. So, as for a spare that takes over, a turn and the
  // regular reports are due at once, and every district has them in tick 1.
  Simulation {
    timing: scenario.timing,
    cluster: Cluster.new(scenario.board),
    network: Network.new(scenario.network),
    journal: Journal.new(scenario.board, steps_per_row, notes_floods),
    crashes_to_come: Deque.of(scenario.crashes),
    takeovers: Agenda.new(districts, not_scheduled),
    turns: Agenda.new(districts, 0),
    plans: List.filled(districts, Plan { step_tick, report_tick: 0 }),
  }
}

fn Simulation.tick(edit self) {
  proved require @is_planned()
  claim @is_planned()
  claim @now == old @now + 1 and @timing == old @timing
  claim @journal.notes_floods() == old @journal.notes_floods()
  claim identical(@cluster.board, old @cluster.board)
  claim every district: Int { waits_only_as_needed(old self, self, district) }
  claim every district: Int { @has_asked(district) }

  // A district only goes down when the scenario says so.
  claim every district: Int {
    if (old self).is_up(district) {
      @is_up(district) or (old self).is_due_to_crash(district, @now)
    }
  }

  @now += 1
  @start_spares()
  @crash_machines()
  @deliver_messages()
  prove every id: Int { @may_step_from(id, @now) }
  @take_turns()
  prove every id: Int {
    @has_asked(id) and (@plan_of(id).step_tick > @now or @lacks_a_flow(id))
  } by {
    misses_nothing(self, id)
  }
}

// Applies an event, notes any step in the journal, and hands the messages that it sends to the
// network.
fn Simulation.apply(edit self, event: Event) {
  claim identical(self, Simulation {
    ..old self,
    cluster: @cluster,
    journal: @journal,
    network: @network,
  })

  claim keeps_setup_and_past(old self, self)
  claim every id: Int {
    if (old self).knows_its_inlets(id) and not changes_inlets(old @cluster, event, id) {
      @knows_its_inlets(id)
    }
  }

  claim every id: Int {
    match event {
      :advance(district) if district == id => (old self).is_up(id)
        and @is_up(id)
        and @step_or_checkpoint(id) == (old self).step_or_checkpoint(id) + 1
      :crash(district) if district == id => (old self).is_up(id) and not @is_up(id)
      :restart(district) if district == id => not (old self).is_up(id)
        and @is_up(id)
        and @step_or_checkpoint(id) == (old self).step_or_checkpoint(id)
      else => stays_put(old self, self, id)
    }
  }

  first_new = @cluster.messages_sent
  @cluster.apply(event)
  if event is :advance(district) {
    @journal.note_step(@cluster.board, @cluster.sites[district].running(), @now)
  }

  for id in first_new..@cluster.messages_sent { @network.send(id, @now) }
}
