// A plain model of when things happen in a run, written from README.md and NOTES.md. It keeps only
// step numbers, takes the water from model.tests, and calls none of the program's rules. It draws
// its faults as the real network does, so that a seed gives both the same ones.
import random
import ./board { Board }
import ./model { obeys, pumps_and_twins, undisturbed }
import ./scenario { Crash, Scenario }

type Note = flow(pump: Int, step: Int) | report(pump: Int, lacks: Int, saved: Int)

// `arrived` is what has reached the receiver's present machine, and `asked_for` is the flow that
// its latest report named. The logs are the sender's.
data Canal {
  arrived: Set<Int> = Set(),
  asked_for: Int = 0,
  log: List<Int> = [],
  log_being_saved: List<Int> = [],
  saved_log: List<Int> = [],
}

pub data Taken { step: Int, log_size: Int }

pub data Machine {
  step: Int = 0,
  saved: Int = 0,
  down_until: Int? = none,
  saving: (Int, Int)? = none,  // the step, and the tick at which it becomes durable
  first_report: Int = 1,
  taken: List<Taken> = [],  // every step that the district has taken, on any machine
  ticks_waited: Int = 0,
  checkpoints: Int = 0,
  peak_log: Int = 0,
}

pub data Story {
  crash: Crash,
  crashed_at_step: Int,
  checkpoint: Int,
  furthest: Int,
  replayed: List<Int> = [],
  caught_up_at: Int? = none,
}

pub data Timeline {
  scenario: Scenario,
  machines: List<Machine>,
  canals: List<Canal>,
  needless_orders: Set<(Int, Int)>,
  rng: random.Rng,
  arriving_at: Map<Int, List<Note>> = Map(),
  stories: List<Story> = [],
  sent_by_copies: [Int; 3] = [0; 3],  // how many messages arrive never, once and twice
  now: Int = 0,
}

// The twin and the step of each order that nobody waits for.
fn find_needless_orders(board: Board) -> Set<(Int, Int)> {
  history = undisturbed(board)
  var orders = Set<(Int, Int)>(), twin: Int = board.pumps.size
  for id, pump in board.pumps {
    if not obeys(board, pump) { continue }
    for step in 1..board.steps {
      is_dry = history[step].levels[pump.from] <= board.districts[pump.from].target
      if is_dry and not history[step + 1].could_lift[id] { orders.add((twin, step)) }
    }

    twin += 1
  }

  orders
}

// Orders follow every other rule for flows, so here a twin is just one more pump.
pub fn play(take scenario: Scenario) -> Timeline {
  needless_orders = find_needless_orders(scenario.board)
  scenario.board.pumps = pumps_and_twins(scenario.board)
  var timeline = Timeline {
    scenario,
    machines: scenario.board.districts.map(_ => Machine {}),
    canals: scenario.board.pumps.map(_ => Canal {}),
    needless_orders,
    rng: random.new(scenario.network.seed),
  }

  while not timeline.is_over() { timeline.tick() }
  timeline
}

pub fn Timeline.log_size(self, district: Int) -> Int {
  @pumps_from(district).sum(pump => @canals[pump].log.size)
}

fn Timeline.pumps_from(self, district: Int) -> List<Int> {
  List
    .filled_by(@canals.size, id => Int(id))
    .filter(id => @scenario.board.pumps[id].from == district)
}

fn Timeline.pumps_to(self, district: Int) -> List<Int> {
  List.filled_by(@canals.size, id => Int(id)).filter(id => @scenario.board.pumps[id].to == district)
}

fn Timeline.is_over(self) -> Bool {
  last = @scenario.board.steps
  @scenario.crashes.all(crash => crash.at_tick + crash.down_for <= @now)
    and @machines.all(machine => machine.saved == last)
    and @canals.all(canal => canal.log.all(step => step == last))
}

fn Timeline.tick(edit self) {
  @now += 1
  for district in 0..@machines.size {
    if @machines[district].down_until == @now { @restart(district) }
  }

  for crash in @scenario.crashes.filter(crash => crash.at_tick == @now) { @crash(crash) }
  for note in @arriving_at.swap_remove(@now) else [] { @receive(note) }
  for district in 0..@machines.size {
    if @machines[district].down_until is not none { continue }
    @step_or_wait(district)
    @save(district)
    @report(district)
    @machines[district].peak_log = max(@machines[district].peak_log, @log_size(district))
  }
}

fn Timeline.crash(edit self, crash: Crash) {
  edit machine = @machines[crash.district]
  machine.down_until = crash.at_tick + crash.down_for
  machine.saving = none
  furthest = machine.taken.map(taken => taken.step).max() else 0
  @stories.push(Story { crash, crashed_at_step: machine.step, checkpoint: machine.saved, furthest })
}

fn Timeline.restart(edit self, district: Int) {
  for pump in @pumps_to(district) { @canals[pump].arrived = Set() }
  for pump in @pumps_from(district) { @canals[pump].log = @canals[pump].saved_log }
  edit machine = @machines[district]
  machine.down_until = none
  machine.step = machine.saved
  machine.first_report = @now
  edit story =
    @stories.last_where(story => story.crash.district == district) else panic("it crashed")
  if machine.step == story.furthest { story.caught_up_at = @now }
}

fn Timeline.step_or_wait(edit self, district: Int) {
  step = @machines[district].step + 1
  if step > @scenario.board.steps or @now < step * @scenario.timing.ticks_per_step { return }
  late = @pumps_to(district).filter(pump => step > 1 and not @canals[pump].arrived.has(step - 1))
  if late.any(pump => not @needless_orders.has((pump, step - 1))) {
    @machines[district].ticks_waited += 1
    return
  }

  for pump in late { @canals[pump].arrived.add(step - 1) }
  @machines[district].step = step
  for pump in @pumps_from(district) {
    @canals[pump].log.push(step)
    @send(:flow(pump, step))
  }

  log_size = @log_size(district)
  @machines[district].taken.push(Taken { step, log_size })
  edit story = @stories.last_where(story => story.crash.district == district) else return
  if step <= story.furthest { story.replayed.push(step) }
  if step == story.furthest { story.caught_up_at = @now }
}

fn Timeline.save(edit self, district: Int) {
  pumps = @pumps_from(district)
  edit machine = @machines[district]
  if machine.saving is some((step, durable_at)) and durable_at == @now {
    machine.saved = step
    machine.saving = none
    machine.checkpoints += 1
    for pump in pumps { @canals[pump].saved_log = @canals[pump].log_being_saved }
  }

  next = min(machine.saved + @scenario.timing.steps_per_checkpoint, @scenario.board.steps)
  if machine.saving is none and machine.saved < next <= machine.step {
    machine.saving = (machine.step, @now + @scenario.timing.ticks_per_save)
    for pump in pumps { @canals[pump].log_being_saved = @canals[pump].log }
  }
}

fn Timeline.report(edit self, district: Int) {
  is_regular = (@now - @machines[district].first_report) % @scenario.timing.ticks_per_report == 0
  for pump in @pumps_to(district) {
    var lacks = max(@machines[district].step, 1)
    while @canals[pump].arrived.has(lacks) { lacks += 1 }
    if not is_regular and lacks < @canals[pump].asked_for + 16 { continue }
    @canals[pump].asked_for = lacks
    @send(:report(pump, lacks, @machines[district].saved))
  }
}

fn Timeline.receive(edit self, note: Note) {
  match note {
    :flow(pump, step) => @canals[pump].arrived.add(step)
    :report(pump, lacks, saved) => {
      if @machines[@scenario.board.pumps[pump].from].down_until is not none { return }
      @canals[pump].log.retain(step => step >= saved)
      if not @canals[pump].log.has(lacks) { return }
      for step in @canals[pump].log.filter(step => lacks <= step < lacks + 16) {
        @send(:flow(pump, step))
      }
    }
  }
}

fn Timeline.send(edit self, note: Note) {
  network = @scenario.network
  is_lost = @rng.below(100) < network.loss_percent
  copies = if is_lost { 0 } else if @rng.below(100) < network.duplicate_percent { 2 } else { 1 }
  @sent_by_copies[copies] += 1
  for _ in 0..copies {
    delay = @rng.between(network.min_delay, network.max_delay else network.min_delay)
    @arriving_at.get_or_insert(@now + delay, []).push(note)
  }
}
