import random
import ./board { District, Pump, PumpStop }
import ./model { BoardSketch, Snapshot, undisturbed }
import ./node { order }
import ./recovery

// Two districts that pump into each other, so that each needs the other's log.
const pair = Board {
  steps: 6,
  districts: [
    District { name: "East", start: 9, limit: 20, rain: [1, 2, 3, 4, 5, 6] },
    District { name: "West", start: 2, limit: 8, target: 3, sea_pump: 1 },
  ],
  pumps: [Pump { from: 0, to: 1, rate: 4 }, Pump { from: 1, to: 0, rate: 2 }],
}

fn Cluster.try_to(edit self, event: Event) {
  if @allows(event) { @apply(event) }
}

fn Cluster.report_all(edit self, district: DistrictId) {
  for at in 0..@board.links_in(district).size { @apply(:report(district, at)) }
}

fn Cluster.deliver_all(edit self) {
  while @in_flight.keys().min() is some(id) {
    @apply(:deliver(id))
    @apply(:discard(id))
  }
}

// With a perfect network, every district restarts if it has to, and takes a step if it can.
fn Cluster.calm_rounds(edit self, count: Int) {
  for _ in 0..count {
    for district in 0..@sites.size { @try_to(:restart(district)) }
    for district in 0..@sites.size { @report_all(district) }
    @deliver_all()
    for district in 0..@sites.size { @try_to(:advance(district)) }
  }
}

fn Cluster.save(edit self, district: DistrictId) {
  @apply(:begin_save(district))
  @apply(:finish_save(district))
}

fn Cluster.steps(self) -> List<Int?> { @sites.map(site => site.node?.water.step) }

fn Cluster.levels(self) -> List<Int> { @sites.map(site => site.running().water.level) }

test "a crashed district catches up while its neighbor stays where it is" {
  var cluster = Cluster.new(pair)
  cluster.calm_rounds(2)
  cluster.save(1)
  cluster.calm_rounds(3)
  cluster.apply(:crash(1))
  cluster.apply(:restart(1))
  expect cluster.steps() == [5, 2]

  cluster.report_all(1)
  cluster.deliver_all()
  for _ in 0..3 { cluster.apply(:advance(1)) }
  expect cluster.steps() == [5, 5]
  expect cluster.levels() == undisturbed(pair)[5].levels
}

test "a spare is rebuilt from its healthy sender's log" {
  var cluster = Cluster.new(pair)
  cluster.calm_rounds(5)
  cluster.apply(:crash(1))
  recovery.rebuild(edit cluster, 1, 5)
  expect cluster.steps() == [5, 5] and cluster.levels() == undisturbed(pair)[5].levels
}

test "a dry polder's spare is rebuilt, however far it was ahead of its orders" {
  board = Board {
    steps: 40,
    districts: [
      District { name: "Polder", start: 8, limit: 9 },
      District {
        name: "Boezem",
        start: 0,
        limit: 9,
        pump_stop: PumpStop { stop_at: 8, resume_at: 2 },
      },
    ],
    pumps: [Pump { from: 0, to: 1, rate: 4 }],
  }

  var cluster = Cluster.new(board)
  cluster.calm_rounds(2)
  checkpoint = each(0, 20)
  for step in 3..=39 {
    cluster.apply(:advance(0))
    if step == checkpoint { cluster.save(0) }
  }

  cluster.report_all(0)
  cluster.deliver_all()
  cluster.apply(:crash(0))
  recovery.rebuild(edit cluster, 0, 39)
  expect cluster.steps() == [39, 2]

  cluster.apply(:crash(1))
  recovery.finish(edit cluster)
  expect cluster.levels() == [0, 8]
}

test "a checkpoint that a crash cuts short frees no records" {
  var cluster = Cluster.new(pair)
  cluster.calm_rounds(4)
  cluster.apply(:begin_save(1))
  cluster.calm_rounds(1)
  cluster.apply(:crash(1))
  expect not cluster.allows(:finish_save(1))
  expect cluster.sites[0].running().log_size() == 5

  cluster.calm_rounds(6)
  expect cluster.levels() == undisturbed(pair)[6].levels
}

test "both districts crash, with checkpoints at different steps" {
  var cluster = Cluster.new(pair)
  cluster.calm_rounds(1)
  cluster.save(0)
  cluster.calm_rounds(3)
  cluster.save(1)
  cluster.calm_rounds(1)
  cluster.apply(:crash(0))
  cluster.apply(:crash(1))
  cluster.calm_rounds(5)
  expect cluster.steps() == [6, 6]
  expect cluster.levels() == undisturbed(pair)[6].levels
}

// Stored and logged water, less the starting amount and the rain, plus the outflow.
fn Cluster.excess_water(self) -> Int {
  var excess = 0
  for district, site in @sites {
    node = site.running()
    excess += node.water.level - @board.districts[district].start
    excess += node.water.outflow - node.water.rain
    for outlet in node.outlets {
      receiver = @sites[@board.pumps[outlet.link].to].running()
      for step in max(receiver.water.step, 1)..=node.water.step {
        excess += outlet.log.get(step) else panic("a record that's needed has gone")
      }
    }
  }

  excess
}

test "a flow that a crash undoes is counted at both ends, until it's replayed" {
  var cluster = Cluster.new(pair)
  cluster.calm_rounds(3)
  expect cluster.excess_water() == 0

  // West has taken in East's first two flows, of 4 units each.
  cluster.apply(:crash(0))
  cluster.apply(:restart(0))
  for step, excess in [8, 4, 0, 0] {
    recovery.catch_up(edit cluster, 0, step)
    expect cluster.steps() == [step, 3] and cluster.excess_water() == excess
  }
}

// Old messages stay in flight for a long time, so they often outlive the machines that sent them.
fn any_event(cluster: Cluster, edit rng: random.Rng) -> Event {
  district = rng.below(cluster.sites.size)
  message = rng.choice(cluster.in_flight.keys()) else 0
  match rng.below(40) {
    0 => :crash(district)
    1..=3 => :restart(district)
    4..=5 => :begin_save(district)
    6..=7 => :finish_save(district)
    8..=10 => :report(district, rng.below(max(cluster.board.links_in(district).size, 1)))
    11..=16 => :advance(district)
    17..=24 => :discard(message)
    else => :deliver(message)
  }
}

fn expect_rules(cluster: Cluster, history: [Snapshot]) {
  for district, site in cluster.sites {
    node = site.node else continue
    expect node.water.level == history[node.water.step].levels[district]
    for outlet in node.outlets {
      saved = cluster.sites[cluster.board.receiver(outlet.link)].durable.water.step
      for step in max(saved, 1)..=node.water.step {
        if cluster.board.is_twin(outlet.link) {
          expect outlet.log.get(step) == order(history[step + 1].stops[district])
        } else {
          expect outlet.log.get(step) == history[step].canals[outlet.link]
        }
      }
    }
  }
}

test "events in any order keep the rules, and calm lets every district finish" (
  sketch: BoardSketch,
  seed: u32,
) {
  board = sketch.board(8)
  history = undisturbed(Board { ..board, steps: 9 })  // The last orders are about step 9.
  var cluster = Cluster.new(board), rng = random.new(seed)
  for _ in 0..400 {
    event = any_event(cluster, edit rng)
    steps_before = cluster.steps()
    cluster.try_to(event)
    expect_rules(cluster, history)
    for district, step in cluster.steps() {
      if steps_before[district] is some(before) and event != :crash(district) {
        expect step is some(after) and after >= before
      }
    }
  }

  // The events that recovery.stet is proved for run without a panic.
  var recovered = copy cluster
  recovery.finish(edit recovered)
  expect recovered.levels() == history[8].levels

  cluster.calm_rounds(8)
  expect cluster.steps() == board.districts.map(_ => some(8))
  expect cluster.levels() == history[8].levels

  Snapshot { levels, canals, rain, outflow, .. } = history[8]
  expect cluster.balance() == Balance {
    start: history[0].levels.sum(),
    rain,
    outflow,
    spilled: history[..9].sum(snapshot => snapshot.spills.sum()),
    stored: levels.sum(),
    traveling: canals.sum(),
  }
}
