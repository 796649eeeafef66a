// The tick at which each district next has something to do. Finding the earliest, or changing one,
// doesn't mean going through them all.
import ./board { DistrictId }

pub const not_scheduled = Int.max_value()

pub data Entry { tick: Int, district: DistrictId }

// `tree` is a knockout tournament. Its second half has each district's entry, and each other place
// `at` has the earlier of those at `2 * at` and `2 * at + 1`. So the earliest is at place 1.
pub type Agenda { pub readonly districts: Size, tree: List<Entry> }
  claim @tree.size == 2 * @districts
  claim every at in @districts..@tree.size { @tree[at].district == at - @districts }
  claim every at in 1..@districts { has_winner(@tree, at) }

spec fn has_winner(tree: [Entry], at: Int) -> Bool {
  opaque

  0 <= 2 * at < tree.size - 1 and tree[at] == earlier(tree[2 * at], tree[2 * at + 1])
}

pub spec fn Agenda.tick_of(self, district: Int) -> Int {
  if district >= 0 and @tree.get(@districts + district) is some(entry) {
    entry.tick
  } else {
    not_scheduled
  }
}

// Every district starts with the same tick.
pub fn Agenda.new(districts: Size, tick: Int) -> Agenda {
  claim result.districts == districts and every id in 0..districts { result.tick_of(id) == tick }

  var tree = List.filled_by(2 * districts, at => Entry { tick, district: at % districts })
  for at in reverse 1..districts {
    invariant every done in at..districts { has_winner(tree, done) }

    tree[at] = earlier(tree[2 * at], tree[2 * at + 1])
  }

  Agenda { districts, tree }
}

pub fn Agenda.set(edit self, district: DistrictId, tick: Int) {
  require district < @districts
  claim @districts == old @districts
  claim every id: Int {
    @tick_of(id) == if id == district { tick } else { (old self).tick_of(id) }
  }

  var at = @districts + district, winner = Entry { tick, district }
  @tree[at] = winner
  while at > 1 {
    invariant @tree[at] == winner
    invariant every place in 1..@districts { place == at / 2 or has_winner(@tree, place) }

    winner = earlier(winner, @tree[at ^ 1])
    at /= 2
    @tree[at] = winner
  }
}

pub fn Agenda.next_due(self) -> Int {
  claim every id: Int { result <= @tick_of(id) } by { first_is_earliest(self, @districts + id) }

  @tree.get(1)?.tick else not_scheduled
}

// The district with the earliest tick, if that has come. In a tie, it's the one that's listed
// first.
pub fn Agenda.first_due(self, now: Int) -> DistrictId? {
  claim if result is some(id) { id < @districts and @tick_of(id) == @next_due() }
  claim result is not none or @districts == 0 or @next_due() > now

  proof is_a_districts_entry(self, 1)
  first = try @tree.get(1)
  if first.tick <= now { first.district } else { none }
}

fn earlier(a: Entry, b: Entry) -> Entry {
  if (a.tick, a.district) < (b.tick, b.district) { a } else { b }
}

proof fn first_is_earliest(agenda: Agenda, at: Int) {
  claim if 1 <= at < agenda.tree.size { agenda.tree[1].tick <= agenda.tree[at].tick }

  if 1 < at < agenda.tree.size { first_is_earliest(agenda, at / 2) }
}

proof fn is_a_districts_entry(agenda: Agenda, at: Int) {
  require at >= 1
  decreases agenda.tree.size - at
  claim if agenda.tree.get(at) is some(entry) {
    agenda.tree.get(agenda.districts + entry.district) == entry
  }

  if at < agenda.districts {
    is_a_districts_entry(agenda, 2 * at)
    is_a_districts_entry(agenda, 2 * at + 1)
  }
}

type Few = Int where 0 <= it <= 12

test "an agenda agrees with a plain list of ticks" (districts: Few, changes: List<(Few, Few)>) {
  var agenda = Agenda.new(districts, 7), ticks = List.filled(districts, 7)
  for (district, tick) in changes {
    if district < districts {
      agenda.set(district, tick)
      ticks[district] = tick
    }

    earliest = ticks.min() else not_scheduled
    expect agenda.next_due() == earliest and agenda.first_due(earliest - 1) is none
    expect agenda.first_due(earliest) == ticks.find(earliest)
  }
}
