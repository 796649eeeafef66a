// The tick at which each district next has something to do. Finding the earliest, or changing one,
// doesn't mean going through them all.
import ./board { DistrictId }

pub const not_scheduled = Int.max_value()

pub data Entry { tick: Int, district: DistrictId }

// `tree` is a knockout tournament. Its second half has each district's entry, and each other place
// `at` has the earlier of those at `2 * at` and `2 * at + 1`. So the earliest is at place 1.
pub type Agenda { pub readonly districts: Size, tree: List<Entry> }

// Every district starts with the same tick.
pub fn Agenda.new(districts: Size, tick: Int) -> Agenda {
  var tree = List.filled_by(2 * districts, at => Entry { tick, district: at % districts })
  for at in reverse 1..districts { tree[at] = earlier(tree[2 * at], tree[2 * at + 1]) }
  Agenda { districts, tree }
}

pub fn Agenda.set(edit self, district: DistrictId, tick: Int) {
  require district < @districts

  var at = @districts + district, winner = Entry { tick, district }
  @tree[at] = winner
  while at > 1 {
    winner = earlier(winner, @tree[at ^ 1])
    at /= 2
    @tree[at] = winner
  }
}

pub fn Agenda.next_due(self) -> Int { @tree.get(1)?.tick else not_scheduled }

// The district with the earliest tick, if that has come. In a tie, it's the one that's listed
// first.
pub fn Agenda.first_due(self, now: Int) -> DistrictId? {
  first = try @tree.get(1)
  if first.tick <= now { first.district } else { none }
}

fn earlier(a: Entry, b: Entry) -> Entry {
  if (a.tick, a.district) < (b.tick, b.district) { a } else { b }
}

type Few = Int where 0 <= it <= 12

test "an agenda agrees with a plain list of ticks" (districts: Few, changes: List<(Few, Few)>) {
  var agenda = Agenda.new(districts, 7), ticks = List.filled(districts, 7)
  for (district, tick) in changes {
    if district < districts {
      agenda.set(district, tick)
      ticks[district] = tick
    }

    earliest = ticks.min() else not_scheduled
    expect agenda.next_due() == earliest and agenda.first_due(earliest - 1) is none
    expect agenda.first_due(earliest) == ticks.find(earliest)
  }
}
